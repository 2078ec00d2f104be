import ./batch { Window }
import ./order { Order }

fn key_of(order: Order, size: Int, path: Str) -> List<u8> {
  var key = List<u8>()
  order.write_key(if order.by == :name { :unranked } else { :size(size) }, path, edit key)
  key
}

// These are on both sides of the folder "a", and in it.
const paths: List<Text> = ["A", "a", "a.b", "a/m", "a/z", "a/é", "a0", "b"]

test "a branch with a key in the window is always due" {
  order = Order { by: each(:name, :size), is_reversed: each(false, true) }
  keys = [0, 1, 2, 3].flat_map(size => paths.map(path => key_of(order, size, path)))
  inside = [key_of(order, 1, "a/é"), key_of(order, 2, "a/m"), key_of(order, 1, "a/z")]
  var span: Span? = none
  for key in inside { span = Span.of_key(order, key).joined(span) }

  for from in keys {
    for until in keys {
      match (span else panic("it has keys")).timing(order, "a", Window { from, until }) {
        :finished => expect inside.all(key => key < from)
        :later => expect inside.all(key => key >= until)
        :due => {}
      }
    }
  }
}

test "branches whose ranks all tie are told apart by their paths" {
  order = Order { by: :size }
  span = Span.of_key(order, key_of(order, 7, "x"))
  window = Window { from: key_of(order, 7, "b/m"), until: key_of(order, 7, "c/m") }
  expect ["a", "b", "c", "d", ""].map(folder => span.timing(order, folder, window))
    == [:finished, :due, :due, :later, :due]
}
