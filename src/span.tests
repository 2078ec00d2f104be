import system { FileTime }
import ./batch { Window }
import ./order { Field, Order, Rank }

// Ages are on both sides of 1970, and some differ only in their nanoseconds.
fn key_of(order: Order, number: Int, path: Str) -> List<u8> {
  rank: Rank = match order.by {
    :name => :unranked
    :age => :modified(FileTime.from_seconds(number / 3 - 1, number % 3))
    :size => :size(number)
  }

  var key = List<u8>()
  order.write_key(rank, path, edit key)
  key
}

// These are on both sides of the folder "a", and in it.
const paths: List<Text> = ["A", "a", "a.b", "a/m", "a/z", "a/é", "a0", "b"]

test "a branch with a key in the window is always due" {
  order = Order { by: each(Field.all), is_reversed: each(false, true) }
  keys = [0, 1, 2, 3].flat_map(number => paths.map(path => key_of(order, number, path)))
  inside = [key_of(order, 1, "a/é"), key_of(order, 2, "a/m"), key_of(order, 1, "a/z")]
  var span: Span? = none
  for key in inside { span = Span.of_key(order, key).joined(span) }

  for from in keys {
    for until in keys {
      match (span else panic("it has keys")).timing(order, "a", Window { from, until }) {
        :finished => expect inside.all(key => key < from)
        :later => expect inside.all(key => key >= until)
        :due => {}
      }
    }
  }
}

test "branches whose ranks all tie are told apart by their paths" {
  order = Order { by: each(Field.all) }
  span = Span.of_key(order, key_of(order, 7, "x"))
  window = Window { from: key_of(order, 7, "b/m"), until: key_of(order, 7, "c/m") }
  expect ["a", "b", "c", "d", ""].map(folder => span.timing(order, folder, window))
    == [:finished, :due, :due, :later, :due]
}

test "a branch is due only while the window reaches its ranks" {
  order = Order { by: each(:age, :size), is_reversed: each(false, true) }
  span =
    Span.of_key(order, key_of(order, 3, "a/x")).joined(Span.of_key(order, key_of(order, 4, "a/y")))
  ends = [0, 1, 2, 3, 4, 5, 6, 7].map(number => key_of(order, number, "a/m")).sorted()
  expect List.filled_by(7, at => span.timing(order, "a", Window {
    from: ends[at],
    until: ends[at + 1],
  })) == [:later, :later, :due, :due, :due, :finished, :finished]
}
