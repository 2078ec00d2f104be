type Key = List<u8> where 1 <= it.size <= 40

fn Batch.sorted_keys(edit self) -> List<List<u8>> {
  @sort()
  List.filled_by(@keys.count(), index => copy @keys.key(index))
}

test "a batch holds exactly the keys in its window" (keys: List<Key>, window: Window) {
  var batch = Batch.new(each(100, 300))
  batch.start(window)
  for key in keys { batch.offer(key) }

  until = batch.window.until
  expect batch.window.from == window.from
  if window.until is some(planned) { expect until is some(end) and end <= planned }
  expect batch.sorted_keys()
    == keys.filter(key => key >= window.from and not (until is some(end) and key >= end)).sorted()
}

test "so does one that keeps its last keys, even if some repeat" (keys: List<Key>, window: Window) {
  var batch = Batch.new(each(100, 300))
  batch.start(window, :last)
  offered = keys.flat_map(key => List.filled(1 + key[0] % 3, key))
  for key in offered { batch.offer(key) }

  from = batch.window.from
  expect from >= window.from and batch.window.until == window.until
  expect batch.sorted_keys() == offered.filter(key => key >= from and window.has(key)).sorted()
}

test "a batch ends up mostly full, whichever way its keys arrive" {
  step = each(1, 19_999, 7_919)  // Rising, falling and scattered.
  var batch = Batch.new(40_000)
  batch.start(Window {}, each(End.all))
  for index in 0..20_000 { batch.offer(u32(index * step % 20_000).be_bytes()) }

  held = batch.sorted_keys()
  expect 800 <= held.size <= 1000
  first = if batch.keeps == :first { 0 } else { 20_000 - held.size }
  expect held == List.filled_by(held.size, index => copy u32(first + index).be_bytes()[..])
}

test "each key keeps its tag through narrowing and sorting, and isn't ordered by it" (
  keys: List<Key>,
) {
  var batch = Batch.new(each(130, 400), 4)
  for index, key in keys { batch.offer(key, (~u32(index)).be_bytes()) }

  held = batch.sorted_keys()
  expect held == keys.filter(key => batch.window.has(key)).sorted()
  offered_at = List.filled_by(held.size, index => Int(~batch.keys.tag(index).load_be32(0)))
  expect offered_at.map(at => keys[at]) == held and Set.of(offered_at).size == held.size
}
