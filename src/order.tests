import system { FileTime }

// These bytes are on both sides of the slash, and at both ends of what a name can hold.
table Letter | byte: u8 {
  lowest     | 1
  dot        | '.'
  slash      | '/'
  zero       | '0'
  highest    | 0xff
}

type Nanos = Int where 0 <= it < 1_000_000_000
data Sample { number: Int, nanos: Nanos, letters: List<Letter> }

fn Sample.path(self) -> List<u8> { @letters.map(letter => letter.byte) }

fn Sample.rank(self, by: Field) -> Rank {
  match by {
    :name => :unranked
    :age => :modified(FileTime.from_seconds(@number, @nanos))
    :size => :size(@number)
  }
}

fn Sample.key(self, order: Order) -> List<u8> {
  var key = List<u8>()
  order.write_key(@rank(order.by), @path(), edit key)
  key
}

fn Sample.sort_fields(self, by: Field) -> (Int, Int, List<u8>) {
  (if by == :name { 0 } else { @number }, if by == :age { @nanos } else { 0 }, @path())
}

test "keys compare as their entries do" (order: Order, a: Sample, other: Sample) {
  b = each(other, Sample { ..other, number: a.number }, Sample { ..a, letters: other.letters })
  (first, second) = if order.is_reversed { (b, a) } else { (a, b) }
  expect (a.key(order) < b.key(order))
    == (first.sort_fields(order.by) < second.sort_fields(order.by))
}

test "a key gives back its entry" (order: Order, sample: Sample) {
  expect order.entry_of(sample.key(order))
    == Entry { rank: sample.rank(order.by), path: sample.path() }
  expect sample.key(order).size <= sample.path().size + key_overhead
}
