// The lemmas behind the claims about spans.
part of span

proof fn all_before(rank: [u8], last: [u8], stem: [u8], rest: [u8], from: [u8]) {
  require rank.size == last.size, rank <= last
  require last + stem < from, not from.starts_with(last + stem)
  claim rank + stem + rest < from

  if rank == last {
    prefix_decides(last + stem, rest, from)
  } else {
    less_before(rank + stem + rest, last + stem, last.size)
  }
}

proof fn prefix_decides(prefix: [u8], rest: [u8], other: [u8]) {
  require prefix < other, not other.starts_with(prefix)
  claim prefix + rest < other
}

proof fn prefixes_keep_order(a: [u8], b: [u8], size: Int) {
  require a <= b, 0 <= size <= a.size, size <= b.size
  claim a[..size] <= b[..size]

  if a[..size] != b[..size] { less_before(a, b, size) }
}

proof fn bytewise_order(a: [u8], b: [u8]) {
  require a.size == b.size, every i in 0..a.size { a[i] <= b[i] }
  claim a <= b
  decreases a.size

  less_past(b, a, 0)
  if a.size > 0 and a[0] == b[0] {
    bytewise_order(a[1..], b[1..])
    less_past(b, a, 1)
  }
}
