// The lemmas behind the claims about spans.
part of span

proof fn all_before(rank: [u8], last: [u8], stem: [u8], rest: [u8], from: [u8]) {
  require rank.size == last.size, rank <= last
  require last + stem < from, not from.starts_with(last + stem)
  claim rank + stem + rest < from

  if rank == last {
    prefix_decides(last + stem, rest, from)
  } else {
    less_before(rank + stem + rest, last + stem, last.size)
  }
}

proof fn prefix_decides(prefix: [u8], rest: [u8], other: [u8]) {
  require prefix < other, not other.starts_with(prefix)
  claim prefix + rest < other
}

proof fn prefixes_keep_order(a: [u8], b: [u8], size: Int) {
  require a <= b, 0 <= size <= a.size, size <= b.size
  claim a[..size] <= b[..size]
}
