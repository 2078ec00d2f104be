// The lemmas behind the claims about keys.
part of order

proof fn numbers_compare(a: Int, b: Int) {
  require -(1 << 63) <= a < 1 << 63, -(1 << 63) <= b < 1 << 63
  claim (number_bytes(a) < number_bytes(b)) == (a < b)
  claim (number_bytes(a) == number_bytes(b)) == (a == b)

  big_endian_order(number_bytes(a), number_bytes(b))
}

proof fn ranks_compare(by: Field, rank: Rank, other: Rank) {
  require by.takes(rank), by.takes(other)
  claim rank_bytes(rank).size == by.rank_size and rank_bytes(other).size == by.rank_size
  claim (rank_bytes(rank) == rank_bytes(other)) == (rank == other)
  claim (rank_bytes(rank) < rank_bytes(other)) == is_lower(rank, [], other, [])

  if rank is :size(a) and other is :size(b) { numbers_compare(a, b) }
  if rank is :modified(a) and other is :modified(b) {
    (a_nanos, b_nanos) =
      (big_endian_bytes(a.subsecond_nanos, 4), big_endian_bytes(b.subsecond_nanos, 4))
    numbers_compare(a.seconds, b.seconds)
    big_endian_order(a_nanos, b_nanos)
  }
}

proof fn plain_keys_compare(by: Field, rank: Rank, path: [u8], other_rank: Rank, other: [u8]) {
  require by.takes(rank), by.takes(other_rank)
  claim (rank_bytes(rank) + path < rank_bytes(other_rank) + other)
    == is_lower(rank, path, other_rank, other)

  ranks_compare(by, rank, other_rank)
}

// `fixed` is how many bytes both have, and these may be zeros.
proof fn inverting_reverses(a: [u8], b: [u8], fixed: Int) {
  require 0 <= fixed <= a.size, fixed <= b.size
  require every i in fixed..a.size { a[i] != 0 }
  require every i in fixed..b.size { b[i] != 0 }
  claim (inverted(a) + [reversed_end] < inverted(b) + [reversed_end]) == (b < a)
  decreases a.size

  if a.size > 0 and b.size > 0 and a[0] == b[0] {
    inverting_reverses(a[1..], b[1..], max(fixed - 1, 0))
  }
}
