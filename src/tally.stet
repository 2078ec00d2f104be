// A fingerprint of a set of keys, which doesn't depend on the order that they were seen in.
pub data Tally { count: Int = 0, hash_sum: u64 = 0 }

pub fn Tally.add(edit self, hash: u64) {
  @count += 1
  @hash_sum = @hash_sum +% hash
}

pub fn Tally.joined(self, other: Tally) -> Tally {
  Tally { count: @count + other.count, hash_sum: @hash_sum +% other.hash_sum }
}
