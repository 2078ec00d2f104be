// Remembers a fingerprint of each range of the listing, so that a last walk can tell which ranges
// no longer match the tree. The ranges cover every possible key, and get wider as the listing
// grows.
import ./key_list { KeyList }
import ./tally { Tally }

// This also limits how many notes a busy tree can cause.
const max_ranges = 256

// What the ranges take, besides the memory that's given for their first keys.
pub const range_memory = max_ranges * 32

data Range { listed: Tally = Tally {}, found: Tally = Tally {} }

pub type Ledger {
  ranges: List<Range>,
  starts: KeyList,  // the first key of each range but the first
  lines_per_range: Int = 1,
}

// A run of ranges that differ from the tree. It has the keys from `from` up to, but not including,
// `until`, and none stands for that end of the order.
pub data Shift { from: List<u8>?, until: List<u8>?, lines_before: Int, listed: Int, found: Int }

pub fn Ledger.new(memory: key_list.Memory) -> Ledger {
  var ranges: List<Range> = [Range {}]
  ranges.reserve_exact(max_ranges - 1)
  Ledger { ranges, starts: KeyList.new(memory) }
}

// Keys have to come in the listing's order.
pub fn Ledger.add_listed(edit self, key: [u8], hash: u64) {
  while @ranges[@ranges.size - 1].listed.count >= @lines_per_range {
    if @ranges.size < max_ranges and @starts.has_room_for(key) {
      @starts.push(key)
      @ranges.push(Range {})
    } else {
      @join_pairs()
    }
  }

  @ranges[@ranges.size - 1].listed.add(hash)
}

fn Ledger.join_pairs(edit self) {
  for index in 0..@ranges.size {
    listed = @ranges[index].listed
    edit pair = @ranges[index / 2]
    pair.listed = if index % 2 == 0 { listed } else { pair.listed.joined(listed) }
  }

  @ranges.truncate(@ranges.size.ceil_div(2))
  @starts.retain((index, _) => index % 2 == 1)
  @lines_per_range *= 2
}

// Call this once the listing is complete, for every key in the tree, in any order.
pub fn Ledger.add_found(edit self, key: [u8], hash: u64) {
  @ranges[@starts.count_through(key)].found.add(hash)
}

// Goes through the shifts in order.
pub fn Ledger.each_shift<E>(self, handle: fn(Shift) fails E) {
  var first = 0, lines_before = 0
  for run in @ranges.chunks_by(range => range.has_shifted()) {
    listed = run.sum(range => range.listed.count)
    if run[0].has_shifted() {
      handle(Shift {
        from: @start_of(first),
        until: @start_of(first + run.size),
        lines_before,
        listed,
        found: run.sum(range => range.found.count),
      })
    }

    first += run.size
    lines_before += listed
  }
}

pub fn Ledger.has_shifts(self) -> Bool { @ranges.any(range => range.has_shifted()) }

fn Range.has_shifted(self) -> Bool { @listed != @found }

fn Ledger.start_of(self, range: Int) -> List<u8>? {
  if 0 < range < @ranges.size { copy @starts.key(range - 1) } else { none }
}
