// Decides whether a pass has to read a branch, from the ranks that are known to be in it.
import ./batch { Window }
import ./order { Order, max_rank_size }

// The rank at the start of a key, padded with zeros.
type RankBytes = [u8; max_rank_size]

// The ranks from `first` to `last`, including both.
pub data Span { first: RankBytes, last: RankBytes }

pub const every_rank = Span { first: [0; max_rank_size], last: [0xff; max_rank_size] }

pub fn Span.of_key(order: Order, key: [u8]) -> Span {
  var rank: RankBytes = [0; max_rank_size]
  rank[..order.by.rank_size].copy_from(key[..order.by.rank_size])
  Span { first: rank, last: rank }
}

pub fn Span.joined(self, other: Span?) -> Span {
  more = other else return self
  Span {
    first: if more.first[..] < @first[..] { more.first } else { @first },
    last: if more.last[..] > @last[..] { more.last } else { @last },
  }
}

// Where a branch's keys lie, as seen from a window.
pub type Timing = finished | due | later

// For a folder whose keys all have their ranks in this span. The folder's path counts as well, so
// branches are told apart even when all of their ranks tie, or there are none.
pub fn Span.timing(self, order: Order, folder: [u8], window: Window) -> Timing {
  size = order.by.rank_size
  timing_of(@first[..size], @last[..size], order.folder_stem(folder), window)
}

// Each key in the branch is a rank from `first` to `last`, then `stem`, and then anything.
fn timing_of(first: [u8], last: [u8], stem: [u8], window: Window) -> Timing {
  require first.size == last.size

  // A finished branch has nothing in this window or any after it.
  claim every rank: [u8], rest: [u8] {
    if result == :finished and is_between(rank, first, last) { rank + stem + rest < window.from }
  } by {
    if result == :finished and is_between(rank, first, last) {
      all_before(rank, last, stem, rest, window.from)
    }
  }

  // A branch that's put off has nothing in this window.
  claim every rank: [u8], rest: [u8] {
    if result == :later and is_between(rank, first, last) {
      window.until is some(until) and until <= rank + stem + rest
    }
  }

  highest = concat([last, stem])
  if highest < window.from and not window.from.starts_with(highest) { return :finished }
  if window.until is some(until) and until <= concat([first, stem]) { return :later }
  :due
}

spec fn is_between(rank: [u8], first: [u8], last: [u8]) -> Bool {
  rank.size == first.size and first <= rank <= last
}

proof fn all_before(rank: [u8], last: [u8], stem: [u8], rest: [u8], from: [u8]) {
  require rank.size == last.size, rank <= last
  require last + stem < from, not from.starts_with(last + stem)
  claim rank + stem + rest < from

  if rank == last {
    prefix_decides(last + stem, rest, from)
  } else {
    less_before(rank + stem + rest, last + stem, last.size)
  }
}

proof fn prefix_decides(prefix: [u8], rest: [u8], other: [u8]) {
  require prefix < other, not other.starts_with(prefix)
  claim prefix + rest < other
}
