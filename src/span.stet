// Decides whether a pass has to read a branch, from the ranks that are known to be in it.
import ./batch { Window }
import ./order { Order, Rank, is_below, max_rank_size, stem_follows_rank }

part proofs/span

// The rank at the start of a key, padded with zeros.
type RankBytes = [u8; max_rank_size]

// The ranks from `first` to `last`, including both.
pub data Span { first: RankBytes, last: RankBytes }

pub const every_rank = Span { first: [0; max_rank_size], last: [0xff; max_rank_size] }

// Whether a key's rank is in the span.
pub spec fn Span.covers(self, order: Order, key: [u8]) -> Bool {
  size = order.by.rank_size
  key.size >= size and is_between(key[..size], @first[..size], @last[..size])
}

pub proof fn every_rank_covers(order: Order, key: [u8]) {
  require key.size >= order.by.rank_size
  claim every_rank.covers(order, key)
}

pub fn Span.of_key(order: Order, key: [u8]) -> Span {
  claim result.covers(order, key)

  var rank: RankBytes = [0; max_rank_size]
  rank[..order.by.rank_size].copy_from(key[..order.by.rank_size])
  Span { first: rank, last: rank }
}

pub fn Span.joined(self, other: Span?) -> Span {
  // It covers all that either of the two does.
  claim every order: Order, key: [u8] {
    if @covers(order, key) or (other is some(span) and span.covers(order, key)) {
      result.covers(order, key)
    }
  } by {
    size = order.by.rank_size
    prefixes_keep_order(result.first[..], @first[..], size)
    prefixes_keep_order(@last[..], result.last[..], size)
    if other is some(span) {
      prefixes_keep_order(result.first[..], span.first[..], size)
      prefixes_keep_order(span.last[..], result.last[..], size)
    }
  }

  more = other else return self
  Span {
    first: if more.first[..] < @first[..] { more.first } else { @first },
    last: if more.last[..] > @last[..] { more.last } else { @last },
  }
}

// Where a branch's keys lie, as seen from a window.
pub type Timing = finished | due | later

pub spec fn Timing.is_true_of(self, key: [u8], window: Window) -> Bool {
  match self {
    :finished => key < window.from
    :due => true
    :later => window.until is some(until) and until <= key
  }
}

// For a folder whose keys all have their ranks in this span. The folder's path counts as well, so
// branches are told apart even when all of their ranks tie, or there are none.
pub fn Span.timing(self, order: Order, folder: [u8], window: Window) -> Timing {
  // No entry below the folder, whose rank is covered, is on the wrong side of the window.
  claim every rank: Rank, path: [u8] {
    if order.by.takes(rank)
        and is_below(path, folder)
        and @covers(order, order.key_of(rank, path)) {
      result.is_true_of(order.key_of(rank, path), window)
    }
  } by {
    key = order.key_of(rank, path)
    if order.by.takes(rank) and is_below(path, folder) and @covers(order, key) {
      stem_follows_rank(order, rank, path, folder)
      (head, stem) = (key[..order.by.rank_size], order.stem_of(folder))
      rest = key[head.size + stem.size..]
      prove key == head + stem + rest
      prove if result == :finished { head + stem + rest < window.from }
      prove if result == :later { window.until is some(until) and until <= head + stem + rest }
    }
  }

  size = order.by.rank_size
  timing_of(@first[..size], @last[..size], order.folder_stem(folder), window)
}

// Each key in the branch is a rank from `first` to `last`, then `stem`, and then anything.
fn timing_of(first: [u8], last: [u8], stem: [u8], window: Window) -> Timing {
  require first.size == last.size

  // A finished branch has nothing in this window or any after it.
  claim every rank: [u8], rest: [u8] {
    if result == :finished and is_between(rank, first, last) { rank + stem + rest < window.from }
  } by {
    if result == :finished and is_between(rank, first, last) {
      all_before(rank, last, stem, rest, window.from)
    }
  }

  // A branch that's put off has nothing in this window.
  claim every rank: [u8], rest: [u8] {
    if result == :later and is_between(rank, first, last) {
      window.until is some(until) and until <= rank + stem + rest
    }
  }

  highest = concat([last, stem])
  if highest < window.from and not window.from.starts_with(highest) { return :finished }
  if window.until is some(until) and until <= concat([first, stem]) { return :later }
  :due
}

spec fn is_between(rank: [u8], first: [u8], last: [u8]) -> Bool {
  rank.size == first.size and first <= rank <= last
}
