// Small summaries of a tree's branches. They let a pass skip those that have nothing for it, and
// notice which of the others have changed.
//
// Each summary is true by itself, so any of them can be forgotten, at the cost of reading that
// branch again. When there's no room for all, those of the largest branches are kept.
import sha256
import ./batch { Window }
import ./order { Order, Rank, is_below }
import ./span { Span, Timing, every_rank, every_rank_covers }
import ./tally { Tally }

// What's known of a folder and everything below it.
data Branch {
  unlisted: Span? = none,  // covers every key that hadn't been listed when the branch was read
  weight: Int = 0,         // about how many entries it has, chosen or not
}

// Half of the SHA-256 of a folder's path. A path can be long, and an inode can have several paths.
type FolderId = [u8; 16]

// `own` is of the chosen entries that are directly in the folder, as `pass` found them.
data Summary { id: FolderId, branch: Branch, own: Tally, pass: Int }

// A folder that the walk is in, as far as it's been read.
data OpenFolder { branch: Branch = Branch {}, own: Tally = Tally {} }

// A folder's own entries aren't what they were in an earlier pass.
pub data Change { since_pass: Int, count_before: Int, count_now: Int }

// At least the bytes that these take in a list.
const open_folder_size = 56
const summary_size = 88

// A folder's summary can be in any of this many neighboring slots.
const ways = 8

pub type Branches { order: Order, summaries: List<Summary?>, open: List<OpenFolder> }
  claim @summaries.size >= ways

  // A folder has one summary at most, and it's where it will be looked for. So none is left stale.
  claim every at in 0..@summaries.size {
    if @summaries[at] is some(summary) {
      first = first_slot(summary.id, @summaries.size)
      first <= at < first + ways
    }
  }

  claim every at in 0..@summaries.size, other in 0..@summaries.size {
    if @summaries[at] is some(a) and @summaries[other] is some(b) and a.id == b.id { at == other }
  }

// Whether what's remembered of a folder leaves open that it has this key still to be listed. That's
// so of any key if nothing is remembered.
pub spec fn Branches.allows(self, folder: FolderId, key: [u8]) -> Bool {
  every slot in @summaries {
    if slot is some(summary) and summary.id == folder { summary.branch.covers(@order, key) }
  }
}

// Whether the summary that's being made of the deepest open folder covers a key.
pub spec fn Branches.has_noted(self, key: [u8]) -> Bool {
  if @open.size > 0 { @open[@open.size - 1].branch.covers(@order, key) }
}

spec fn Branch.covers(self, order: Order, key: [u8]) -> Bool {
  @unlisted is some(span) and span.covers(order, key)
}

// Whether the open folders up to `depth` still cover all that they did.
spec fn Branches.extends(self, earlier: Branches, depth: Int) -> Bool {
  @order == earlier.order
    and depth <= @open.size
    and depth <= earlier.open.size
    and every level in 0..depth, key: [u8] {
      if earlier.open[level].branch.covers(@order, key) { @open[level].branch.covers(@order, key) }
    }
}

spec fn Branches.only_adds_to(self, earlier: Branches) -> Bool {
  @summaries == earlier.summaries
    and @open.size == earlier.open.size
    and @extends(earlier, @open.size)
}

pub fn memory_for_levels(levels: Int) -> Int { levels * open_folder_size }

// It takes `memory` for the summaries, and `memory_for_levels(max_levels)` besides.
pub fn Branches.new(order: Order, memory: Size, max_levels: Size) -> Branches {
  require memory >= ways * summary_size

  var open = List<OpenFolder>()
  open.reserve_exact(max_levels)
  Branches { order, summaries: List.filled(memory / summary_size, none), open }
}

// Returns true if the folder has nothing for this window. Its summary then stands in for it.
pub fn Branches.skip(edit self, folder: [u8], window: Window) -> Bool {
  claim @only_adds_to(old self)

  // Take any entry below a skipped folder that its summary allows. It isn't in the window, and if
  // it's still to come, the folder above won't forget it.
  claim every rank: Rank, path: [u8] {
    key = @order.key_of(rank, path)
    if result and @order.by.takes(rank) and is_below(path, folder) and @allows(id_of(folder), key) {
      not window.includes(key) and (key < window.from or @has_noted(key))
    }
  }

  known = @summary_of(id_of(folder))?.branch else Branch { unlisted: every_rank }
  timing = known.unlisted?.timing(@order, folder, window) else Timing.finished
  prove every rank: Rank, path: [u8] {
    key = @order.key_of(rank, path)
    if @order.by.takes(rank) and is_below(path, folder) and @allows(id_of(folder), key) {
      known.covers(@order, key) and timing.is_true_of(key, window)
    }
  } by {
    if @order.by.takes(rank) { every_rank_covers(@order, @order.key_of(rank, path)) }
  }

  match timing {
    :due => return false
    :finished => @add_to_open(Branch { weight: known.weight })
    :later => @add_to_open(known)
  }

  true
}

pub fn Branches.enter(edit self) {
  claim @summaries == old @summaries and @open.size == old @open.size + 1
  claim @extends(old self, old @open.size)

  @open.push(OpenFolder {})
}

pub fn Branches.add_entry(edit self, key: [u8], hash: u64, window: Window) {
  claim @only_adds_to(old self)
  claim key < window.from or @has_noted(key)

  @open[@open.size - 1].own.add(hash)
  unlisted: Span? = if key >= window.from[..] { Span.of_key(@order, key) } else { none }
  @add_to_open(Branch { unlisted, weight: 1 })
}

// It has nothing to list, but makes the branch more worth skipping.
pub fn Branches.add_unchosen(edit self) {
  claim @only_adds_to(old self)

  @add_to_open(Branch { weight: 1 })
}

// Something couldn't be read, and might have any rank, so every pass will try it again.
pub fn Branches.add_unknown(edit self) {
  claim @only_adds_to(old self)
  claim every key: [u8] {
    if key.size >= @order.by.rank_size { @has_noted(key) }
  } by {
    if key.size >= @order.by.rank_size { every_rank_covers(@order, key) }
  }

  @add_to_open(Branch { unlisted: every_rank })
}

pub fn Branches.leave(edit self, folder: [u8], pass: Int) -> Change? {
  claim @open.size == old @open.size - 1 and @extends(old self, @open.size)

  // What was noted in a folder is allowed by its summary, and is noted in the folder above.
  claim every key: [u8] {
    if (old self).has_noted(key) { @allows(id_of(folder), key) and @has_noted(key) }
  }

  // The summaries of other folders may be forgotten, but never rule out more than they did.
  claim every other: FolderId, key: [u8] {
    if other != id_of(folder) and (old self).allows(other, key) { @allows(other, key) }
  }

  done = @open.pop() else panic("a folder is only left after it was entered")
  @add_to_open(done.branch)

  id = id_of(folder)
  earlier = @summary_of(id)
  @keep(Summary { id, branch: done.branch, own: done.own, pass })
  before = try earlier
  if before.own == done.own { return none }
  Change { since_pass: before.pass, count_before: before.own.count, count_now: done.own.count }
}

fn Branches.add_to_open(edit self, part: Branch) {
  claim @only_adds_to(old self)
  claim every key: [u8] {
    if part.covers(@order, key) { @has_noted(key) }
  }

  if @open.is_empty() { return }  // The top is part of nothing.
  edit whole = @open[@open.size - 1].branch
  whole.weight += part.weight
  if part.unlisted is some(span) { whole.unlisted = span.joined(whole.unlisted) }
}

fn id_of(folder: [u8]) -> FolderId {
  var id: FolderId = [0; 16]
  id.copy_from(sha256.sha256(folder)[..16])
  id
}

fn first_slot(id: FolderId, slot_count: Size) -> Int {
  require slot_count >= ways

  Int(id.load_le64(0) % u64(slot_count - ways + 1))
}

fn Branches.summary_of(self, id: FolderId) -> Summary? {
  claim if result is some(summary) { summary.id == id and @summaries.has(summary) }

  first = first_slot(id, @summaries.size)
  try @summaries[first..first + ways].first_where(slot => slot?.id == id)
}

// Replaces the folder's earlier summary, or else the lightest near it, if that's lighter.
fn Branches.keep(edit self, summary: Summary) {
  claim @order == old @order and @open == old @open and @summaries.size == old @summaries.size
  claim every at in 0..@summaries.size {
    @summaries[at] == summary
      or (@summaries[at] == (old @summaries)[at] and @summaries[at]?.id != summary.id)
  }

  first = first_slot(summary.id, @summaries.size)
  edit slots = @summaries[first..first + ways]
  if slots.find_where(slot => slot?.id == summary.id) is some(own) {
    slots[own] = summary
  } else if slots.find_min_by(weight_in) is some(lightest)
      and weight_in(slots[lightest]) < summary.branch.weight {
    slots[lightest] = summary
  }
}

fn weight_in(slot: Summary?) -> Int { slot?.branch.weight else -1 }
