// Small summaries of a tree's branches. They let a pass skip those that have nothing for it, and
// notice which of the others have changed.
//
// Each summary is true by itself, so any of them can be forgotten, at the cost of reading that
// branch again. When there's no room for all, those of the largest branches are kept.
import sha256
import ./batch { Window }
import ./order { Order }
import ./span { Span, every_rank }
import ./tally { Tally }

// What's known of a folder and everything below it.
data Branch {
  unlisted: Span? = none,  // covers every key that hadn't been listed when the branch was read
  weight: Int = 0,         // about how many entries it has
}

// Half of the SHA-256 of a folder's path. A path can be long, and an inode can have several paths.
type FolderId = [u8; 16]

// `own` is of the entries that are directly in the folder, as `pass` found them.
data Summary { id: FolderId, branch: Branch, own: Tally, pass: Int }

// A folder that the walk is in, as far as it's been read.
data OpenFolder { branch: Branch = Branch {}, own: Tally = Tally {} }

// A folder's own entries aren't what they were in an earlier pass.
pub data Change { since_pass: Int, count_before: Int, count_now: Int }

// At least the bytes that these take in a list.
const open_folder_size = 56
const summary_size = 88

// A folder's summary can be in any of this many neighboring slots.
const ways = 8

pub type Branches { order: Order, summaries: List<Summary?>, open: List<OpenFolder> }

pub fn memory_for_levels(levels: Int) -> Int { levels * open_folder_size }

// It takes `memory` for the summaries, and `memory_for_levels(max_levels)` besides.
pub fn Branches.new(order: Order, memory: Size, max_levels: Size) -> Branches {
  require memory >= ways * summary_size

  var open = List<OpenFolder>()
  open.reserve_exact(max_levels)
  Branches { order, summaries: List.filled(memory / summary_size, none), open }
}

// Returns true if the folder has nothing for this window. Its summary then stands in for it.
pub fn Branches.skip(edit self, folder: [u8], window: Window) -> Bool {
  known = @summary_of(id_of(folder))?.branch else Branch { unlisted: every_rank }
  match known.unlisted?.timing(@order, folder, window) else :finished {
    :due => return false
    :finished => @add_to_open(Branch { weight: known.weight })
    :later => @add_to_open(known)
  }

  true
}

pub fn Branches.enter(edit self) { @open.push(OpenFolder {}) }

pub fn Branches.add_entry(edit self, key: [u8], hash: u64, window: Window) {
  @open[@open.size - 1].own.add(hash)
  unlisted: Span? = if key >= window.from[..] { Span.of_key(@order, key) } else { none }
  @add_to_open(Branch { unlisted, weight: 1 })
}

// Something couldn't be read, and might have any rank, so every pass will try it again.
pub fn Branches.add_unknown(edit self) { @add_to_open(Branch { unlisted: every_rank }) }

pub fn Branches.leave(edit self, folder: [u8], pass: Int) -> Change? {
  done = @open.pop() else panic("a folder is only left after it was entered")
  @add_to_open(done.branch)

  id = id_of(folder)
  earlier = @summary_of(id)
  @keep(Summary { id, branch: done.branch, own: done.own, pass })
  before = try earlier
  if before.own == done.own { return none }
  Change { since_pass: before.pass, count_before: before.own.count, count_now: done.own.count }
}

fn Branches.add_to_open(edit self, part: Branch) {
  if @open.is_empty() { return }  // The top is part of nothing.
  edit whole = @open[@open.size - 1].branch
  whole.weight += part.weight
  if part.unlisted is some(span) { whole.unlisted = span.joined(whole.unlisted) }
}

fn id_of(folder: [u8]) -> FolderId {
  var id: FolderId = [0; 16]
  id.copy_from(sha256.sha256(folder)[..16])
  id
}

fn Branches.first_slot(self, id: FolderId) -> Int {
  Int(id.load_le64(0) % u64(@summaries.size - ways + 1))
}

fn Branches.summary_of(self, id: FolderId) -> Summary? {
  first = @first_slot(id)
  try @summaries[first..first + ways].first_where(slot => slot?.id == id)
}

// Replaces the folder's earlier summary, or else the lightest near it, if that's lighter.
fn Branches.keep(edit self, summary: Summary) {
  first = @first_slot(summary.id)
  edit slots = @summaries[first..first + ways]
  if slots.find_where(slot => slot?.id == summary.id) is some(own) {
    slots[own] = summary
  } else if slots.find_min_by(weight_in) is some(lightest)
      and weight_in(slots[lightest]) < summary.branch.weight {
    slots[lightest] = summary
  }
}

fn weight_in(slot: Summary?) -> Int { slot?.branch.weight else -1 }
