// Walks a tree one step at a time, in memory that doesn't depend on how large its folders are.
//
// The library's walks read all of a folder's names before they visit any, which is what we have no
// room for. This one takes them as the kernel hands them over, a few kilobytes at a time. It works
// from open folders, so it follows no link and isn't bound by the system's longest path.
import io
import system { FsError, OpenFile }
import unix
import ./order { Field, Rank }

// Each step is about the walker's `path`.
pub type Step =
  | entry(Rank)       // It's an entry to list, which may be a folder.
  | folder            // It's a folder, or the top, and will be skipped unless `enter` is called.
  | left              // It's a folder that was entered, and is now done.
  | problem(Problem)  // It, or some of what's in it, is left out.

pub type Problem = unreadable(FsError) | too_deep

// `waiting` is the room for names of subfolders that have been read but not yet visited.
pub data Limits { longest_path: Size, waiting: Size }

// An open folder on the way down from the top.
data Level {
  handle: OpenFile,
  path_size: Size,
  waiting_start: Size,  // where its subfolders begin in `Walker.waiting`
  reading: Reading = :not_started,
}

type Reading = not_started | started | broken

pub type Walker {
  top: io.Folder,
  by: Field,
  limits: Limits,
  pub readonly path: List<u8>,  // below the top, which is ""
  levels: List<Level>,
  waiting: List<u8>,             // a stack of names, each after a slash
  names: List<unix.Entry> = [],  // what's left of the deepest level's latest read
  next_step: Step? = none,
}

// The memory that a walker keeps. Each level adds at least two bytes to the path.
pub fn Limits.memory(self) -> Int { @longest_path + @waiting + @max_levels() * level_size }

pub fn Limits.max_levels(self) -> Int { @longest_path / 2 + 2 }

const level_size = 32

pub fn Walker.new(take top: io.Folder, by: Field, limits: Limits) -> Walker {
  var path = List<u8>(), levels = List<Level>(), waiting = List<u8>()
  path.reserve_exact(limits.longest_path)
  levels.reserve_exact(limits.max_levels())
  waiting.reserve_exact(limits.waiting)
  Walker { top, by, limits, path, levels, waiting }
}

// Begins a walk, once the one before it has ended. Its first step is the `:folder` of the top.
pub fn Walker.start(edit self) {
  require @levels.is_empty()

  @path.clear()
  @next_step = :folder
}

// Returns none at the end of the walk.
pub fn Walker.next(edit self) -> Step? {
  if @next_step.take() is some(step) { return step }

  while @levels.last() is some(level) {
    @path.truncate(level.path_size)
    step = if @names.pop() is some(entry) {
      @examine(entry)
    } else if @waiting.size > level.waiting_start {
      @take_waiting_folder()
    } else {
      @read_more()
    }

    if step is not none { return step }
  }

  none
}

// Goes into the folder of the latest step. If it returns true, a `:left` will follow for it.
pub fn Walker.enter(edit self) -> Bool {
  name = @path[(@path.find_last('/') else -1) + 1..]

  // The slash at the end refuses a file that has taken the folder's name.
  at = if @levels.last() is some(parent) {
    parent.handle.below(concat([name, "/"]))
  } else {
    @top.handle.below([])
  }

  match Disk.open(at, :read, :default) {
    :ok(handle) => {
      @levels.push(Level { handle, path_size: @path.size, waiting_start: @waiting.size })
      true
    }
    :failed(reason) => {
      if not @is_gone(name, reason) { @next_step = :problem(:unreadable(reason)) }
      false
    }
  }
}

// Whether a folder failed to open because it was removed or replaced, which is only a change.
fn Walker.is_gone(self, name: [u8], reason: FsError) -> Bool {
  if reason is :missing | :not_folder { return true }

  // A link in its place is `:denied`, just as a folder that we may not read is.
  parent = @levels.last() else return false
  FileInfo.stat(parent.handle.entry(name), false) is :ok(found) and found.kind != :folder
}

fn Walker.read_more(edit self) -> Step? {
  edit level = @levels[@levels.size - 1]
  if level.reading != :broken {
    match FileInfo.read_names(level.handle, level.reading == :not_started) {
      :ok(names) => if not names.is_empty() {
        level.reading = :started
        @names = names
        return none
      }
      :failed(:missing) => {}  // The folder was emptied and removed while it was open.
      :failed(reason) => {
        level.reading = :broken
        return :problem(:unreadable(reason))
      }
    }
  }

  _ = @levels.pop()  // Dropping it closes the folder.
  :left
}

// Returns none if the entry has been removed since its name was read.
fn Walker.examine(edit self, entry: unix.Entry) -> Step? {
  add_name(edit @path, entry.name)
  if @path.size > @limits.longest_path { return :problem(:too_deep) }

  var kind = entry.kind, rank = Rank.unranked

  // A listing by name needs no call for each entry, unless the disk doesn't report kinds.
  if @by != :name or kind == :unknown {
    match FileInfo.stat(@levels[@levels.size - 1].handle.entry(entry.name), false) {
      :ok(metadata) => {
        kind = metadata.kind
        rank = rank_of(metadata, @by)
      }
      :failed(:missing) => return none
      :failed(reason) => return :problem(:unreadable(reason))
    }
  }

  // Subfolders wait until the rest of this read is done, so that only their names are kept.
  if kind == :folder {
    if @waiting.size + 1 + entry.name.size > @limits.waiting { return :problem(:too_deep) }
    @waiting.push('/')
    @waiting.extend(entry.name)
  }

  :entry(rank)
}

fn Walker.take_waiting_folder(edit self) -> Step? {
  slash = @waiting.find_last('/') else panic("each waiting name comes after a slash")
  add_name(edit @path, @waiting[slash + 1..])
  @waiting.truncate(slash)
  :folder
}

fn add_name(edit path: List<u8>, name: [u8]) {
  if not path.is_empty() { path.push('/') }
  path.extend(name)
}

fn rank_of(metadata: unix.Metadata, by: Field) -> Rank {
  match by {
    :name => :unranked
    :age => :modified(metadata.modified)
    :size => :size(metadata.size)
  }
}
