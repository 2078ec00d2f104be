// Walks a tree one step at a time, in memory that doesn't depend on how large its folders are.
//
// The library's walks read all of a folder's names before they visit any, which is what we have no
// room for. This one takes them as the kernel hands them over, a few kilobytes at a time. It works
// from open folders, so it follows no link and isn't bound by the system's longest path.
import io
import system { FileKind, FileTime, FsError, OpenFile }
import unix
import ./choices { Choices }
import ./order { Field, Rank }
import ./room { Room }

// Each step is about the walker's `path`. Only that of an `:entry` can end in a slash.
pub type Step =
  | entry(Rank, Room?)  // It's an entry to list, which may be a folder.
  | unchosen            // It's an entry not to list. A `:folder` may follow, unless it's excluded.
  | folder              // It's a folder, or the top, and will be skipped unless `enter` is called.
  | left                // It's a folder that was entered, and is now done.
  | vanished            // It was read as a folder, or may have been one, and now there's none.
  | problem(Problem)    // It, or some of what's in it, is left out.

pub type Problem = unreadable(FsError) | too_deep

type CrowdedSize = Int where it >= 1

pub data Limits {
  longest_path: Size,
  waiting: Size,     // room for the names of subfolders that have been read but not yet visited
  open_paths: Size,  // room for the paths of open folders, which the runtime keeps

  // A folder is crowded once the names of its waiting subfolders take this much.
  crowded: CrowdedSize = 1024,
}

// A folder on the way down from the top. Open folders take memory and descriptors, so most are read
// to their end and closed before their subfolders are walked. The top stays open meanwhile, and so
// does a folder that turns out to be crowded, so that only one read's worth of them has to wait.
data Level {
  handle: OpenFile?,  // none once it's been read to its end
  stays_open: Bool,
  is_started: Bool = false,
  path_size: Size,
  waiting_start: Size,  // where its subfolders begin in `Walker.waiting`
}

pub type Walker {
  top: Path,           // Each walk opens it again, since it may have been replaced.
  top_size: Size = 0,  // of its full path
  by: Field,
  choices: Choices,
  wants_total: Bool,  // whether each `:entry` has its room
  has_slashes: Bool,  // whether the path of an `:entry` that's a folder ends in a slash
  limits: Limits,
  pub readonly path: List<u8>,  // below the top, which is ""
  levels: List<Level>,
  waiting: List<u8>,             // a stack of names, each after a slash
  names: List<unix.Entry> = [],  // what's left of the deepest level's latest read
  next_step: Step? = none,       // comes before the walk goes on, and is about the same path
}

// The memory that a walker keeps. Each level adds at least two bytes to the path.
pub fn Limits.memory(self) -> Int {
  @longest_path + @waiting + @max_levels() * level_size + @open_paths * handle_bytes_per_path_byte
}

pub fn Limits.max_levels(self) -> Int { @longest_path / 2 + 2 }

const level_size = 40

// As measured, an open folder costs the runtime up to four times the size of its full path plus
// this.
const handle_overhead = 128
const handle_bytes_per_path_byte = 4

// The system takes just under 4,096 bytes.
const longest_call_path = 4000

pub fn Walker.new(
  take top: Path,
  by: Field,
  limits: Limits,
  take choices: Choices = Choices {},
  wants_total: Bool = false,
  has_slashes: Bool = false,
) -> Walker {
  var path = List<u8>(), levels = List<Level>(), waiting = List<u8>()
  path.reserve_exact(limits.longest_path)
  levels.reserve_exact(limits.max_levels())
  waiting.reserve_exact(limits.waiting)
  Walker { top, by, choices, wants_total, has_slashes, limits, path, levels, waiting }
}

// Begins a walk, once the one before it has ended. Its first step is the `:folder` of the top.
pub fn Walker.start(edit self) {
  require @levels.is_empty()

  @path.clear()
  @next_step = :folder
}

// Returns none at the end of the walk.
pub fn Walker.next(edit self) -> Step? {
  while @next_step is none and @levels.last() is some(level) {
    @path.truncate(level.path_size)
    has_waiting = @waiting.size > level.waiting_start
    step = if @names.pop() is some(entry) {
      @examine(entry)
    } else if level.handle is not none and not (has_waiting and level.stays_open) {
      if @should_stay_open(level) { @keep_open() } else { @read_more() }
    } else if has_waiting {
      @take_waiting_folder()
    } else {
      _ = @levels.pop()
      :left
    }

    if step is not none { return step }
  }

  @next_step.take()
}

// When the entry of the latest step was made or last changed. Unlike its age, this can't be set.
pub fn Walker.changed_at(self) -> FileTime? {
  plain = @path.strip_suffix("/") else @path[..]
  (_, last) = plain.cut_last('/')
  :ok(metadata) = @stat(last else plain) else return none
  metadata.changed
}

// Goes into the folder of the latest step. If it returns true, a `:left` will follow for it.
pub fn Walker.enter(edit self) -> Bool {
  claim result or @next_step is some(:vanished | :problem(_))

  handle = @open_path() catch reason {
    @next_step = if reason is :missing | :not_folder {
      :vanished
    } else {
      :problem(:unreadable(reason))
    }

    return false
  }

  is_top = @levels.is_empty()
  if is_top { @top_size = full_path_size(handle) }
  @levels.push(Level {
    handle,
    stays_open: is_top,
    path_size: @path.size,
    waiting_start: @waiting.size,
  })

  true
}

// This is only for the memory that open folders take. A folder has no full path if it has just been
// removed, or if /proc isn't mounted. Taking it for a long one then keeps fewer folders open, where
// a short guess could pass the allowance.
fn full_path_size(folder: OpenFile) -> Size {
  if FileInfo.real_path_of(folder) is :ok(full) { full.size } else { longest_call_path }
}

// Opens the folder at `path`, from the nearest one above it that's open.
fn Walker.open_path(self) -> OpenFile {
  above = @levels.last_where(level => level.stays_open) else return open_top(@top)
  open_below(above.open_handle(), @path[above.path_size..].strip_prefix("/") else @path)
}

fn open_top(top: Path) -> OpenFile {
  folder = io.Folder.open_to_read(top) catch e { fail e.reason }
  folder.into_handle()
}

// A path that's too long for one call is taken in parts.
fn open_below(folder: OpenFile, path: [u8]) -> OpenFile {
  var reached: OpenFile? = none, rest = path
  while rest.size > longest_call_path and rest[..longest_call_path].find_last('/') is some(slash) {
    reached = open_folder(reached else folder, rest[..slash])
    rest = rest[slash + 1..]
  }

  open_folder(reached else folder, rest)
}

fn open_folder(above: OpenFile, path: [u8]) -> OpenFile {
  // The slash at the end refuses a file that has taken the folder's name.
  match Disk.open(above.below(concat([path, "/"])), :read, :default) {
    :ok(handle) => handle
    // A link on the way is `:denied`, just as a folder that we may not read is.
    :failed(reason) => fail if is_replaced(above, path) { FsError.not_folder } else { reason }
  }
}

// Whether the last name that can be reached on the way to `path` is something other than a folder.
fn is_replaced(above: OpenFile, path: [u8]) -> Bool {
  var way = path
  loop {
    if FileInfo.stat(above.below(way), false) is :ok(found) { return found.kind != :folder }
    slash = way.find_last('/') else return false
    way = way[..slash]
  }
}

fn Level.open_handle(self) -> read OpenFile {
  @handle else panic("a folder is only closed once nothing more needs it")
}

// Whether the deepest folder is crowded, and fits beside those that already stay open.
fn Walker.should_stay_open(self, deepest: Level) -> Bool {
  if @waiting.size - deepest.waiting_start < @limits.crowded { return false }
  others = @levels.sum(level => if level.stays_open { @open_cost(level) } else { 0 })
  others + @open_cost(deepest) <= @limits.open_paths
}

fn Walker.open_cost(self, level: Level) -> Int { @top_size + level.path_size + handle_overhead }

fn Walker.keep_open(edit self) -> Step? {
  @levels[@levels.size - 1].stays_open = true
  none
}

fn Walker.read_more(edit self) -> Step? {
  edit level = @levels[@levels.size - 1]
  answer = FileInfo.read_names(level.open_handle(), not level.is_started)
  level.is_started = true
  match take answer {
    :ok(names) => {
      @names = names
      if not @names.is_empty() { return none }

      has_vanished = is_removed(level.open_handle())
      level.handle = none
      if has_vanished { :vanished } else { none }
    }
    :failed(reason) => {
      level.handle = none

      // It's missing if it was emptied and removed while it was open.
      if reason is :missing { :vanished } else { :problem(:unreadable(reason)) }
    }
  }
}

// A folder that's removed while it's open may just read as empty. Some disks give every folder no
// links, so that isn't enough to go by.
fn is_removed(folder: OpenFile) -> Bool {
  FileInfo.stat_of(folder) is :ok(found)
    and found.links == 0
    and FileInfo.real_path_of(folder) is :failed(:missing)
}

// If only its kind was read, an entry might have any size and age.
spec fn agrees_with_reads(found: unix.Metadata, entry: unix.Entry) -> Bool {
  Walker.stat returned :ok(found) or (Walker.stat never called and found.kind == entry.kind)
}

spec fn path_in(folder: [u8], name: [u8]) -> [u8] {
  if folder.size == 0 { name } else { folder + ['/'] + name }
}

// Returns the entry's own step, or none if it has gone since its name was read. If that name was a
// folder's and no longer is, `:vanished` follows as the next step.
fn Walker.examine(edit self, entry: unix.Entry) -> Step? {
  claim if result is none { Walker.stat returned :failed(:missing) }

  // A folder that isn't excluded waits to be entered, or else a step says why not.
  claim if entry.kind == :folder and not @choices.should_exclude(entry.name) {
    @waiting == old @waiting + ['/'] + entry.name
      or result is some(:problem(_))
      or @next_step == :vanished
  }

  // An excluded entry isn't listed, and doesn't wait to be entered.
  claim if @choices.should_exclude(entry.name) { result == :unchosen and @waiting == old @waiting }

  // Any other is listed only if it met every choice as it was read, and passed over only if not.
  claim every found: unix.Metadata {
    if result is some(:entry(_, _) | :unchosen) and agrees_with_reads(found, entry) {
      (result != :unchosen)
        == (not @choices.should_exclude(entry.name) and @choices.should_choose(entry.name, found))
    }
  }

  // An entry's path is its folder's and its name, and then one slash just if it's a folder and
  // slashes were asked for.
  claim every found: unix.Metadata {
    if result is some(:entry(_, _)) and agrees_with_reads(found, entry) {
      plain = path_in(old @path, entry.name)
      @path == if old @has_slashes and found.kind == :folder { plain + ['/'] } else { plain }
    }
  }

  // What isn't listed gets no slash, so a problem is named as it would be without slashes.
  claim if result is not some(:entry(_, _)) { @path == path_in(old @path, entry.name) }

  // An entry is only too deep if its path is too long without a slash, or its name can't wait.
  claim if result == :problem(:too_deep) {
    path_in(old @path, entry.name).size > @limits.longest_path
      or old @waiting.size + 1 + entry.name.size > @limits.waiting
  }

  add_name(edit @path, entry.name)
  if @choices.excludes(entry.name) { return :unchosen }

  // Names and kinds need no call for each entry, unless the disk doesn't report kinds.
  is_allowed = @choices.allows(entry.name, entry.kind)
  if (is_allowed and @needs_metadata()) or entry.kind == :unknown { return @look_up(entry) }
  @step_for(entry.name, entry.kind, is_chosen: is_allowed)
}

// Judges an entry by its metadata, which is newer than the kind that was read with its name.
fn Walker.look_up(edit self, entry: unix.Entry) -> Step? {
  match @stat(entry.name) {
    :ok(metadata) => {
      if entry.kind == :folder and metadata.kind != :folder { @next_step = :vanished }
      is_chosen = @choices.chooses(entry.name, metadata)
      room: Room? = if @wants_total { Room.of(metadata) } else { none }
      @step_for(entry.name, metadata.kind, is_chosen, rank_of(metadata, @by), room)
    }
    :failed(:missing) => {
      if entry.kind is :folder | :unknown { @next_step = :vanished }
      none
    }
    :failed(reason) => :problem(if @is_path_too_long() { :too_deep } else { :unreadable(reason) })
  }
}

// The step for an entry that has been judged, if it's within the limits.
fn Walker.step_for(
  edit self,
  name: [u8],
  kind: FileKind,
  is_chosen: Bool,
  rank: Rank = :unranked,
  room: Room? = none,
) -> Step {
  if @is_path_too_long() and (is_chosen or kind == :folder) { return :problem(:too_deep) }
  if kind == :folder and not @add_waiting_folder(name) { return :problem(:too_deep) }
  if not is_chosen { return :unchosen }

  // The slash comes last, so that it can't bear on what's chosen or what's too long.
  if @has_slashes and kind == :folder { @path.push('/') }
  :entry(rank, room)
}

fn Walker.is_path_too_long(self) -> Bool { @path.size > @limits.longest_path }

fn Walker.needs_metadata(self) -> Bool { @by != :name or @wants_total or @choices.needs_metadata() }

// Of an entry in the folder that's being read.
fn Walker.stat(self, name: [u8]) -> FileInfo.stat {
  FileInfo.stat(@levels[@levels.size - 1].open_handle().entry(name), false)
}

// Subfolders wait until the rest of this read is done, so that only their names are kept. Returns
// false if there's no room for this one.
fn Walker.add_waiting_folder(edit self, name: [u8]) -> Bool {
  if @waiting.size + 1 + name.size > @limits.waiting { return false }
  @waiting.push('/')
  @waiting.extend(name)
  true
}

fn Walker.take_waiting_folder(edit self) -> Step? {
  slash = @waiting.find_last('/') else panic("each waiting name comes after a slash")
  add_name(edit @path, @waiting[slash + 1..])
  @waiting.truncate(slash)
  :folder
}

fn add_name(edit path: List<u8>, name: [u8]) {
  if not path.is_empty() { path.push('/') }
  path.extend(name)
}

fn rank_of(metadata: unix.Metadata, by: Field) -> Rank {
  match by {
    :name => :unranked
    :age => :modified(metadata.modified)
    :size => :size(metadata.size)
  }
}
