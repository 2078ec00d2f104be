// Ways of changing the tree while it's listed.
import file_details
import io
import random
import sim
import system { FakeDisk, FileTime }
import ../notes { Notes }
import ../order { Order }
import ./fakes { Event, FakeNotes, Meddler }
import ./model { Row, Wish, rows_on_disk }
import ./trees { change_at_random, move_top_aside, replace_top_at_random }

with Fs, Disk, FileInfo, FileControl = FakeDisk.new()
with Notes = FakeNotes {}

// Makes its edits, in order, each time that its cue comes. Each time is a round.
pub shared type Script {
  cue: Cue,
  edits: List<Edit>,
  rounds: Int = 0,
  reads: Int = 0,  // in this walk
}

pub type Cue =
  | after_first_pass
  | after_each_pass  // of the first hundred, once a second has gone by
  | after_a_problem
  | after_first_folder  // has been read to its end
  | before_each_folder
  | before_read(reads_first: Int)  // in each walk
  | after_queue_is_named           // by a read of the folder that it's in

pub type Edit =
  | write(path: Text, contents: Text)
  | remove(folder: Text, name: Text)
  | move_top_to(name: Text)
  | lift_denials
  | wait  // for a second
  | add(Arrivals)
  | move_queue(parent: Text, Move)  // from the round's number to the next

pub fn Script.new(cue: Cue, take edits: List<Edit>) -> Script { Script { cue, edits } }

pub Script is Meddler {
  fn notice(edit self, event: Event) fails io.Error {
    if @is_cued_by(event) {
      if @cue is :after_each_pass { sim.block_core(1s) }
      for change in @edits { change.make(@rounds) }
      @rounds += 1
    }

    if event is :walk_begun { @reads = 0 }
    if event is :about_to_read(_) { @reads += 1 }
  }
}

fn Script.is_cued_by(self, event: Event) -> Bool {
  match @cue {
    :after_first_pass => event is :told(:pass_done(estimate)) and estimate.pass == 1
    :after_each_pass => event is :told(:pass_done(estimate)) and estimate.pass <= 100
    :after_a_problem => event is :told(:left_out(_, _))
    :after_first_folder => event is :names_read([]) and @rounds == 0
    :before_each_folder => event is :about_to_read(true)
    :before_read(reads_first) => event is :about_to_read(_) and @reads == reads_first
    :after_queue_is_named =>
      event is :names_read(entries) and entries.any(entry => entry.text() == queue_name(@rounds))
  }
}

fn Edit.make(self, round: Int) {
  match self {
    :write(path, contents) => Fs.write_file(path, contents)
    :remove(folder, name) => remove(folder, name)
    :move_top_to(name) => move_top_aside(name)
    :lift_denials => Fs.denied = []
    :wait => sim.block_core(1s)
    :add(arrivals) => arrivals.add(round)
    :move_queue(parent, move) => move_queue(parent, move, round)
  }
}

fn remove(folder: Str, name: Str) {
  _ = FileControl.remove_in(io.Folder.open_to_edit(system.any_path(folder)).handle, name)
}

// New entries

// More than a batch of entries in each round. In a queue, they take the place of the ones before.
pub data Arrivals {
  folder: Text,
  naming: Naming = :rising,
  is_queue: Bool = false,
  are_folders: Bool = false,
  per_round: Int = arrivals_per_round,
}

pub const arrivals_per_round = 12

pub type Naming = rising | falling | scattered

fn Naming.name_of(self, number: Int) -> Text {
  match self {
    :rising => number.zero_pad(4)
    :falling => (9999 - number).zero_pad(4)
    :scattered => (number * 3571 % 10_000).zero_pad(4)
  }
}

// Their sizes and times are among those of the random trees.
fn Arrivals.add(self, round: Int) {
  for number in round * @per_round..(round + 1) * @per_round {
    path = "{@folder}/{@naming.name_of(number)}"
    if @are_folders { Fs.folders[path] = true } else { Fs.write_file(path, "x") }
    modified = FileTime.from_seconds(1)
    file_details.set_times(system.any_path(path), modified, modified)
    if @is_queue and round > 0 { remove(@folder, @naming.name_of(number - @per_round)) }
  }
}

// A folder that moves

// It begins as queue-0000, and each name sorts after the one before.
fn queue_name(round: Int) -> Text { "queue-{round.zero_pad(4)}" }

// How a folder's files come to be under its next name.
pub type Move = renamed | replaced_by_file | replaced_by_link | emptied_and_removed

fn move_queue(parent_path: Str, move: Move, round: Int) {
  parent = io.Folder.open_to_edit(system.any_path(parent_path))
  (from, to) = (queue_name(round), queue_name(round + 1))
  if move == :emptied_and_removed {
    Fs.folders["{parent_path}/{to}"] = true
    (emptied, filled) = (parent.subfolder(from), parent.subfolder(to))
    :ok(entries) = FileInfo.read_folder(emptied.handle) else panic("the queue can't be read")
    for entry in entries {
      expect FileControl.rename_new_in(emptied.handle, entry.name, filled.handle, entry.name)
        == :done
    }

    expect FileControl.remove_folder_in(parent.handle, from) == :done
    return
  }

  expect FileControl.rename_new_in(parent.handle, from, parent.handle, to) == :done
  if move == :replaced_by_file { Fs.write_file("{parent_path}/{from}", "") }
  if move == :replaced_by_link { _ = FileControl.any_link_in(to, parent.handle, from) }
}

// Random changes

// Changes the tree just before some of the program's reads, and tracks which rows never changed.
pub shared data RandomMeddler {
  order: Order,
  wish: Wish,
  rng: random.Rng,
  changes_left: Int,
  steady: List<Row>,
  may_replace_top: Bool,
  walks_begun: Int = 0,
  has_changed_during_check: Bool = false,
}

// A listing of one pass doesn't announce its check. It's then the second walk.
fn RandomMeddler.is_check_begun(self) -> Bool {
  Notes.told.any(note => note is :checking(_, _))
    or (@walks_begun == 2 and not Notes.told.any(note => note is :pass_done(_)))
}

fn RandomMeddler.meddle(edit self) fails io.Error {
  if @changes_left == 0 or @rng.below(12) > 0 { return }
  @changes_left -= 1
  if @is_check_begun() { @has_changed_during_check = true }
  if @may_replace_top and @rng.below(3) == 0 {
    replace_top_at_random(edit @rng, "old-{@changes_left}")
    @steady.clear()
  } else {
    change_at_random(edit @rng)
  }

  rows = rows_on_disk(@order, @wish)
  @steady.retain(row => rows.has(row))
}

pub RandomMeddler is Meddler {
  fn notice(edit self, event: Event) fails io.Error {
    if event is :walk_begun { @walks_begun += 1 }
    if event is :about_to_read(_) { @meddle() }
  }
}
