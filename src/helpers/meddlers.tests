// Ways of changing the tree while it's listed.
import file_details
import io
import sim
import system { FakeDisk, FileTime }
import ./fakes { Event, Meddler }
import ./trees { move_top_aside }

with Fs, Disk, FileInfo, FileControl = FakeDisk.new()

// Makes its edits, in order, each time that its cue comes. Each time is a round.
pub shared type Script { cue: Cue, edits: List<Edit>, rounds: Int = 0 }

pub type Cue =
  | after_first_pass
  | after_each_pass  // of the first hundred, once a second has gone by
  | after_a_problem

pub type Edit =
  | write(path: Text, contents: Text)
  | remove(folder: Text, name: Text)
  | move_top_to(name: Text)
  | lift_denials
  | add(Arrivals)
  | move_queue(parent: Text)  // from the round's number to the next

pub fn Script.new(cue: Cue, take edits: List<Edit>) -> Script { Script { cue, edits } }

pub Script is Meddler {
  fn notice(edit self, event: Event) fails io.Error {
    if not @is_cued_by(event) { return }
    if @cue is :after_each_pass { sim.block_core(1s) }
    for change in @edits { change.make(@rounds) }
    @rounds += 1
  }
}

fn Script.is_cued_by(self, event: Event) -> Bool {
  match @cue {
    :after_first_pass => event is :told(:pass_done(estimate)) and estimate.pass == 1
    :after_each_pass => event is :told(:pass_done(estimate)) and estimate.pass <= 100
    :after_a_problem => event is :told(:left_out(_, _))
  }
}

fn Edit.make(self, round: Int) {
  match self {
    :write(path, contents) => Fs.write_file(path, contents)
    :remove(folder, name) => remove(folder, name)
    :move_top_to(name) => move_top_aside(name)
    :lift_denials => Fs.denied = []
    :add(arrivals) => arrivals.add(round)
    :move_queue(parent) => move_queue(parent, round)
  }
}

fn remove(folder: Str, name: Str) {
  _ = FileControl.remove_in(io.Folder.open_to_edit(system.any_path(folder)).handle, name)
}

// New entries

// More than a batch of entries in each round. In a queue, they take the place of the ones before.
pub data Arrivals {
  folder: Text,
  naming: Naming = :rising,
  is_queue: Bool = false,
  are_folders: Bool = false,
  per_round: Int = arrivals_per_round,
}

pub const arrivals_per_round = 12

pub type Naming = rising | falling | scattered

fn Naming.name_of(self, number: Int) -> Text {
  match self {
    :rising => number.zero_pad(4)
    :falling => (9999 - number).zero_pad(4)
    :scattered => (number * 3571 % 10_000).zero_pad(4)
  }
}

// Their sizes and times are among those of the random trees.
fn Arrivals.add(self, round: Int) {
  for number in round * @per_round..(round + 1) * @per_round {
    path = "{@folder}/{@naming.name_of(number)}"
    if @are_folders { Fs.folders[path] = true } else { Fs.write_file(path, "x") }
    modified = FileTime.from_seconds(1)
    file_details.set_times(system.any_path(path), modified, modified)
    if @is_queue and round > 0 { remove(@folder, @naming.name_of(number - @per_round)) }
  }
}

// A folder that moves

// It begins as queue-0000, and each name sorts after the one before.
fn queue_name(round: Int) -> Text { "queue-{round.zero_pad(4)}" }

fn move_queue(parent_path: Str, round: Int) {
  parent = io.Folder.open_to_edit(system.any_path(parent_path))
  (from, to) = (queue_name(round), queue_name(round + 1))
  expect FileControl.rename_new_in(parent.handle, from, parent.handle, to) == :done
}
