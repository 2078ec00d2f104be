// Makes and changes the tree "t" on the fake disk.
import file_details
import io
import random
import system { FakeDisk, FileTime }

with Fs, Disk, FileInfo, FileControl = FakeDisk.new()

// Some of these sort between a folder and what's in it, and some just after.
const folder_names: List<Text> = ["a", "a.b", "a0", "b"]
const file_names: List<Text> = ["a-", "a.", "a1", "c", "d"]

fn pick(edit rng: random.Rng, names: [Text]) -> Text { names[rng.below(names.size)] }

// `Fs.write_file` doesn't follow links, and "t" may be one.
fn real_top() -> Text {
  :ok(target) = FileInfo.read_link_in(io.Folder.open_to_read(".").handle, "t") else return "t"
  target.utf8_lossy()
}

pub fn random_folder(edit rng: random.Rng) -> Text {
  var path = real_top()
  for _ in 0..rng.below(4) { path.add("/{pick(edit rng, folder_names)}") }
  path
}

// There are few sizes and times, so most entries tie with others.
fn write_random_file(edit rng: random.Rng) {
  folder = random_folder(edit rng)
  path = "{folder}/{pick(edit rng, file_names)}"
  Fs.write_file(path, "x".repeat(rng.below(4)))
  modified = FileTime.from_seconds(rng.below(4) - 1, rng.below(2))
  file_details.set_times(system.any_path(path), modified, modified)
}

pub type FileCount = Int where 0 <= it <= 60

pub fn make_tree(edit rng: random.Rng, files: FileCount) {
  io.make_folders("t")
  for _ in 0..files { write_random_file(edit rng) }
}

// Many removals and moves turn out to be impossible, and change nothing.
pub fn change_at_random(edit rng: random.Rng) {
  if rng.below(3) == 0 { return write_random_file(edit rng) }

  from = io.Folder.open_to_edit(system.any_path(random_folder(edit rng))) catch _ { return }
  to = io.Folder.open_to_edit(system.any_path(random_folder(edit rng))) catch _ { return }
  if rng.below(2) == 0 {
    _ = FileControl.remove_in(from.handle, pick(edit rng, file_names))
  } else {
    (old_name, new_name) = (pick(edit rng, folder_names), pick(edit rng, folder_names))
    _ = FileControl.rename_new_in(from.handle, old_name, to.handle, new_name)
  }
}

// Moves the listed folder aside, to a name that's free.
pub fn move_top_aside(name: Str) {
  here = io.Folder.open_to_edit(".")
  _ = FileControl.rename_new_in(here.handle, "t", here.handle, name)
}

// Makes "t" stand for another folder: a new one, or one that a link leads to.
pub fn replace_top_at_random(edit rng: random.Rng, aside: Str) {
  move_top_aside(aside)
  for _ in 0..=rng.below(10) { write_random_file(edit rng) }
  if rng.below(2) == 0 {
    move_top_aside("{aside}-target")
    _ = FileControl.any_link_in("{aside}-target", io.Folder.open_to_edit(".").handle, "t")
  }
}

// Twenty folders of twenty files. Each folder's files are the same size and age as each other.
pub fn make_daily_folders(rank_of: fn(Int) -> Int) {
  for day in 0..20 {
    modified = FileTime.from_seconds(rank_of(day))
    for file in 0..20 {
      Fs.write_file("t/{day}/{file}", "x".repeat(rank_of(day)))
      file_details.set_times("t/{day}/{file}", modified, modified)
    }
  }
}
