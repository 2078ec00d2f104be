// Tells of the folders that one pass finds changed, or can't find. It names the first few of each,
// and counts the rest.
import ./branches { Change }
import ./lines { Format }
import ./notes { Note, Notes }

// A busy tree would otherwise bury the other notes.
const max_named = 10

pub type FolderNotes { pass: Int, changed: Roll = Roll {}, vanished: Roll = Roll {} }

type Roll { count: Size = 0 }

pub fn FolderNotes.new(pass: Int) -> FolderNotes { FolderNotes { pass } }

pub fn FolderNotes.add_changed(edit self, format: Format, path: [u8], change: Change) {
  @changed.add(() => :folder_changed(@pass, format.path_text(path), change))
}

pub fn FolderNotes.add_vanished(edit self, format: Format, path: [u8]) {
  claim @has_vanished()

  @vanished.add(() => :vanished(@pass, format.path_text(path)))
}

pub fn FolderNotes.has_vanished(self) -> Bool { @vanished.count > 0 }

// Call this when the pass is over.
pub fn FolderNotes.finish(self) {
  @changed.finish(rest => :more_folders_changed(@pass, rest))
  @vanished.finish(rest => :more_vanished(@pass, rest))
}

fn Roll.add(edit self, naming: fn() -> Note) {
  @count += 1
  if @count <= max_named { Notes.tell(naming()) }
}

fn Roll.finish(self, counting: fn(Int) -> Note) {
  if @count > max_named { Notes.tell(counting(@count - max_named)) }
}
