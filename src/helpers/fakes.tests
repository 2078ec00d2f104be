// What stands between a listing and the fake disk in its tests.
import io
import system { FileTime }
import unix
import ../notes { Note, Notes }

pub shared type FakeNotes { pub told: List<Note> = [] }

pub FakeNotes is Notes {
  fn tell(edit self, note: Note) { @told.push(note) }
}

// A moment in a listing at which the tree might change.
pub type Event =
  | walk_begun
  | about_to_read(starts_folder: Bool)  // some names, or an entry's metadata
  | names_read(List<unix.Entry>)        // There are none at the folder's end.
  | told(Note)

// Someone else who uses the disk while it's listed. See meddlers.tests.
pub port Meddler {
  notice(event: Event) fails io.Error
}

pub data Nobody {}

pub Nobody is Meddler {
  fn notice(self, _event: Event) {}
}

// Passes on a listing's reads and notes as they are, and lets the Meddler notice each.
pub data Tap {}

fn announce(take event: Event) {
  Meddler.notice(event) catch e { panic("the fake disk failed: {e}") }
}

pub Tap is Notes {
  fn tell(self, note: Note) {
    Notes.tell(note)
    announce(:told(note))
  }
}

pub Tap is FileInfo {
  fn read_names(self, folder: system.OpenFile, start: Bool) -> FileInfo.read_names {
    announce(:about_to_read(start))
    answer = FileInfo.read_names(folder, start)
    if answer is :ok(entries) { announce(:names_read(entries)) }
    answer
  }

  fn stat(self, at: system.At, follow: Bool) -> FileInfo.stat {
    announce(:about_to_read(false))
    FileInfo.stat(at, follow)
  }

  // The walker asks this as it enters the top, which the first pass and the check always do.
  fn real_path_of(self, file: system.OpenFile) -> FileInfo.real_path_of {
    announce(:walk_begun)
    FileInfo.real_path_of(file)
  }

  forward stat_of, id_of, open_parent, read_folder, read_link_in, disk_space, get_attribute
  forward read_attributes, check_access, has_writer_in, take_cause, forget_causes
  forward are_new_files_private
}

// A disk that answers as a damaged or unusual one would.
pub shared data FlawedDisk {
  failing_read: Int? = none,  // how many reads come before the one that fails
  hides_kinds: Bool = false,
  skew: Skew = :sound,
  reads: Int = 0,
}

// What a disk shows for each entry's time of last change. A wrong clock is an hour off.
pub type Skew = sound | ahead | behind | unreadable

// Returns false for the read that fails.
fn FlawedDisk.count_read(edit self) -> Bool {
  @reads += 1
  @failing_read != @reads - 1
}

pub FlawedDisk is FileInfo {
  fn read_names(edit self, folder: system.OpenFile, start: Bool) -> FileInfo.read_names {
    if not @count_read() { return :failed(:other) }
    answer = FileInfo.read_names(folder, start)
    if not @hides_kinds { return answer }
    :ok(entries) = answer else return answer
    :ok(entries.map(entry => unix.Entry { name: entry.name, kind: :unknown }))
  }

  fn stat(edit self, at: system.At, follow: Bool) -> FileInfo.stat {
    if not @count_read() { return :failed(:other) }
    seconds = match @skew {
      :sound => 0
      :ahead => 3600
      :behind => -3600
      :unreadable => return :failed(:denied)
    }

    answer = FileInfo.stat(at, follow)
    :ok(found) = answer else return answer
    changed = FileTime.from_seconds(found.changed.seconds + seconds, found.changed.subsecond_nanos)
    :ok(unix.Metadata { ..found, changed })
  }

  forward stat_of, id_of, open_parent, read_folder, read_link_in, disk_space, get_attribute
  forward read_attributes, check_access, has_writer_in, real_path_of, take_cause, forget_causes
  forward are_new_files_private
}
