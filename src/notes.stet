// What the program says beside the listing, and how it's worded.
import io
import ./walker { Problem }

// Paths in a note have already been escaped.
pub type Note = left_out(path: Text, Problem) | more_left_out

pub port Notes {
  tell(note: Note)
}

pub data StandardError {}

pub StandardError is Notes {
  fn tell(self, note: Note) { io.print_error("noroom: {wording(note)}") }
}

fn wording(note: Note) -> Text {
  match note {
    :left_out(path, :unreadable(reason)) => "can't read {path}: {reason}"
    :left_out(path, :too_deep) => "can't list {path}: it's nested too deeply for this --memory"
    :more_left_out => "more entries are left out, and won't be named"
  }
}
