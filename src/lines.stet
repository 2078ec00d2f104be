// How entries look in the listing and in notes.
import system { FileTime }
import time
import ./order { Order }

pub type Format {
  pub readonly order: Order,
  top: List<u8>,  // the listed folder, as the operator wrote it
  is_raw: Bool,   // whether lines end with a zero byte, and paths aren't escaped
}

pub fn Format.new(order: Order, top: [u8], is_raw: Bool = false) -> Format {
  Format { order, top, is_raw }
}

// Adds the line for a key: its age or size and a tab, if it has one, and then its path.
pub fn Format.add_line(self, key: [u8], edit out: List<u8>) {
  entry = @order.entry_of(key)
  if rank_text(entry.rank) is some(rank) { out.extend("{rank}\t") }
  path = @full_path(entry.path)
  if @is_raw { out.extend(path) } else { add_escaped(path, edit out) }
  out.push(if @is_raw { 0 } else { '\n' })
}

// Returns a path below the top in a form that's safe to put in a note.
pub fn Format.path_text(self, path: [u8]) -> Text {
  var text = List<u8>()
  add_escaped(@full_path(path), edit text)
  text.into_text() else panic("escaping leaves only valid UTF-8")
}

// Names a place in the listing, for a note.
pub fn Format.key_text(self, key: [u8]) -> Text {
  entry = @order.entry_of(key)
  rank = rank_text(entry.rank) else return @path_text(entry.path)
  "{@path_text(entry.path)} ({rank})"
}

fn Format.full_path(self, path: [u8]) -> List<u8> {
  concat([@top, if path.is_empty() or @top.ends_with("/") { "" } else { "/" }, path])
}

fn rank_text(rank: order.Rank) -> Text? {
  match rank {
    :unranked => none
    :modified(at) => time_text(at)
    :size(bytes) => "{bytes}"
  }
}

// Some disks can store a time outside the years 0 to 9999. That's shown in seconds since 1970.
fn time_text(at: FileTime) -> Text {
  if time.Timestamp.from_stand_in((at.seconds, at.subsecond_nanos)) is some(stamp) {
    return stamp.format_fixed(9)
  }

  "@{at.seconds}+0.{at.subsecond_nanos.zero_pad(9)}"
}

const plain = ascii_set_where(c => c is ' '..='~' and c != '\\')

// Other people choose these names, so none may forge a line or send commands to a terminal.
fn add_escaped(path: [u8], edit out: List<u8>) {
  var at = 0
  loop {
    end = path.skip(at, plain)
    out.extend(path[at..end])
    if end == path.size { return }

    if path[end] == '\\' {
      out.extend(`\\`)
      at = end + 1
    } else if path.decode_char(end) is some((char, size)) and not char.is_unsafe_to_print() {
      at = end + size
      out.extend(path[end..at])
    } else {
      out.extend("\\x{path[end].hex(2)}")
      at = end + 1
    }
  }
}
