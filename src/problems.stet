// Tells of each path that's left out just once, though every pass may meet it again.
import xxh
import ./lines { Format }
import ./notes { Notes }
import ./walker { Problem }

// There's no room to remember every path, so only this many are named.
const max_named = 100

pub type Problems { named: Set<u64> = Set(), has_unnamed: Bool = false }

pub fn Problems.new() -> Problems { Problems {} }

pub fn Problems.is_empty(self) -> Bool { @named.is_empty() }

pub fn Problems.add(edit self, format: Format, path: [u8], problem: Problem) {
  claim not @is_empty()

  hash = xxh.xxh64(path)
  if @named.has(hash) { return }
  if @named.size < max_named {
    @named.add(hash)
    Notes.tell(:left_out(format.path_text(path), problem))
  } else if not @has_unnamed {
    @has_unnamed = true
    Notes.tell(:more_left_out)
  }
}
