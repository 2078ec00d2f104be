// The order of a listing, and the keys that stand for entries in it.
//
// A key is an entry's rank (its age or size) followed by its path, encoded so that comparing two
// keys as plain bytes gives the listing's order. No two entries have the same path, so keys never
// tie. Only this module knows which field is sorted, and in which direction.
import system { FileTime }

pub table Field | rank_size: RankSize {
  name          | 0
  age           | 12
  size          | 8
}

type RankSize = Int where 0 <= it <= max_rank_size

pub const max_rank_size = 12

// The most bytes that a key has beyond its path.
pub const key_overhead = max_rank_size + 1

pub data Order { by: Field, is_reversed: Bool = false }

// What an entry is sorted by, ahead of its path.
pub type Rank = unranked | modified(FileTime) | size(Int)

// `path` is below the folder that's being listed, as in "a/b".
pub data Entry { rank: Rank, path: List<u8> }

// Flipping this bit makes signed numbers compare as unsigned ones.
const sign_bit: u64 = 1 << 63

// Ends a reversed key, so that "ab" comes before "a". A path has no zero byte, so no inverted byte
// of one is this large.
const reversed_end: u8 = 0xff

// Replaces `key` with the key of an entry.
pub fn Order.write_key(self, rank: Rank, path: [u8], edit key: List<u8>) {
  key.clear()
  match rank {
    :unranked => {}
    :modified(time) => {
      key.put_be64(u64.wrap(time.seconds) ^ sign_bit)
      key.put_be32(u32(time.subsecond_nanos))
    }
    :size(bytes) => key.put_be64(u64.wrap(bytes) ^ sign_bit)
  }

  key.extend(path)
  if @is_reversed {
    invert(edit key)
    key.push(reversed_end)
  }
}

// Returns the bytes that follow the rank in the key of every entry below a folder.
pub fn Order.folder_stem(self, folder: [u8]) -> List<u8> {
  var stem = concat([folder, if folder.is_empty() { "" } else { "/" }])
  if @is_reversed { invert(edit stem) }
  stem
}

// The reverse of `write_key`.
pub fn Order.entry_of(self, key: [u8]) -> Entry {
  var bytes = copy key
  if @is_reversed {
    bytes.pop()
    invert(edit bytes)
  }

  rank: Rank = match @by {
    :name => :unranked
    :age => :modified(FileTime.from_seconds(leading_number(bytes), bytes.load_be32(8)))
    :size => :size(leading_number(bytes))
  }

  bytes.remove_range(0, @by.rank_size)
  Entry { rank, path: bytes }
}

fn leading_number(bytes: [u8]) -> Int { Int.wrap(bytes.load_be64(0) ^ sign_bit) }

fn invert(edit bytes: [u8]) {
  for edit byte in bytes { byte = ~byte }
}
