// The order of a listing, and the keys that stand for entries in it.
//
// A key is an entry's rank (its age or size) followed by its path, encoded so that comparing two
// keys as plain bytes gives the listing's order. No two entries have the same path, so keys never
// tie. Only this module knows which field is sorted, and in which direction.
import system { FileTime }

part proofs/order

pub table Field | rank_size: RankSize {
  name          | 0
  age           | 12
  size          | 8
}

type RankSize = Int where 0 <= it <= max_rank_size

pub const max_rank_size = 12

// The most bytes that a key has beyond its path.
pub const key_overhead = max_rank_size + 1

pub data Order { by: Field, is_reversed: Bool = false }

// What an entry is sorted by, ahead of its path.
pub type Rank = unranked | modified(FileTime) | size(Int)

// `path` is below the folder that's being listed, as in "a/b". A folder's may end in a slash, which
// sorts as any other byte does.
pub data Entry { rank: Rank, path: List<u8> }

// Flipping this bit makes signed numbers compare as unsigned ones.
const sign_bit: u64 = 1 << 63

// Ends a reversed key, so that "ab" comes before "a". A path has no zero byte, so no inverted byte
// of one is this large.
const reversed_end: u8 = 0xff

// What the order means, with no mention of keys: whether the first entry is listed before the
// other.
pub spec fn Order.puts_before(self, rank: Rank, path: [u8], other_rank: Rank, other: [u8]) -> Bool {
  if @is_reversed {
    is_lower(other_rank, other, rank, path)
  } else {
    is_lower(rank, path, other_rank, other)
  }
}

spec fn is_lower(rank: Rank, path: [u8], other_rank: Rank, other: [u8]) -> Bool {
  if rank == other_rank { return path < other }
  match (rank, other_rank) {
    (:size(a), :size(b)) => a < b
    (:modified(a), :modified(b)) =>
      a.seconds < b.seconds or (a.seconds == b.seconds and a.subsecond_nanos < b.subsecond_nanos)
    else => false
  }
}

// Whether a rank is one that a listing by this field can meet.
pub spec fn Field.takes(self, rank: Rank) -> Bool {
  match rank {
    :unranked => self == :name
    :modified(time) => self == :age and 0 <= time.subsecond_nanos < 1_000_000_000
    :size(_) => self == :size
  }
}

pub spec fn Order.key_of(self, rank: Rank, path: [u8]) -> [u8] {
  claim if @by.takes(rank) { result.size >= @by.rank_size + path.size }

  plain = rank_bytes(rank) + path
  if @is_reversed { inverted(plain) + [reversed_end] } else { plain }
}

spec fn rank_bytes(rank: Rank) -> [u8] {
  match rank {
    :unranked => []
    :modified(time) =>
      number_bytes(time.seconds) + big_endian_bytes(max(time.subsecond_nanos, 0), 4)
    :size(bytes) => number_bytes(bytes)
  }
}

spec fn number_bytes(number: Int) -> [u8] { big_endian_bytes(max(number + (1 << 63), 0), 8) }

spec fn inverted(bytes: [u8]) -> [u8] { bytes.map(byte => ~byte) }

pub spec fn Order.stem_of(self, folder: [u8]) -> [u8] {
  if @is_reversed { inverted(with_slash(folder)) } else { with_slash(folder) }
}

spec fn with_slash(folder: [u8]) -> [u8] {
  if folder.size == 0 { [] } else { folder + ['/'] }
}

pub spec fn is_below(path: [u8], folder: [u8]) -> Bool { with_slash(folder).is_prefix_of(path) }

// Keys compare as their entries do. No path has a zero byte.
pub proof fn keys_compare_as_entries(
  order: Order,
  rank: Rank,
  path: [u8],
  other_rank: Rank,
  other: [u8],
) {
  require order.by.takes(rank), order.by.takes(other_rank), not path.has(0), not other.has(0)
  claim (order.key_of(rank, path) < order.key_of(other_rank, other))
    == order.puts_before(rank, path, other_rank, other)

  plain_keys_compare(order.by, rank, path, other_rank, other)
  inverting_reverses(rank_bytes(rank) + path, rank_bytes(other_rank) + other, order.by.rank_size)
}

// Every key below a folder has that folder's stem just after its rank.
pub proof fn stem_follows_rank(order: Order, rank: Rank, path: [u8], folder: [u8]) {
  require order.by.takes(rank), is_below(path, folder)
  claim appears_at(order.key_of(rank, path), order.stem_of(folder), order.by.rank_size)
}

// Replaces `key` with the key of an entry.
pub fn Order.write_key(self, rank: Rank, path: [u8], edit key: List<u8>) {
  claim key == @key_of(rank, path)

  key.clear()
  match rank {
    :unranked => {}
    :modified(time) => {
      key.put_be64(u64.wrap(time.seconds) ^ sign_bit)
      key.put_be32(u32(time.subsecond_nanos))
    }
    :size(bytes) => key.put_be64(u64.wrap(bytes) ^ sign_bit)
  }

  key.extend(path)
  if @is_reversed {
    invert(edit key)
    key.push(reversed_end)
  }
}

// Returns the bytes that follow the rank in the key of every entry below a folder.
pub fn Order.folder_stem(self, folder: [u8]) -> List<u8> {
  claim result == @stem_of(folder)

  var stem = concat([folder, if folder.is_empty() { "" } else { "/" }])
  if @is_reversed { invert(edit stem) }
  stem
}

// The reverse of `write_key`.
pub fn Order.entry_of(self, key: [u8]) -> Entry {
  claim every rank: Rank, path: [u8] {
    if @by.takes(rank) and key == @key_of(rank, path) {
      result.rank == rank and result.path == path
    }
  }

  var bytes = copy key
  if @is_reversed {
    bytes.pop()
    invert(edit bytes)
  }

  prove every rank: Rank, path: [u8] {
    if key == @key_of(rank, path) { bytes == rank_bytes(rank) + path }
  }

  rank = @by.leading_rank(bytes)
  bytes.remove_range(0, @by.rank_size)
  Entry { rank, path: bytes }
}

fn Field.leading_rank(self, bytes: [u8]) -> Rank {
  require bytes.size >= @rank_size
  claim @takes(result) and rank_bytes(result) == bytes[..@rank_size]

  match self {
    :name => :unranked
    :age => :modified(FileTime.from_seconds(leading_number(bytes), bytes.load_be32(8)))
    :size => :size(leading_number(bytes))
  }
}

fn leading_number(bytes: [u8]) -> Int {
  require bytes.size >= 8
  claim number_bytes(result) == bytes[..8]

  proof big_endian_order(bytes[..8], big_endian_bytes(bytes.load_be64(0), 8))
  Int.wrap(bytes.load_be64(0) ^ sign_bit)
}

fn invert(edit bytes: [u8]) {
  claim bytes == inverted(old bytes)

  for edit byte in bytes { byte = ~byte }
}
