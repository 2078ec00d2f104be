// The room that entries hold, and its total for a listing.
//
// By the time that a line is printed, the reader may have removed its entry. So an entry's room is
// taken as it's read, and waits in the batch as the tag of its key.
import unix

pub data Room { length: Int, blocks: Int, is_hard_linked: Bool }

pub const tag_size = 17

const block_size = 512

// A folder's links only come from its own name and from its subfolders.
pub fn Room.of(metadata: unix.Metadata) -> Room {
  Room {
    length: metadata.size,
    blocks: metadata.blocks,
    is_hard_linked: metadata.kind != :folder and metadata.links > 1,
  }
}

pub fn Room.add_tag(self, edit out: List<u8>) {
  claim out.size == old out.size + tag_size and Room.from_tag(out[old out.size..]) == self

  out.put_be64(u64.wrap(@length))
  out.put_be64(u64.wrap(@blocks))
  out.push(if @is_hard_linked { 1 } else { 0 })
}

// The reverse of `add_tag`.
pub fn Room.from_tag(tag: [u8]) -> Room {
  require tag.size == tag_size

  Room {
    length: Int.wrap(tag.load_be64(0)),
    blocks: Int.wrap(tag.load_be64(8)),
    is_hard_linked: tag[16] == 1,
  }
}

// The sums are of bytes. Two sparse files can be longer than an Int holds.
pub data Total { entries: Int = 0, length: i128 = 0, on_disk: i128 = 0, hard_linked: i128 = 0 }

pub fn Total.add(edit self, room: Room) {
  // Nothing is rounded or wrapped.
  claim @entries == old @entries + 1 and @length == old @length + room.length
  claim @on_disk == old @on_disk + 512 * room.blocks
  claim @hard_linked == old @hard_linked + if room.is_hard_linked { 512 * room.blocks } else { 0 }

  on_disk = i128(room.blocks) * block_size
  @entries += 1
  @length += room.length
  @on_disk += on_disk
  if room.is_hard_linked { @hard_linked += on_disk }
}
