// A list of keys that lives in a fixed amount of memory. It's allocated once and never grows, and
// its keys lie end to end, so that they cost nothing beyond their bytes and a slot.
import sorted

// Slots hold offsets as u32s, so one list can't use more than this.
pub const max_memory = 1 << 32

pub type Memory = Int where 0 <= it <= max_memory

const slot_size = 8

data Slot { at: u32, size: u32 }

pub type KeyList {
  bytes: List<u8>,
  slots: List<Slot>,
  pub readonly byte_room: Memory,
  pub readonly key_room: Memory,
}
  // A list never outgrows the room that it reserved.
  claim @bytes.size <= @byte_room and @slots.size <= @key_room

// A fifth of the memory goes to slots, which suits keys of 32 bytes. The split is fixed because
// pages that have been touched stay resident: if it followed the keys, a pass of short ones and a
// pass of long ones would together take more than `memory`.
pub fn KeyList.new(memory: Memory) -> KeyList {
  claim result.byte_room + result.key_room * slot_size <= memory

  key_room = memory / 5 / slot_size
  byte_room = memory - key_room * slot_size
  var bytes = List<u8>(), slots = List<Slot>()
  bytes.reserve_exact(byte_room)
  slots.reserve_exact(key_room)
  KeyList { bytes, slots, byte_room, key_room }
}

pub fn KeyList.count(self) -> Size { @slots.size }

pub fn KeyList.key(self, index: Int) -> [u8] { key_in(@bytes, @slots[index]) }

inline fn key_in(bytes: [u8], slot: Slot) -> [u8] { bytes[slot.at..Int(slot.at) + slot.size] }

pub fn KeyList.has_room_for(self, key: [u8]) -> Bool {
  @slots.size < @key_room and @bytes.size + key.size <= @byte_room
}

pub fn KeyList.push(edit self, key: [u8]) {
  require @has_room_for(key)

  @slots.push(Slot { at: u32(@bytes.size), size: u32(key.size) })
  @bytes.extend(key)
}

pub fn KeyList.clear(edit self) {
  @bytes.clear()
  @slots.clear()
}

// Keeps the keys for which `keep`, given each one's index, returns true. They're moved down over
// the others, so this can't be used once `sort` has reordered the slots.
pub fn KeyList.retain(edit self, keep: fn(Int, [u8]) -> Bool) {
  require @slots.is_sorted_by(slot => slot.at)

  var kept = 0, end = 0
  for index in 0..@slots.size {
    slot = @slots[index]
    if not keep(index, key_in(@bytes, slot)) { continue }
    @bytes.copy_items(slot.at, end, slot.size)
    @slots[kept] = Slot { at: u32(end), size: slot.size }
    kept += 1
    end += slot.size
  }

  @slots.truncate(kept)
  @bytes.truncate(end)
}

// The standard sort is stable, and would allocate a second list of slots.
pub fn KeyList.sort(edit self) {
  sorted.sort_unstable(edit @slots, (a, b) => key_in(@bytes, a) < key_in(@bytes, b))
}

// Returns how many keys of a sorted list are at or before `key`.
pub fn KeyList.count_through(self, key: [u8]) -> Size {
  @slots.partition_point(slot => key_in(@bytes, slot) <= key)
}
