// A list of keys that lives in a fixed amount of memory. It's allocated once and never grows, and
// its keys lie end to end, so that they cost nothing beyond their bytes and a slot.
//
// Each key can be followed by a tag, of a size that's fixed for the list. A tag goes wherever its
// key does, and plays no part in the order.
import sorted

// Slots hold offsets as u32s, so one list can't use more than this.
pub const max_memory = 1 << 32

pub type Memory = Int where 0 <= it <= max_memory

const slot_size = 8

data Slot { at: u32, size: u32 }  // of a key, which its tag follows

pub type KeyList {
  bytes: List<u8>,
  slots: List<Slot>,
  pub readonly byte_room: Memory,
  pub readonly key_room: Memory,
  pub readonly tag_size: u8,
}
  // A list never outgrows the room that it reserved.
  claim @bytes.size <= @byte_room and @slots.size <= @key_room

  // Each key and its tag have bytes of their own.
  claim every slot in @slots { slot.end(@tag_size) <= @bytes.size }
  claim are_all_apart(@slots, @tag_size)

spec fn Slot.end(self, tag_size: u8) -> Int { Int(@at) + @size + tag_size }

spec fn are_all_apart(slots: [Slot], tag_size: u8) -> Bool {
  every i in 0..slots.size, j in 0..slots.size {
    if i != j {
      slots[i].end(tag_size) <= slots[j].at or slots[j].end(tag_size) <= slots[i].at
    }
  }
}

// The keys, as a plain list.
pub spec fn KeyList.items(self) -> [[u8]] {
  claim every key in result { key.size <= max_memory }

  @slots.map(slot => bytes_of(@bytes, slot, 0))
}

// The same, each followed by its tag.
pub spec fn KeyList.tagged_items(self) -> [[u8]] {
  @slots.map(slot => bytes_of(@bytes, slot, @tag_size))
}

spec fn bytes_of(bytes: [u8], slot: Slot, tag_size: u8) -> [u8] {
  if slot.end(tag_size) <= bytes.size { bytes[slot.at..slot.end(tag_size)] } else { [] }
}

// The memory is split between bytes and slots to suit keys of 32 bytes. The split is fixed because
// pages that have been touched stay resident: if it followed the keys, a pass of short ones and a
// pass of long ones would together take more than `memory`.
pub fn KeyList.new(memory: Memory, tag_size: u8 = 0) -> KeyList {
  claim result.byte_room + result.key_room * slot_size <= memory
  claim result.items().size == 0

  key_room = memory / (32 + Int(tag_size) + slot_size)
  byte_room = memory - key_room * slot_size
  var bytes = List<u8>(), slots = List<Slot>()
  bytes.reserve_exact(byte_room)
  slots.reserve_exact(key_room)
  KeyList { bytes, slots, byte_room, key_room, tag_size }
}

pub fn KeyList.count(self) -> Size {
  claim result == @items().size

  @slots.size
}

pub fn KeyList.key(self, index: Int) -> [u8] {
  claim 0 <= index < @items().size and result == @items()[index]

  key_in(@bytes, @slots[index])
}

pub fn KeyList.tag(self, index: Int) -> [u8] {
  claim 0 <= index < @items().size and @items()[index] + result == @tagged_items()[index]
  claim result.size == @tag_size

  end = Int(@slots[index].at) + @slots[index].size
  @bytes[end..end + @tag_size]
}

inline fn key_in(bytes: [u8], slot: Slot) -> [u8] { bytes[slot.at..Int(slot.at) + slot.size] }

pub fn KeyList.has_room_for(self, key: [u8]) -> Bool {
  @slots.size < @key_room and @bytes.size + key.size + @tag_size <= @byte_room
}

pub fn KeyList.push(edit self, key: [u8], tag: [u8] = []) {
  require @has_room_for(key), tag.size == @tag_size
  claim @items() == (old self).items() + [key]
  claim @tagged_items() == (old self).tagged_items() + [key + tag]

  @slots.push(Slot { at: u32(@bytes.size), size: u32(key.size) })
  @bytes.extend(key)
  @bytes.extend(tag)
}

pub fn KeyList.clear(edit self) {
  claim @items().size == 0

  @bytes.clear()
  @slots.clear()
}

// Keeps the keys for which `keep`, given each one's index, returns true. They're moved down over
// the others, so this can't be used once `sort` has reordered the slots.
pub fn KeyList.retain(edit self, keep: fn(Int, [u8]) -> Bool) {
  require @slots.is_sorted_by(slot => slot.at)
  claim @items() == those_kept((old self).items(), (old self).items().size, keep)
  claim every item in @tagged_items() { (old self).tagged_items().has(item) }

  spec before = self
  prove every i in 0..@slots.size, j in i..@slots.size { @slots[i].at <= @slots[j].at }
  var kept = 0, end = 0
  for index in 0..@slots.size {
    invariant 0 <= kept <= index and 0 <= end <= @bytes.size
    invariant @slots.size == before.slots.size and @bytes.size == before.bytes.size
    invariant every i in index..@slots.size { @slots[i] == before.slots[i] }
    invariant every i in index..@slots.size {
      @slots[i].end(@tag_size) == @slots[i].at or end <= @slots[i].at
    }

    invariant every i in end..@bytes.size { @bytes[i] == before.bytes[i] }
    invariant every i in 0..kept { @slots[i].end(@tag_size) <= end }
    invariant every i in 0..kept, j in 0..i { @slots[j].end(@tag_size) <= @slots[i].at }
    invariant kept == those_kept(before.items(), index, keep).size
    invariant every i in 0..kept {
      bytes_of(@bytes, @slots[i], 0) == those_kept(before.items(), index, keep)[i]
    }

    invariant every i in 0..kept {
      before.tagged_items().has(bytes_of(@bytes, @slots[i], @tag_size))
    }

    slot = @slots[index]
    if not keep(index, key_in(@bytes, slot)) { continue }
    size = Int(slot.size) + @tag_size
    @bytes.copy_items(slot.at, end, size)
    @slots[kept] = Slot { at: u32(end), size: slot.size }
    kept += 1
    end += size
  }

  @slots.truncate(kept)
  @bytes.truncate(end)
}

// Those of the first `count` keys for which `keep` returns true.
pub spec fn those_kept(keys: [[u8]], count: Int, keep: fn(Int, [u8]) -> Bool) -> [[u8]] {
  require every key in keys { key.size <= max_memory }
  claim every key: [u8] {
    if count <= keys.size {
      result.has(key) == any i in 0..count { keys[i] == key and keep(i, keys[i]) }
    }
  }

  if count <= 0 or count > keys.size { return [] }
  earlier = those_kept(keys, count - 1, keep)
  if keep(count - 1, keys[count - 1]) { earlier + [keys[count - 1]] } else { earlier }
}

// The standard sort is stable, and would allocate a second list of slots.
pub fn KeyList.sort(edit self) {
  claim is_permutation(@items(), (old self).items())
  claim is_permutation(@tagged_items(), (old self).tagged_items())

  sorted.sort_unstable(edit @slots, (a, b) => is_before(@bytes, a, b))
}

// KeyList's claim puts every slot in range, but the sort's own proof needs this never to panic.
fn is_before(bytes: [u8], a: Slot, b: Slot) -> Bool {
  claim never panics

  Int(a.at) + a.size <= bytes.size
    and Int(b.at) + b.size <= bytes.size
    and key_in(bytes, a) < key_in(bytes, b)
}

// Returns how many keys of a sorted list are at or before `key`.
pub fn KeyList.count_through(self, key: [u8]) -> Size {
  @slots.partition_point(slot => key_in(@bytes, slot) <= key)
}
