// Selects the keys that one pass will list: all of those in a window, which is narrowed whenever
// they stop fitting in memory.
import ./key_list { KeyList }

// The keys from `from` up to, but not including, `until`. With no `until`, it runs to the end.
pub data Window { from: List<u8> = [], until: List<u8>? = none }

pub spec fn Window.includes(self, key: [u8]) -> Bool { @from <= key and @ends_after(key) }

pub spec fn Window.ends_after(self, key: [u8]) -> Bool {
  if @until is some(end) { key < end } else { true }
}

pub fn Window.has(self, key: [u8]) -> Bool {
  claim result == @includes(key)

  key >= @from[..] and not (@until is some(end) and key >= end[..])
}

// The very next key, which no entry has.
pub fn key_after(key: [u8]) -> List<u8> {
  claim result > key

  concat([key, [0]])
}

// The reverse of `key_after`.
pub fn key_before(after: [u8]) -> [u8] {
  require after.last() == 0

  after[..after.size - 1]
}

// Which end of its window a batch keeps, if it can't hold it all.
pub type End = first | last

pub type Batch {
  pub readonly window: Window,
  pub readonly keeps: End = :first,
  pub readonly keys: KeyList,
  pub readonly offered: ProofOnly<List<List<u8>>> = proof_only([]),  // since `start`
  offered_with_tags: ProofOnly<List<List<u8>>> = proof_only([]),
}
  claim every key in @offered { key.size <= Size.max_items() }

  // It holds every key that was offered and is in the window as it now stands, and no other.
  claim every key: [u8] {
    @keys.items().has(key) == (@offered.has(key) and @window.includes(key))
  }

  // Each key still has a tag that it was offered with.
  claim every item in @keys.tagged_items() { @offered_with_tags.has(item) }

// The most keys that it can hold.
pub spec fn Batch.capacity(self) -> Int { @keys.key_room }

pub spec fn Batch.has_missed(self, key: [u8]) -> Bool {
  @window.includes(key) and not @offered.has(key)
}

// How many keys are looked at to choose where a full batch is cut.
const probe_count = 255

// `memory` has to hold any two of the keys that will be offered, with their tags.
pub fn Batch.new(memory: key_list.Memory, tag_size: u8 = 0) -> Batch {
  claim result.window == Window {} and result.offered.size == 0 and result.keeps == :first

  Batch { window: Window {}, keys: KeyList.new(memory, tag_size) }
}

// Whether the window is as it was, or has been narrowed at just the end that isn't kept.
pub spec fn Batch.is_narrowed_from(self, earlier: Batch) -> Bool {
  @keeps == earlier.keeps and match @keeps {
    :first => @window.from == earlier.window.from
    :last => @window.from >= earlier.window.from and @window.until == earlier.window.until
  }
}

pub fn Batch.start(edit self, take window: Window, keeps: End = :first) {
  claim @window == old window and @offered.size == 0 and @keeps == keeps

  @window = window
  @keeps = keeps
  @offered = proof_only([])
  @offered_with_tags = proof_only([])
  @keys.clear()
}

pub fn Batch.offer(edit self, key: [u8], tag: [u8] = []) {
  claim @offered == old @offered + [key] and @is_narrowed_from(old self)

  while @window.has(key) {
    if @keys.has_room_for(key) {
      @keys.push(key, tag)
      break
    }

    @narrow()
  }

  @offered = proof_only(@offered + [key])
  @offered_with_tags = proof_only(@offered_with_tags + [key + tag])
}

// Drops about an eighth of the keys, from the end that isn't kept. It drops at least one, and if
// they're all different it keeps at least one, so that every pass gets somewhere.
fn Batch.narrow(edit self) {
  require @keys.count() >= 2
  claim @offered == old @offered and @is_narrowed_from(old self)

  count = min(@keys.count(), probe_count)
  var probes = List.filled_by(count, index => @keys.key(index * @keys.count() / count))
  probes.sort()
  match @keeps {
    :first => {
      cut = copy probes[count * 7 / 8]
      @keys.retain((_, key) => key < cut[..])
      @window.until = cut
    }
    :last => {
      cut = key_after(probes[count / 8])
      @keys.retain((_, key) => key >= cut[..])
      @window.from = cut
    }
  }
}

// Call this when the pass is over. A key that was offered twice is still there twice.
pub fn Batch.sort(edit self) {
  claim @offered == old @offered and @window == old @window

  @keys.sort()
}
