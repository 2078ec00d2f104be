// Selects the keys that one pass will list: all of those in a window, which is narrowed whenever
// they stop fitting in memory.
import ./key_list { KeyList }

// The keys from `from` up to, but not including, `until`. With no `until`, it runs to the end.
pub data Window { from: List<u8> = [], until: List<u8>? = none }

pub spec fn Window.includes(self, key: [u8]) -> Bool { @from <= key and @ends_after(key) }

pub spec fn Window.ends_after(self, key: [u8]) -> Bool {
  if @until is some(end) { key < end } else { true }
}

pub fn Window.has(self, key: [u8]) -> Bool {
  claim result == @includes(key)

  key >= @from[..] and not (@until is some(end) and key >= end[..])
}

// Holds every key that was offered since `start` and is in the window as it now stands.
pub type Batch { pub readonly window: Window, pub readonly keys: KeyList }

// How many keys are looked at to choose where a full batch is cut.
const probe_count = 255

// `memory` has to hold any two of the keys that will be offered.
pub fn Batch.new(memory: key_list.Memory) -> Batch {
  Batch { window: Window {}, keys: KeyList.new(memory) }
}

pub fn Batch.start(edit self, take window: Window) {
  @window = window
  @keys.clear()
}

pub fn Batch.offer(edit self, key: [u8]) {
  while @window.has(key) {
    if @keys.has_room_for(key) {
      @keys.push(key)
      return
    }

    @narrow()
  }
}

// Leaves about the last eighth of the keys for a later pass. It drops at least one, and if they're
// all different it keeps at least one, so that every pass gets somewhere.
fn Batch.narrow(edit self) {
  require @keys.count() >= 2

  count = min(@keys.count(), probe_count)
  var probes = List.filled_by(count, index => @keys.key(index * @keys.count() / count))
  probes.sort()
  cut = copy probes[count * 7 / 8]
  @keys.retain((_, key) => key < cut[..])
  @window.until = cut
}

// Call this when the pass is over. A key that was offered twice is still there twice.
pub fn Batch.sort(edit self) { @keys.sort() }
