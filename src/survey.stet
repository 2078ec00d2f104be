// What the first pass learns about the whole tree, and the windows that are planned from it.
//
// A plan is only an estimate. A window that's too wide gets narrowed by the batch, and one that's
// too narrow costs a pass, so a bad sample can slow a still tree's listing but can't change it.
import ./batch { Window, key_after }
import ./key_list { KeyList }

pub type Survey {
  pub readonly count: Size = 0,
  pub readonly last_key: List<u8> = [],
  // The keys whose hashes are below `threshold`. Unlike a reservoir, which replaces one key with
  // another, this suits keys of any length.
  sample: KeyList,
  threshold: u64 = u64.max_value(),
}

// A batch is seldom filled to the brim.
const planned_fill = 15.0 / 16.0

pub fn Survey.new(memory: key_list.Memory) -> Survey { Survey { sample: KeyList.new(memory) } }

pub fn Survey.add(edit self, key: [u8], hasher: fn([u8]) -> u64) {
  claim @last_key >= key and @last_key >= old @last_key

  @count += 1
  if key > @last_key[..] { @last_key = copy key }

  hash = hasher(key)
  while hash < @threshold {
    if @sample.has_room_for(key) {
      @sample.push(key)
      return
    }

    threshold = @threshold / 2
    @sample.retain((_, held) => hasher(held) < threshold)
    @threshold = threshold
  }
}

// Call this after the last `add`, and before planning.
pub fn Survey.finish(edit self) { @sample.sort() }

// Returns the window that starts at `from` and should about fill `batch`.
pub fn Survey.window_from(self, from: [u8], batch: KeyList) -> Window {
  claim result.from == from

  start = @sample.count_through(from)
  var end = start, bytes = 0
  while end < @sample.count() and @batches_for(end - start, bytes, batch) < 1.0 {
    bytes += @sample.key(end).size
    end += 1
  }

  // Too wide is cheaper than too narrow, so go on by the sample's likely error.
  end += (end - start).isqrt()
  if end >= @sample.count() { return Window { from } }
  Window { from, until: copy @sample.key(end) }
}

// Estimates the place in the order by which the first pass found so many entries.
pub fn Survey.place_after(self, entries: Int) -> List<u8> {
  claim if entries <= 0 { result.size == 0 }
  claim if entries > @count { result > @last_key }

  if entries <= 0 { return [] }
  if entries > @count or @sample.count() == 0 { return key_after(@last_key) }
  copy @sample.key((entries * @sample.count()).ceil_div(@count) - 1)
}

// Estimates how many passes it will take to list the keys from `from` on.
pub fn Survey.passes_from(self, from: [u8], batch: KeyList) -> Int {
  start = @sample.count_through(from)
  var bytes = 0
  for index in start..@sample.count() { bytes += @sample.key(index).size }
  passes = @batches_for(@sample.count() - start, bytes, batch).ceil()
  max(passes.to_int() else panic("a pass lists at least one key"), 1)
}

// How many batches are filled by the entries that some of the sample's keys stand for.
fn Survey.batches_for(self, keys: Int, bytes: Int, batch: KeyList) -> F64 {
  if keys == 0 { return 0.0 }
  entries_per_key = F64(@count) / F64(@sample.count())
  tagged_bytes = bytes + keys * batch.tag_size
  share = max(F64(keys) / F64(batch.key_room), F64(tagged_bytes) / F64(batch.byte_room))
  share * entries_per_key / planned_fill
}
