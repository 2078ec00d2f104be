// Shares the memory allowance among the parts of the program. Each part allocates its share once,
// and the batch gets whatever the others leave.
import ./branches
import ./key_list
import ./ledger
import ./order
import ./room
import ./walker

const kib = 1024
const mib = 1024 * kib

pub const min_allowance = 2 * mib
pub const default_allowance = 16 * mib

pub type Allowance = Int where it >= min_allowance

// The code, the stack, the allocator's own pages, one read of a folder and one chunk of output.
// This is measured, and test/memory.py checks it.
const program_memory = 928 * kib

// Room for this many of the longest path covers the single keys that are kept, such as a window's
// ends, and the text of one line or note, in which escaping can make a path four times as long.
// This is measured too, and test/allowances.py checks it.
const loose_paths = 64

// Once the runtime's small allocations pass 1.5 MiB, it takes memory for them a whole huge page at
// a time. That has been seen with paths of 22 KiB, and there's room for a page from 15 KiB on. It's
// phased in so that a larger allowance never makes for a smaller batch.
fn huge_page_room(loose: Int) -> Int { ((loose - loose_paths * 13 * kib) * 16).clamp(0, 2 * mib) }

// What a choice on the command line takes, with the copies that are made to read it. The runtime
// doesn't give those back. This is measured, and test/allowances.py checks it.
pub fn choice_memory(value_size: Size) -> Int { 704 + 8 * value_size }

pub data Budget {
  walk: walker.Limits,
  summaries: Size,
  sample: key_list.Memory,
  range_starts: key_list.Memory,
  batch: key_list.Memory,
  choices: Size = 0,
}

pub fn Budget.of(allowance: Allowance) -> Budget {
  // The shares never add up to more than was allowed.
  claim result.total() <= allowance

  // Even the least allowance takes any path that the system's own calls do.
  claim result.walk.longest_path >= 4096

  // A batch always has room to get somewhere.
  claim result.batch >= 4 * (result.walk.longest_path + order.key_overhead + room.tag_size)

  usable = min(allowance, key_list.max_memory)
  others = Budget {
    walk: walker.Limits {
      longest_path: 3 * kib + usable / 2048,
      waiting: 64 * kib + usable / 64,
      open_paths: 16 * kib,
    },
    summaries: min(usable / 16, 64 * mib),  // Unlike the rest, even a small tree pays for these.
    sample: usable / 32,
    range_starts: 16 * kib + usable / 256,
    batch: 0,
  }

  Budget { ..others, batch: usable - others.total() }
}

// Makes room for the choices, out of the shares that only bear on speed. Returns none if that would
// leave a batch too little to get anywhere.
pub fn Budget.with_choices(self, memory: Size) -> Budget? {
  // It takes no more in all, and walks the same trees.
  claim if result is some(shared) {
    shared.total() == @total() and shared.choices == memory and shared.walk == @walk
  }

  claim if result is some(shared) {
    shared.batch >= 4 * (shared.walk.longest_path + order.key_overhead + room.tag_size)
  }

  before = @summaries + @sample + @batch
  after = before - (Budget { ..self, choices: memory }.total() - @total())
  if after <= 0 { return none }

  summaries = @summaries * after / before
  sample = @sample * after / before
  batch = after - summaries - sample
  if batch < 4 * (@walk.longest_path + order.key_overhead + room.tag_size) { return none }
  Budget { ..self, summaries, sample, batch, choices: memory }
}

fn Budget.total(self) -> Int {
  walk = @walk.memory() + branches.memory_for_levels(@walk.max_levels())
  ranges = @range_starts + ledger.range_memory
  loose = loose_paths * @walk.longest_path + @choices
  program_memory + loose + huge_page_room(loose) + walk + @summaries + @sample + ranges + @batch
}
