import sim
import ./order { Order }
import ./survey { Survey }

expect Budget.of(default_allowance).batch > default_allowance * 2 / 3
expect Budget.of(min_allowance).batch > min_allowance / 8
expect Budget.of(Int.max_value()).total() == 1 << 32

// The budget relies on constants for the sizes of records, which a new field would make too small.
test "each part allocates no more than its share" {
  shares = Budget.of(each(min_allowance, default_allowance))
  levels = shares.walk.max_levels()

  expect sim.bytes_allocated(() => _ = key_list.KeyList.new(shares.batch)) <= shares.batch
  expect sim.bytes_allocated(() => _ = Survey.new(shares.sample)) <= shares.sample
  expect sim.bytes_allocated(() => _ = ledger.Ledger.new(shares.range_starts))
    <= shares.range_starts + ledger.range_memory
  expect sim.bytes_allocated(
    () => _ = branches.Branches.new(Order { by: :age }, shares.summaries, levels)
  ) <= shares.summaries + branches.memory_for_levels(levels)

  // Leave out the top's path, by comparing with a walker that has no room.
  no_room = walker.Limits { longest_path: 0, waiting: 0, open_paths: 0 }
  expect walker_bytes(shares.walk) - walker_bytes(no_room)
    <= walker.Limits { ..shares.walk, open_paths: 0 }.memory()
}

fn walker_bytes(limits: walker.Limits) -> Int {
  sim.bytes_allocated(() => _ = walker.Walker.new(".", :name, limits))
}

test "a larger allowance never makes for a smaller batch" {
  for megabytes in 2..200 {
    expect Budget.of((megabytes + 1) * mib).batch > Budget.of(megabytes * mib).batch
  }
}

test "without choices, no share changes" (allowance: Allowance) {
  expect Budget.of(allowance).with_choices(0) == Budget.of(allowance)
}

test "every part can still be made, up to the most choices that fit" {
  (allowance, at_least) =
    each((min_allowance, 500), (default_allowance, 10_000), (1 << 32, 1 << 20))
  var fits = at_least * choice_memory(12), too_much = allowance
  while too_much - fits > 1 {
    middle = (fits + too_much) / 2
    if Budget.of(allowance).with_choices(middle) is none {
      too_much = middle
    } else {
      fits = middle
    }
  }

  shares = Budget.of(allowance).with_choices(fits) else panic("that many choices have to fit")
  _ = branches.Branches.new(Order { by: :age }, shares.summaries, 0)
  var batch = key_list.KeyList.new(shares.batch, room.tag_size)
  key = List.filled(shares.walk.longest_path + order.key_overhead, u8(1))
  batch.push(key, List.filled(room.tag_size, u8(0)))
  expect batch.has_room_for(key)
}
