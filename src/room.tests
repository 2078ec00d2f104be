test "a tag gives back its room" (room: Room) {
  var tag = List<u8>()
  room.add_tag(edit tag)
  expect Room.from_tag(tag) == room
}

test "sums are exact, however large" {
  most = Int.max_value()
  var total = Total {}
  for is_hard_linked in [false, false, true] {
    total.add(Room { length: most, blocks: most, is_hard_linked })
  }

  expect total == Total {
    entries: 3,
    length: i128(most) * 3,
    on_disk: i128(most) * 1536,
    hard_linked: i128(most) * 512,
  }
}
