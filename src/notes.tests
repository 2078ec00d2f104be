import ./branches { Change }

test rough_time {
  1ms   => "1s"
  61s   => "1m 1s"
  7380s => "2h 3m"
}

expect wording(:pass_done(Estimate {
  pass: 2,
  listed: 1500,
  total: 6000,
  passes_left: 6,
  time_left: 90s,
})) == "pass 2: listed 1,500 of about 6,000 (25%), about 6 passes and 1m 30s to go"

test "a shifted range is given by its lines and its ends" {
  range = ShiftedRange { from: "t/a", until: none, lines_before: 1024, listed: 8, found: 9 }
  expect range.wording()
    == "lines 1,025 to 1,032 may have shifted (8 listed, 9 there now): from t/a up to the end"
  expect ShiftedRange { ..range, listed: 0 }.wording()
    == "nothing was listed, but the tree now has 9 entries"
}

test "one line is given by its number" {
  range = ShiftedRange { from: none, until: "t/b", lines_before: 0, listed: 1, found: 0 }
  expect wording(:shifted(range))
    == "line 1 may have shifted (1 listed, 0 there now): from the start up to t/b"
}

test "the other notes say what happened, and where" {
  change = Change { since_pass: 2, count_before: 1, count_now: 1000 }
  expect wording(:folder_changed(3, "t/a", change))
    == "pass 3: t/a has changed since pass 2 (had 1 entry, now 1,000)"
  expect wording(:more_folders_changed(3, 7)) == "pass 3: 7 more changed too"
  expect wording(:vanished(3, "t/a"))
    == "pass 3: can't find t/a any more, so what it held may be missing"
  expect wording(:more_vanished(3, 1200)) == "pass 3: 1,200 more can't be found either"
  expect wording(:catching_up(9))
    == "pass 9: entries arrive too fast, so those made or changed since pass 1 are now left out"
  expect wording(:gave_up(20, "t/a", "t/b"))
    == "pass 20: so that the listing can end, it gave up the entries from t/a to t/b"
  expect wording(:reading(1, 5120)) == "pass 1: 5,120 entries read so far"
  expect wording(:reading(1, 1)) == "pass 1: 1 entry read so far"
  expect wording(:left_out("t/a", :too_deep))
    == "can't list t/a: it's nested too deeply for this --memory"
}

test "a total has commas at any size, and only mentions hard links that take room" {
  total = Total { entries: 1204, length: 5_000_000, on_disk: 7_340_032 }
  usual = "total: 1,204 entries, 5,000,000 bytes long, 7,340,032 bytes on disk"
  expect total_wording(total) == usual
  expect total_wording(Total { ..total, hard_linked: 8192 })
    == "{usual} (8,192 of them hard-linked)"
  expect total_wording(Total { entries: 1, length: 1 })
    == "total: 1 entry, 1 byte long, 0 bytes on disk"
  expect bytes_wording(i128(Int.max_value()) * 2000 + 7) == "18,446,744,073,709,551,614,007 bytes"
}
