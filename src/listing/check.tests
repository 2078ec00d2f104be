// Whole listings of trees that change, and what's reported of them.
import file_details
import io
import random
import system { FakeDisk, FakeStdout }
import unix
import ../branches { Change }
import ../choices { Kind }
import ../order { Order }
import ../helpers/fakes { FakeNotes, FlawedDisk, Meddler, Nobody }
import ../helpers/meddlers { Move, RandomMeddler, Script }
import ../helpers/model { Wish, in_order, rows_on_disk, slashes }
import ../helpers/runs { expect_shifts_cover, list, printed_lines, printed_rows, tiny }
import ../helpers/trees { make_daily_folders, make_tree, random_folder }

with Fs, Disk, FileInfo, FileControl = FakeDisk.new()
with Stdout = FakeStdout.new(), Notes = FakeNotes {}, Meddler = Nobody {}

// Changing trees

type ChangeCount = Int where 1 <= it <= 20

test "a changing tree never goes backward, loses no steady entry, and is reported" (
  order: Order,
  seed: u32,
  changes: ChangeCount,
) {
  expect_rules_hold(order, seed, changes, may_replace_top: false)
}

test "the listing is checked against whatever its paths lead to by then" (
  order: Order,
  seed: u32,
  changes: ChangeCount,
) {
  expect_rules_hold(order, seed, changes, may_replace_top: true)
}

test "those rules hold for the chosen entries, and no other change is reported" (
  order: Order,
  seed: u32,
  changes: ChangeCount,
  wish: Wish,
) {
  expect_rules_hold(order, seed, changes, may_replace_top: false, wish: wish)
}

fn expect_rules_hold(
  order: Order,
  seed: u32,
  changes: ChangeCount,
  may_replace_top: Bool,
  wish: Wish = Wish {},
) {
  var rng = random.new(seed)
  make_tree(edit rng, 30)
  steady = rows_on_disk(order, wish)
  with Meddler = RandomMeddler {
    order,
    wish,
    rng,
    changes_left: changes,
    steady,
    may_replace_top,
  } {
    outcome = list(order, tiny, wish)
    expect outcome != :incomplete

    rows = printed_rows(order)
    expect rows == in_order(order, rows) and Set.of(rows).size == rows.size
    expect Meddler.steady.all(row => rows.has(row))

    // A change that's made behind the check's back can't be noticed.
    if Meddler.has_changed_during_check { return }
    expect_shifts_cover(rows, in_order(order, rows_on_disk(order, wish)), outcome)
  }
}

test "with slashes, a changing tree never goes backward, loses no steady entry, and is reported" (
  order: Order,
  seed: u32,
  changes: ChangeCount,
  may_replace_top: Bool,
) {
  expect_rules_hold(order, seed, changes, may_replace_top, slashes)
}

// Changes between passes

test "a pass names the folders that have changed since they were last read" {
  for number in 0..30 {
    Fs.write_file("t/{["a", "b", "c"][number % 3]}/{number}", "x".repeat(number))
  }

  with Meddler = Script(:after_first_pass, [:write("t/a/new", ""), :write("t/b/1", "grown")]) {
    _ = list(Order { by: :size })
  }

  expect Notes.told.count(note => note is :folder_changed(_, _, _)) == 2
  for (path, count_now) in [("t/a", 11), ("t/b", 10)] {
    change = Change { since_pass: 1, count_before: 10, count_now }
    expect Notes.told.has(:folder_changed(2, path, change))
  }
}

test "a file that grows after it's listed comes up again, and its first line is reported" {
  for size in 0..30 { Fs.write_file("t/{size}", "x".repeat(size)) }
  with Meddler = Script(:after_first_pass, [:write("t/1", "x".repeat(25))]) {
    expect list(Order { by: :size }, Budget { ..tiny, range_starts: 10_000 }) == :shifted
  }

  expect printed_lines().filter(line => line.ends_with("t/1")) == ["1\tt/1", "25\tt/1"]
  range = ShiftedRange { from: "t/1 (1)", until: "t/2 (2)", lines_before: 1, listed: 1, found: 0 }
  expect Notes.told.filter(note => note is :shifted(_)) == [:shifted(range)]
}

test "starting or ceasing to be chosen is a change, and other changes among the unchosen aren't" {
  for number in 0..30 { Fs.write_file("t/{number}", "chosen") }
  Fs.write_file("t/-small", "")
  (path, contents, outcome) = each(
    ("t/-small", "x", Outcome.exact),
    ("t/-new", "x", Outcome.exact),
    ("t/-small", "grown", Outcome.shifted),
    ("t/0", "", Outcome.shifted),
  )

  with Meddler = Script(:after_first_pass, [:write(path, contents)]) {
    expect list(Order { by: :name }, tiny, Wish { size: :above }) == outcome
  }

  expect printed_lines().size == 30
  expect Notes.told.any(note => note is :folder_changed(_, _, _)) == (outcome == :shifted)
}

test "a new entry in a finished branch is reported, though no pass lists it" {
  make_daily_folders(_ => 0)
  with Meddler = Script(:after_first_pass, [:write("t/0/!", "")]) {
    expect list(Order { by: :name }) == :shifted
  }

  expect printed_lines().size == 420
  expect Notes.told.any(note => note is :shifted(range) and range.found == range.listed + 1)
}

test "if the listed folder itself is replaced, every line is reported" {
  for number in 0..30 { Fs.write_file("t/{number}", "") }
  with Meddler = Script(:after_first_pass, [:move_top_to("t.old"), :write("t/!", "")]) {
    expect list(Order { by: :name }) == :shifted
  }

  listed = printed_lines().size
  range = ShiftedRange { from: none, until: none, lines_before: 0, listed, found: 1 }
  expect Notes.told.filter(note => note is :shifted(_)) == [:shifted(range)]
}

test "a pass names only so many changed folders, and counts the rest" {
  // A batch holds 25 keys, so every folder still has something for the second pass.
  for number in 0..13 {
    for size in 0..3 { Fs.write_file("t/{number}/{size}", "x".repeat(size)) }
  }

  with Meddler =
      Script(:after_first_pass, List.filled_by(13, number => :write("t/{number}/new", ""))) {
    _ = list(Order { by: :size }, Budget { ..tiny, summaries: 10_000, batch: 1000 })
  }

  expect Notes.told.count(note => note is :folder_changed(2, _, _)) == 10
  expect Notes.told.has(:more_folders_changed(2, 3))
}

test "a shifted range's ends have their slashes, and a changed folder's name doesn't" {
  for number in 10..40 { io.make_folders("t/a/{number}") }
  with Meddler = Script(:after_first_pass, [:write("t/a/10/new", ""), :write("t/a/20-new", "")]) {
    expect list(Order { by: :name }, Budget { ..tiny, range_starts: 10_000 }, slashes) == :shifted
  }

  range = ShiftedRange { from: "t/a/10/", until: "t/a/11/", lines_before: 1, listed: 1, found: 2 }
  expect Notes.told.filter(note => note is :shifted(_)) == [:shifted(range)]
  expect Notes.told.any(note => note is :folder_changed(_, path, _) and path == "t/a")
}

test "a folder that turns into a file is a change, if its line said that it was a folder" {
  io.make_folders("t/0")
  for number in 1..30 { Fs.write_file("t/{number}", "") }
  (wish, outcome) = each((Wish {}, Outcome.exact), (slashes, Outcome.shifted))
  with Meddler = Script(:after_first_pass, [:remove("t", "0"), :write("t/0", "")]) {
    expect list(Order { by: :name }, tiny, wish) == outcome
  }
}

// Folders that move while they're being found

test "a folder that's renamed in every pass doesn't go missing with exit code 0" {
  for path in ["t/shop/a.jpg", "t/queue-0000/1.json"] { Fs.write_file(path, "") }
  with Meddler = Script(:after_queue_is_named, [:move_queue("t", :renamed)]) {
    expect list(Order { by: each(:size, :name) }, tiny, Wish { kind: :file }) == :shifted
  }

  expect Notes.told == [:vanished(2, "t/queue-0001")]
}

// Makes the next read of the top give the names of folders that aren't there.
fn read_missing_folders(names: [Text]) {
  FileInfo.read_names.answer_next(:ok(names.map(name => unix.Entry {
    name: copy name.bytes,
    kind: :folder,
  })))

  FileInfo.read_names.answer_next(:ok([]))
}

test "the last pass names ten folders that it can't find, and counts the rest" {
  io.make_folders("t")
  count = each(10, 11, 13)
  for _ in 0..2 {
    read_missing_folders(List.filled_by(count, number => "gone-{number}"))
  }

  expect list(Order { by: each(:name, :size) }, tiny, Wish { wants_names: true }) == :shifted
  expect Notes.told[..10].all(note => note is :vanished(2, path) and path.starts_with("t/gone-"))
  expect Notes.told[10..] == if count == 10 { [] } else { [:more_vanished(2, count - 10)] }
}

test "it's no matter if the folder is excluded, or if only an earlier pass can't find it" {
  io.make_folders("t")
  read_missing_folders(["gone", "b"])
  read_missing_folders(["b"])
  expect list(Order { by: each(:name, :size) }, tiny, Wish { kind: :file, excludes: true })
    == :exact
  expect Notes.told == []
}

test "something that can't be read takes precedence over a folder that can't be found" {
  for path in ["t/locked/secret", "t/queue-0000/1.json"] { Fs.write_file(path, "") }
  file_details.chmod("t/locked", 0)
  with Meddler = Script(:after_queue_is_named, [:move_queue("t", :renamed)]) {
    expect list(Order { by: :name }, tiny, Wish { kind: :file }) == :incomplete
  }

  expect Notes.told.has(:vanished(2, "t/queue-0001"))
}

type EarlyRead = Int where 0 <= it <= 15

test "whenever a folder moves, exit code 0 means that its files were listed" (
  order: Order,
  seed: u32,
  move: Move,
  reads_first: EarlyRead,
  hides_kinds: Bool,
) {
  // Without its kind, a name that leads to a file looks just as if it always had.
  if hides_kinds and move is :replaced_by_file | :replaced_by_link { return }

  var rng = random.new(seed)
  make_tree(edit rng, rng.below(4))
  parent = random_folder(edit rng)
  for path in ["a1", "sub/a2"] { Fs.write_file("{parent}/queue-0000/{path}", "") }

  // Neither the queue's own line is chosen, nor what takes its place.
  wish = Wish { kind: each(Kind.file, none), wants_names: true }
  count = rows_on_disk(order, wish).size
  outcome = with Meddler = Script(:before_read(reads_first), [:move_queue(parent, move)]) {
    with FileInfo = FlawedDisk { hides_kinds } { list(order, tiny, wish) }
  }

  expect outcome == :shifted or (outcome == :exact and printed_lines().size == count)
}
