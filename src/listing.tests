// These tests list random trees with a tiny budget, so that it takes many passes, and compare the
// output with a plain sort of what the library's own walk finds.
import clock
import file_details
import io
import random
import sim
import system { FakeDisk, FakeStdout, FileTime }
import unix
import ./branches { Change }
import ./choices { Kind }
import ./notes { Note, Notes, ShiftedRange }
import ./order { Order }
import ./walker
import ./helpers/fakes { FakeNotes, FlawedDisk, Meddler, Nobody, Skew }
import ./helpers/meddlers {
  Arrivals, Edit, Move, Naming, RandomMeddler, Script, arrivals_per_round,
}
import ./helpers/model { Row, Wish, in_order, rows_on_disk, slashes, total_on_disk }
import ./helpers/runs {
  expect_shifts_cover, list, printed_lines, printed_rows, report_on, row_of, tiny,
}
import ./helpers/trees {
  FileCount, change_at_random, make_daily_folders, make_tree, move_top_aside, random_folder,
  replace_top_at_random,
}

with Fs, Disk, FileInfo, FileControl = FakeDisk.new()
with Stdout = FakeStdout.new(), Notes = FakeNotes {}, Meddler = Nobody {}

// Still trees

test "a still tree is listed as a full sort would" (order: Order, seed: u32, files: FileCount) {
  var rng = random.new(seed)
  make_tree(edit rng, files)
  changes = Fs.changes_tried

  expect list(order) == :exact
  expect printed_rows(order) == in_order(order, rows_on_disk(order))
  expect Notes.told.all(note => note is :pass_done(_) | :checking(_, _) | :nothing_shifted)
  expect Fs.changes_tried == changes and Disk.open_count() == 0
}

test "with choices, it's the full listing less the unchosen lines" (
  order: Order,
  seed: u32,
  wish: Wish,
) {
  var rng = random.new(seed)
  make_tree(edit rng, 60)

  expect list(order, tiny, wish) == :exact
  rows = rows_on_disk(order, wish)
  expect printed_rows(order) == in_order(order, rows)
  expect Notes.told.all(note => if note is :pass_done(estimate) {
    estimate.total == rows.size
  } else {
    note is :checking(_, _) | :nothing_shifted
  })
}

// Changing trees

type ChangeCount = Int where 1 <= it <= 20

test "a changing tree never goes backward, loses no steady entry, and is reported" (
  order: Order,
  seed: u32,
  changes: ChangeCount,
) {
  expect_rules_hold(order, seed, changes, may_replace_top: false)
}

test "the listing is checked against whatever its paths lead to by then" (
  order: Order,
  seed: u32,
  changes: ChangeCount,
) {
  expect_rules_hold(order, seed, changes, may_replace_top: true)
}

test "those rules hold for the chosen entries, and no other change is reported" (
  order: Order,
  seed: u32,
  changes: ChangeCount,
  wish: Wish,
) {
  expect_rules_hold(order, seed, changes, may_replace_top: false, wish: wish)
}

fn expect_rules_hold(
  order: Order,
  seed: u32,
  changes: ChangeCount,
  may_replace_top: Bool,
  wish: Wish = Wish {},
) {
  var rng = random.new(seed)
  make_tree(edit rng, 30)
  steady = rows_on_disk(order, wish)
  with Meddler = RandomMeddler {
    order,
    wish,
    rng,
    changes_left: changes,
    steady,
    may_replace_top,
  } {
    outcome = list(order, tiny, wish)
    expect outcome != :incomplete

    rows = printed_rows(order)
    expect rows == in_order(order, rows) and Set.of(rows).size == rows.size
    expect Meddler.steady.all(row => rows.has(row))

    // A change that's made behind the check's back can't be noticed.
    if Meddler.has_changed_during_check { return }
    expect_shifts_cover(rows, in_order(order, rows_on_disk(order, wish)), outcome)
  }
}

// Skipping

test "a pass reads only the few branches that have something for it" {
  order = Order { by: each(:name, :age, :size), is_reversed: each(false, true) }
  do_ranks_tie = each(false, true)
  make_daily_folders(day => if do_ranks_tie { 1 } else { day * 7 % 20 })

  expect list(order, Budget { ..tiny, summaries: 10_000, sample: 20_000 }) == :exact
  passes = Notes.told.count(note => note is :pass_done(_)) + 1
  folders_read = FileInfo.read_names.calls.count(call => call.args.start)
  expect passes >= 40 and folders_read <= 4 * passes  // It would be 21 for each, without skipping.
  expect printed_rows(order) == in_order(order, rows_on_disk(order))
}

test "unchosen entries cost no passes" {
  make_daily_folders(_ => 0)
  for day in 0..10 { Fs.write_file("t/{day}/5", "large") }

  order = Order { by: each(:name, :age, :size), is_reversed: each(false, true) }
  expect list(order, tiny, Wish { kind: :file, size: :above }) == :exact
  expect printed_lines().size == 10 and Notes.told == []
  expect FileInfo.read_names.calls.count(call => call.args.start) == 2 * 21
}

test "a large branch with nothing chosen is remembered, and isn't read in every pass" {
  for number in 0..100 { Fs.write_file("t/junk/{number}", "") }
  for number in 0..60 {
    Fs.write_file("t/{number % 30}/{number}", "x".repeat(2 + number))
  }

  expect list(Order { by: :size }, tiny, Wish { kind: :file, size: :above }) == :exact
  passes = Notes.told.count(note => note is :pass_done(_)) + 2
  expect passes > 6 and FileInfo.stat.calls.size <= 60 * passes + 2 * 100
}

// Changes between passes

test "a pass names the folders that have changed since they were last read" {
  for number in 0..30 {
    Fs.write_file("t/{["a", "b", "c"][number % 3]}/{number}", "x".repeat(number))
  }

  with Meddler = Script(:after_first_pass, [:write("t/a/new", ""), :write("t/b/1", "grown")]) {
    _ = list(Order { by: :size })
  }

  expect Notes.told.count(note => note is :folder_changed(_, _, _)) == 2
  for (path, count_now) in [("t/a", 11), ("t/b", 10)] {
    change = Change { since_pass: 1, count_before: 10, count_now }
    expect Notes.told.has(:folder_changed(2, path, change))
  }
}

test "a file that grows after it's listed comes up again, and its first line is reported" {
  for size in 0..30 { Fs.write_file("t/{size}", "x".repeat(size)) }
  with Meddler = Script(:after_first_pass, [:write("t/1", "x".repeat(25))]) {
    expect list(Order { by: :size }, Budget { ..tiny, range_starts: 10_000 }) == :shifted
  }

  expect printed_lines().filter(line => line.ends_with("t/1")) == ["1\tt/1", "25\tt/1"]
  range = ShiftedRange { from: "t/1 (1)", until: "t/2 (2)", lines_before: 1, listed: 1, found: 0 }
  expect Notes.told.filter(note => note is :shifted(_)) == [:shifted(range)]
}

test "starting or ceasing to be chosen is a change, and other changes among the unchosen aren't" {
  for number in 0..30 { Fs.write_file("t/{number}", "chosen") }
  Fs.write_file("t/-small", "")
  (path, contents, outcome) = each(
    ("t/-small", "x", Outcome.exact),
    ("t/-new", "x", Outcome.exact),
    ("t/-small", "grown", Outcome.shifted),
    ("t/0", "", Outcome.shifted),
  )

  with Meddler = Script(:after_first_pass, [:write(path, contents)]) {
    expect list(Order { by: :name }, tiny, Wish { size: :above }) == outcome
  }

  expect printed_lines().size == 30
  expect Notes.told.any(note => note is :folder_changed(_, _, _)) == (outcome == :shifted)
}

test "a new entry in a finished branch is reported, though no pass lists it" {
  make_daily_folders(_ => 0)
  with Meddler = Script(:after_first_pass, [:write("t/0/!", "")]) {
    expect list(Order { by: :name }) == :shifted
  }

  expect printed_lines().size == 420
  expect Notes.told.any(note => note is :shifted(range) and range.found == range.listed + 1)
}

test "if the listed folder itself is replaced, every line is reported" {
  for number in 0..30 { Fs.write_file("t/{number}", "") }
  with Meddler = Script(:after_first_pass, [:move_top_to("t.old"), :write("t/!", "")]) {
    expect list(Order { by: :name }) == :shifted
  }

  listed = printed_lines().size
  range = ShiftedRange { from: none, until: none, lines_before: 0, listed, found: 1 }
  expect Notes.told.filter(note => note is :shifted(_)) == [:shifted(range)]
}

test "a pass names only so many changed folders, and counts the rest" {
  // A batch holds 25 keys, so every folder still has something for the second pass.
  for number in 0..13 {
    for size in 0..3 { Fs.write_file("t/{number}/{size}", "x".repeat(size)) }
  }

  with Meddler =
      Script(:after_first_pass, List.filled_by(13, number => :write("t/{number}/new", ""))) {
    _ = list(Order { by: :size }, Budget { ..tiny, summaries: 10_000, batch: 1000 })
  }

  expect Notes.told.count(note => note is :folder_changed(2, _, _)) == 10
  expect Notes.told.has(:more_folders_changed(2, 3))
}

// Folders that move while they're being found

test "a folder that's renamed in every pass doesn't go missing with exit code 0" {
  for path in ["t/shop/a.jpg", "t/queue-0000/1.json"] { Fs.write_file(path, "") }
  with Meddler = Script(:after_queue_is_named, [:move_queue("t", :renamed)]) {
    expect list(Order { by: each(:size, :name) }, tiny, Wish { kind: :file }) == :shifted
  }

  expect Notes.told == [:vanished(2, "t/queue-0001")]
}

// Makes the next read of the top give the names of folders that aren't there.
fn read_missing_folders(names: [Text]) {
  FileInfo.read_names.answer_next(:ok(names.map(name => unix.Entry {
    name: copy name.bytes,
    kind: :folder,
  })))

  FileInfo.read_names.answer_next(:ok([]))
}

test "the last pass names ten folders that it can't find, and counts the rest" {
  io.make_folders("t")
  count = each(10, 11, 13)
  for _ in 0..2 {
    read_missing_folders(List.filled_by(count, number => "gone-{number}"))
  }

  expect list(Order { by: each(:name, :size) }, tiny, Wish { wants_names: true }) == :shifted
  expect Notes.told[..10].all(note => note is :vanished(2, path) and path.starts_with("t/gone-"))
  expect Notes.told[10..] == if count == 10 { [] } else { [:more_vanished(2, count - 10)] }
}

test "it's no matter if the folder is excluded, or if only an earlier pass can't find it" {
  io.make_folders("t")
  read_missing_folders(["gone", "b"])
  read_missing_folders(["b"])
  expect list(Order { by: each(:name, :size) }, tiny, Wish { kind: :file, excludes: true })
    == :exact
  expect Notes.told == []
}

test "something that can't be read takes precedence over a folder that can't be found" {
  for path in ["t/locked/secret", "t/queue-0000/1.json"] { Fs.write_file(path, "") }
  file_details.chmod("t/locked", 0)
  with Meddler = Script(:after_queue_is_named, [:move_queue("t", :renamed)]) {
    expect list(Order { by: :name }, tiny, Wish { kind: :file }) == :incomplete
  }

  expect Notes.told.has(:vanished(2, "t/queue-0001"))
}

type EarlyRead = Int where 0 <= it <= 15

test "whenever a folder moves, exit code 0 means that its files were listed" (
  order: Order,
  seed: u32,
  move: Move,
  reads_first: EarlyRead,
  hides_kinds: Bool,
) {
  // Without its kind, a name that leads to a file looks just as if it always had.
  if hides_kinds and move is :replaced_by_file | :replaced_by_link { return }

  var rng = random.new(seed)
  make_tree(edit rng, rng.below(4))
  parent = random_folder(edit rng)
  for path in ["a1", "sub/a2"] { Fs.write_file("{parent}/queue-0000/{path}", "") }

  // Neither the queue's own line is chosen, nor what takes its place.
  wish = Wish { kind: each(Kind.file, none), wants_names: true }
  count = rows_on_disk(order, wish).size
  outcome = with Meddler = Script(:before_read(reads_first), [:move_queue(parent, move)]) {
    with FileInfo = FlawedDisk { hides_kinds } { list(order, tiny, wish) }
  }

  expect outcome == :shifted or (outcome == :exact and printed_lines().size == count)
}

// Problems

test "a folder that can't be read is named once, in however many passes" {
  for number in 0..50 { Fs.files["t/open/{number}"] = [] }
  Fs.files["t/locked/secret"] = []
  file_details.chmod("t/locked", 0)

  expect list(Order { by: each(:name, :size) }) == :incomplete
  expect printed_lines().size == 52
  expect Notes.told.filter(note => note is :left_out(_, _))
    == [:left_out("t/locked", :unreadable(:denied))]
}

test "a branch that failed once is read again, and not taken for finished" {
  for number in 0..50 { Fs.write_file("t/{number}", "") }
  Fs.write_file("t/flaky/largest", "x".repeat(5000))
  Fs.denied = ["t/flaky/largest"]
  with Meddler = Script(:after_a_problem, [:lift_denials]) {
    expect list(Order { by: :size }) == :incomplete
  }

  expect printed_lines().last() == "5000\tt/flaky/largest"
}

test "only so many problems are named" {
  for number in 0..120 { Fs.files["t/{number.zero_pad(101)}"] = [] }

  expect list(Order { by: :name }) == :incomplete
  expect Notes.told.count(note => note is :left_out(_, :too_deep)) == 100
  expect Notes.told.count(note => note is :more_left_out) == 1
}

type ReadCount = Int where 0 <= it <= 200

test "a read that fails in any pass is named, and costs only what's at or below its path" (
  order: Order,
  seed: u32,
  reads_first: ReadCount,
) {
  var rng = random.new(seed)
  make_tree(edit rng, 30)
  on_disk = in_order(order, rows_on_disk(order))
  with FileInfo = FlawedDisk { failing_read: reads_first } {
    outcome = list(order)
    rows = printed_rows(order)
    if FileInfo.reads <= reads_first {
      expect outcome == :exact and rows == on_disk
      return
    }

    named = Notes.told.filter_map(note => if note is :left_out(path, _) { copy path } else { none })
    expect outcome == :incomplete and named.size == 1
    expect rows == on_disk.filter(row => rows.has(row))
    expect on_disk.all(row => rows.has(row) or "{row.1}/".starts_with("{named[0]}/"))
  }
}

// A folder that fills faster than it can be listed

test "the listing ends, however fast new entries arrive" {
  io.make_folders("t")
  two_batches = Arrivals { folder: "t", per_round: 20 }
  with Meddler = Script(:before_each_folder, [:add(two_batches)]) { _ = list(Order { by: :name }) }
  expect 20 <= printed_lines().size <= 30
}

test "a folder that fills faster than it's listed doesn't hold up what comes after it" {
  for number in 0..20 { Fs.write_file("t/orders/-{number}", "") }
  Fs.write_file("t/users/ann", "")
  with Meddler = Script(:after_each_pass, [:add(Arrivals { folder: "t/orders" })]) {
    expect list(Order { by: :name }) == :shifted
  }

  expect printed_lines().size < 100 and printed_lines().last() == "t/users/ann"
  expect Notes.told.count(note => note is :catching_up(_)) == 1
}

test "a file that was stamped by a fast clock isn't taken for a new one" {
  for number in 0..20 { Fs.write_file("t/orders/-{number}", "") }
  Fs.write_file("t/users/ann", "")
  with Clock = clock.FakeClock { ms: Clock.now().ms() - 3_600_000 } {
    with Meddler = Script(:after_each_pass, [:add(Arrivals { folder: "t/orders" })]) {
      _ = list(Order { by: :name })
    }
  }

  expect Notes.told.any(note => note is :catching_up(_))
  expect printed_lines().last() == "t/users/ann"
}

test "catching up also leaves out what was made behind the first pass, and nothing older" {
  for number in 0..30 { Fs.write_file("t/{number}", "") }
  order = Order { by: :name }
  before = rows_on_disk(order)
  flood = List.filled_by(300, number => Edit.write("t/{number % 30}-{number}", ""))
  with Meddler = Script(:after_first_folder, [Edit.wait] + flood + [Edit.wait]) {
    expect list(order) == :shifted
  }

  rows = printed_rows(order)
  expect rows.size <= 3 * 30 + 10 and before.all(row => rows.has(row))
}

test "wherever entries arrive, the listing's length is bounded by the tree that it began with" (
  order: Order,
  seed: u32,
  naming: Naming,
  is_queue: Bool,
) {
  var rng = random.new(seed)
  make_tree(edit rng, 10)
  folder = random_folder(edit rng)
  io.make_folders(system.any_path(folder))
  before = rows_on_disk(order)
  outcome = with Meddler = Script(:after_each_pass, [:add(Arrivals { folder, naming, is_queue })]) {
    list(order)
  }

  rows = printed_rows(order)
  expect rows.size <= 3 * before.size + arrivals_per_round
  expect rows == in_order(order, rows)
  expect before.all(row => rows.has(row) or row.1 == folder)
  expect not Notes.told.any(note => note is :gave_up(_, _, _))
  expect_shifts_cover(rows, in_order(order, rows_on_disk(order)), outcome)
}

// Entries that can't be told from the old ones

test "the listing ends while a large folder keeps being renamed" {
  for number in 0..30 { Fs.write_file("t/queue-0000/{number}", "") }
  Fs.write_file("t/users/ann", "")
  with Meddler = Script(:after_each_pass, [:move_queue("t", :renamed)]) {
    expect list(Order { by: each(:name, :size) }) == :shifted
  }

  expect printed_lines().size < 200 and printed_lines().any(line => line.ends_with("t/users/ann"))
}

test "the listing ends while files pour in whose times are wrong, or can't be read" {
  for number in 0..30 { Fs.write_file("t/orders/-{number}", "") }
  Fs.write_file("t/users/ann", "")
  with Meddler = Script(:after_each_pass, [:add(Arrivals { folder: "t/orders" })]) {
    with FileInfo = FlawedDisk { skew: each(:unreadable, :ahead, :behind) } {
      expect list(Order { by: :name }) == :shifted
    }
  }

  expect printed_lines().size < 200 and printed_lines().last() == "t/users/ann"
}

test "whatever the times say, the listing's length is bounded by the tree that it began with" (
  order: Order,
  seed: u32,
  naming: Naming,
  is_queue: Bool,
  skew: Skew,
) {
  if skew == :unreadable and order.by != :name { return }  // Nothing would be listed.

  var rng = random.new(seed)
  make_tree(edit rng, 10)
  for number in 0..rng.below(20) { Fs.write_file("t/queue-0000/{number}", "x") }
  folder = random_folder(edit rng)
  for path in [folder, "t/queue-0000"] { io.make_folders(system.any_path(path)) }
  before = rows_on_disk(order)

  flood: Edit = each(:move_queue("t", :renamed), :add(Arrivals { folder, naming, is_queue }))
  outcome = with Meddler = Script(:after_each_pass, [flood]), FileInfo = FlawedDisk { skew } {
    list(order)
  }

  rows = printed_rows(order)
  expect rows.size <= 5 * before.size + 3 * 10
  expect rows == in_order(order, rows)
  after = in_order(order, rows_on_disk(order))
  expect_shifts_cover(rows, after, outcome)

  // An entry that's as it was is only missing if it's in a range that was said to be given up.
  for row in before {
    if rows.has(row) or not after.has(row) or row.1 == folder { continue }
    expect Notes.told.any(
      note => note is :gave_up(_, first, last)
        and is_between(order, row, row_of(order, first), row_of(order, last))
    )
  }
}

fn is_between(order: Order, row: Row, first: Row, last: Row) -> Bool {
  in_order(order, [first, row, last]) == [first, row, last]
}

test "giving up spares what comes before and after each flood" {
  for number in 0..30 {
    for folder in ["a", "b-orders", "c", "d-orders", "e"] {
      Fs.write_file("t/{folder}/-{number}", "")
    }
  }

  // With all of the keys in the sample, the listing knows just how far it has come.
  order = Order { by: :name }
  before = rows_on_disk(order)
  floods = ["t/b-orders", "t/d-orders"].map(folder => Edit.add(Arrivals { folder }))
  with Meddler = Script(:after_each_pass, floods), FileInfo = FlawedDisk { skew: :ahead } {
    expect list(order, Budget { ..tiny, sample: 10_000 }) == :shifted
  }

  rows = printed_rows(order)
  expect Notes.told.any(note => note is :gave_up(_, first, _) and first.starts_with("t/b-orders/"))
  expect Notes.told.any(note => note is :gave_up(_, first, _) and first.starts_with("t/d-orders/"))
  expect before.all(row => rows.has(row) or row.1.contains("-orders"))
}

// The total

test "the total is exactly that of the lines, and changes none of them" (
  order: Order,
  seed: u32,
  wish: Wish,
) {
  var rng = random.new(seed)
  make_tree(edit rng, 40)
  Fs.write_file("t/x", "x".repeat(rng.below(10_000)))
  for name in ["y", "z"][..rng.below(3)] { file_details.make_hard_link("t/x", "t/{name}") }

  asked = each(Wish {}, wish)
  rows = in_order(order, rows_on_disk(order, asked))
  expect report_on(order, tiny, asked, wants_total: true)
    == Report { outcome: :exact, total: total_on_disk(rows) }
  expect printed_rows(order) == rows
}

test "the total is of the entries as they were read, though they're gone when they're printed" {
  for number in 0..5 { Fs.write_file("t/{number}", "x".repeat(number * 3000)) }
  order = Order { by: each(:name, :age, :size), is_reversed: each(false, true) }
  total = total_on_disk(rows_on_disk(order))

  // The listed folder is taken away before any line is printed.
  with Meddler = Script(:after_first_folder, [:move_top_to("gone")]) {
    expect report_on(order, wants_total: true) == Report { outcome: :shifted, total }
  }

  expect printed_lines().size == 5
}

test "an entry that's read twice in one pass, at two sizes, is listed and counted once" {
  Fs.write_file("t/a", "12345")
  entry = unix.Entry { name: copy "a".bytes, kind: :file }
  metadata = file_details.metadata("t/a", false) else panic("it was just written")
  FileInfo.read_names.answer_next(:ok([entry, entry]))
  FileInfo.read_names.answer_next(:ok([]))
  FileInfo.stat.answer_next(:ok(unix.Metadata { ..metadata, size: 7 }))

  report = report_on(Order { by: :name }, wants_total: true)
  expect report.outcome == :exact and printed_lines() == ["t/a"]
  expect report.total is some(total) and total.entries == 1 and total.length is 5 | 7
}

// Slashes

test "with slashes, a still tree is listed as a full sort of those lines would" (
  order: Order,
  seed: u32,
  files: FileCount,
) {
  var rng = random.new(seed)
  make_tree(edit rng, files)
  file_details.make_symlink(".", "t/link")

  expect list(order, tiny, slashes) == :exact
  expect printed_rows(order) == in_order(order, rows_on_disk(order, slashes))
  expect Notes.told.all(note => note is :pass_done(_) | :checking(_, _) | :nothing_shifted)
}

// Some of the random trees' paths are over each of these.
type PathLimit = Int where 0 <= it <= 12

fn problems_in(notes: [Note]) -> List<Note> { notes.filter(note => note is :left_out(_, _)) }

test "slashes change no entry, problem, total or outcome" (
  order: Order,
  seed: u32,
  wish: Wish,
  longest_path: PathLimit,
) {
  var rng = random.new(seed)
  make_tree(edit rng, 30)
  locked = "{random_folder(edit rng)}/locked"
  Fs.write_file("{locked}/secret", "")
  if rng.below(2) == 0 { file_details.chmod(system.any_path(locked), 0) }

  budget = Budget { ..tiny, walk: walker.Limits { ..tiny.walk, longest_path } }
  plain = Wish { ..each(Wish {}, wish), has_slashes: false }
  report = report_on(order, budget, plain, wants_total: true)
  (lines, told) = (printed_lines(), Notes.told)

  expect report_on(order, budget, Wish { ..plain, has_slashes: true }, wants_total: true) == report
  expect printed_lines()[lines.size..].map(line => copy line.trim_suffix("/")).sorted()
    == lines.sorted()
  expect problems_in(Notes.told[told.size..]) == problems_in(told)
}

test "with slashes, a changing tree never goes backward, loses no steady entry, and is reported" (
  order: Order,
  seed: u32,
  changes: ChangeCount,
  may_replace_top: Bool,
) {
  expect_rules_hold(order, seed, changes, may_replace_top, slashes)
}

test "a shifted range's ends have their slashes, and a changed folder's name doesn't" {
  for number in 10..40 { io.make_folders("t/a/{number}") }
  with Meddler = Script(:after_first_pass, [:write("t/a/10/new", ""), :write("t/a/20-new", "")]) {
    expect list(Order { by: :name }, Budget { ..tiny, range_starts: 10_000 }, slashes) == :shifted
  }

  range = ShiftedRange { from: "t/a/10/", until: "t/a/11/", lines_before: 1, listed: 1, found: 2 }
  expect Notes.told.filter(note => note is :shifted(_)) == [:shifted(range)]
  expect Notes.told.any(note => note is :folder_changed(_, path, _) and path == "t/a")
}

test "a folder that turns into a file is a change, if its line said that it was a folder" {
  io.make_folders("t/0")
  for number in 1..30 { Fs.write_file("t/{number}", "") }
  (wish, outcome) = each((Wish {}, Outcome.exact), (slashes, Outcome.shifted))
  with Meddler = Script(:after_first_pass, [:remove("t", "0"), :write("t/0", "")]) {
    expect list(Order { by: :name }, tiny, wish) == outcome
  }
}

test "catching up leaves out new folders, and keeps the old ones with their slashes" {
  for number in 0..20 { Fs.write_file("t/orders/-{number}", "") }
  io.make_folders("t/orders/old")
  with Meddler =
      Script(:after_each_pass, [:add(Arrivals { folder: "t/orders", are_folders: true })]) {
    expect list(Order { by: :name }, tiny, slashes) == :shifted
  }

  expect printed_lines().size < 100 and printed_lines().last() == "t/orders/old/"
  expect Notes.told.count(note => note is :catching_up(_)) == 1
}
