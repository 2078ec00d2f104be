// Whole listings compared with a plain sort, and their totals and slashes. Changing trees are in
// listing/check.tests, floods in ending.tests, and what all of these share is in helpers/.
import file_details
import random
import system { FakeDisk, FakeStdout }
import unix
import ./notes { Note }
import ./order { Order }
import ./helpers/fakes { FakeNotes, Meddler, Nobody }
import ./helpers/meddlers { Script }
import ./helpers/model { Wish, in_order, rows_on_disk, slashes, total_on_disk }
import ./helpers/runs { list, printed_lines, printed_rows, report_on, tiny }
import ./helpers/trees { FileCount, make_tree, random_folder }

with Fs, Disk, FileInfo, FileControl = FakeDisk.new()
with Stdout = FakeStdout.new(), Notes = FakeNotes {}, Meddler = Nobody {}

// Still trees

test "a still tree is listed as a full sort would" (order: Order, seed: u32, files: FileCount) {
  var rng = random.new(seed)
  make_tree(edit rng, files)
  changes = Fs.changes_tried

  expect list(order) == :exact
  expect printed_rows(order) == in_order(order, rows_on_disk(order))
  expect Notes.told.all(note => note is :pass_done(_) | :checking(_, _) | :nothing_shifted)
  expect Fs.changes_tried == changes and Disk.open_count() == 0
}

test "with choices, it's the full listing less the unchosen lines" (
  order: Order,
  seed: u32,
  wish: Wish,
) {
  var rng = random.new(seed)
  make_tree(edit rng, 60)

  expect list(order, tiny, wish) == :exact
  rows = rows_on_disk(order, wish)
  expect printed_rows(order) == in_order(order, rows)
  expect Notes.told.all(note => if note is :pass_done(estimate) {
    estimate.total == rows.size
  } else {
    note is :checking(_, _) | :nothing_shifted
  })
}

// The total

test "the total is exactly that of the lines, and changes none of them" (
  order: Order,
  seed: u32,
  wish: Wish,
) {
  var rng = random.new(seed)
  make_tree(edit rng, 40)
  Fs.write_file("t/x", "x".repeat(rng.below(10_000)))
  for name in ["y", "z"][..rng.below(3)] { file_details.make_hard_link("t/x", "t/{name}") }

  asked = each(Wish {}, wish)
  rows = in_order(order, rows_on_disk(order, asked))
  expect report_on(order, tiny, asked, wants_total: true)
    == Report { outcome: :exact, total: total_on_disk(rows) }
  expect printed_rows(order) == rows
}

test "the total is of the entries as they were read, though they're gone when they're printed" {
  for number in 0..5 { Fs.write_file("t/{number}", "x".repeat(number * 3000)) }
  order = Order { by: each(:name, :age, :size), is_reversed: each(false, true) }
  total = total_on_disk(rows_on_disk(order))

  // The listed folder is taken away before any line is printed.
  with Meddler = Script(:after_first_folder, [:move_top_to("gone")]) {
    expect report_on(order, wants_total: true) == Report { outcome: :shifted, total }
  }

  expect printed_lines().size == 5
}

test "an entry that's read twice in one pass, at two sizes, is listed and counted once" {
  Fs.write_file("t/a", "12345")
  entry = unix.Entry { name: copy "a".bytes, kind: :file }
  metadata = file_details.metadata("t/a", false) else panic("it was just written")
  FileInfo.read_names.answer_next(:ok([entry, entry]))
  FileInfo.read_names.answer_next(:ok([]))
  FileInfo.stat.answer_next(:ok(unix.Metadata { ..metadata, size: 7 }))

  report = report_on(Order { by: :name }, wants_total: true)
  expect report.outcome == :exact and printed_lines() == ["t/a"]
  expect report.total is some(total) and total.entries == 1 and total.length is 5 | 7
}

// Slashes

test "with slashes, a still tree is listed as a full sort of those lines would" (
  order: Order,
  seed: u32,
  files: FileCount,
) {
  var rng = random.new(seed)
  make_tree(edit rng, files)
  file_details.make_symlink(".", "t/link")

  expect list(order, tiny, slashes) == :exact
  expect printed_rows(order) == in_order(order, rows_on_disk(order, slashes))
  expect Notes.told.all(note => note is :pass_done(_) | :checking(_, _) | :nothing_shifted)
}

// Some of the random trees' paths are over each of these.
type PathLimit = Int where 0 <= it <= 12

fn problems_in(notes: [Note]) -> List<Note> { notes.filter(note => note is :left_out(_, _)) }

test "slashes change no entry, problem, total or outcome" (
  order: Order,
  seed: u32,
  wish: Wish,
  longest_path: PathLimit,
) {
  var rng = random.new(seed)
  make_tree(edit rng, 30)
  locked = "{random_folder(edit rng)}/locked"
  Fs.write_file("{locked}/secret", "")
  if rng.below(2) == 0 { file_details.chmod(system.any_path(locked), 0) }

  budget = Budget { ..tiny, walk: walker.Limits { ..tiny.walk, longest_path } }
  plain = Wish { ..each(Wish {}, wish), has_slashes: false }
  report = report_on(order, budget, plain, wants_total: true)
  (lines, told) = (printed_lines(), Notes.told)

  expect report_on(order, budget, Wish { ..plain, has_slashes: true }, wants_total: true) == report
  expect printed_lines()[lines.size..].map(line => copy line.trim_suffix("/")).sorted()
    == lines.sorted()
  expect problems_in(Notes.told[told.size..]) == problems_in(told)
}
