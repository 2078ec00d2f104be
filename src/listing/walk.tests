// What each pass reads, and what it does about what it can't.
import file_details
import random
import system { FakeDisk, FakeStdout }
import ../order { Order }
import ../helpers/fakes { FakeNotes, FlawedDisk, Meddler, Nobody }
import ../helpers/meddlers { Script }
import ../helpers/model { Wish, in_order, rows_on_disk }
import ../helpers/runs { list, printed_lines, printed_rows, tiny }
import ../helpers/trees { make_daily_folders, make_tree }

with Fs, Disk, FileInfo, FileControl = FakeDisk.new()
with Stdout = FakeStdout.new(), Notes = FakeNotes {}, Meddler = Nobody {}

// Skipping

test "a pass reads only the few branches that have something for it" {
  order = Order { by: each(:name, :age, :size), is_reversed: each(false, true) }
  do_ranks_tie = each(false, true)
  make_daily_folders(day => if do_ranks_tie { 1 } else { day * 7 % 20 })

  expect list(order, Budget { ..tiny, summaries: 10_000, sample: 20_000 }) == :exact
  passes = Notes.told.count(note => note is :pass_done(_)) + 1
  folders_read = FileInfo.read_names.calls.count(call => call.args.start)
  expect passes >= 40 and folders_read <= 4 * passes  // It would be 21 for each, without skipping.
  expect printed_rows(order) == in_order(order, rows_on_disk(order))
}

test "unchosen entries cost no passes" {
  make_daily_folders(_ => 0)
  for day in 0..10 { Fs.write_file("t/{day}/5", "large") }

  order = Order { by: each(:name, :age, :size), is_reversed: each(false, true) }
  expect list(order, tiny, Wish { kind: :file, size: :above }) == :exact
  expect printed_lines().size == 10 and Notes.told == []
  expect FileInfo.read_names.calls.count(call => call.args.start) == 2 * 21
}

test "a large branch with nothing chosen is remembered, and isn't read in every pass" {
  for number in 0..100 { Fs.write_file("t/junk/{number}", "") }
  for number in 0..60 {
    Fs.write_file("t/{number % 30}/{number}", "x".repeat(2 + number))
  }

  expect list(Order { by: :size }, tiny, Wish { kind: :file, size: :above }) == :exact
  passes = Notes.told.count(note => note is :pass_done(_)) + 2
  expect passes > 6 and FileInfo.stat.calls.size <= 60 * passes + 2 * 100
}

// Problems

test "a folder that can't be read is named once, in however many passes" {
  for number in 0..50 { Fs.files["t/open/{number}"] = [] }
  Fs.files["t/locked/secret"] = []
  file_details.chmod("t/locked", 0)

  expect list(Order { by: each(:name, :size) }) == :incomplete
  expect printed_lines().size == 52
  expect Notes.told.filter(note => note is :left_out(_, _))
    == [:left_out("t/locked", :unreadable(:denied))]
}

test "a branch that failed once is read again, and not taken for finished" {
  for number in 0..50 { Fs.write_file("t/{number}", "") }
  Fs.write_file("t/flaky/largest", "x".repeat(5000))
  Fs.denied = ["t/flaky/largest"]
  with Meddler = Script(:after_a_problem, [:lift_denials]) {
    expect list(Order { by: :size }) == :incomplete
  }

  expect printed_lines().last() == "5000\tt/flaky/largest"
}

test "only so many problems are named" {
  for number in 0..120 { Fs.files["t/{number.zero_pad(101)}"] = [] }

  expect list(Order { by: :name }) == :incomplete
  expect Notes.told.count(note => note is :left_out(_, :too_deep)) == 100
  expect Notes.told.count(note => note is :more_left_out) == 1
}

type ReadCount = Int where 0 <= it <= 200

test "a read that fails in any pass is named, and costs only what's at or below its path" (
  order: Order,
  seed: u32,
  reads_first: ReadCount,
) {
  var rng = random.new(seed)
  make_tree(edit rng, 30)
  on_disk = in_order(order, rows_on_disk(order))
  with FileInfo = FlawedDisk { failing_read: reads_first } {
    outcome = list(order)
    rows = printed_rows(order)
    if FileInfo.reads <= reads_first {
      expect outcome == :exact and rows == on_disk
      return
    }

    named = Notes.told.filter_map(note => if note is :left_out(path, _) { copy path } else { none })
    expect outcome == :incomplete and named.size == 1
    expect rows == on_disk.filter(row => rows.has(row))
    expect on_disk.all(row => rows.has(row) or "{row.1}/".starts_with("{named[0]}/"))
  }
}
