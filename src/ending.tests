// Whole listings of trees that grow faster than they're listed.
import clock
import io
import random
import system { FakeDisk, FakeStdout }
import ./budget { Budget }
import ./notes { Notes }
import ./order { Order }
import ./helpers/fakes { FakeNotes, FlawedDisk, Meddler, Nobody, Skew }
import ./helpers/meddlers { Arrivals, Edit, Naming, Script, arrivals_per_round }
import ./helpers/model { Row, in_order, rows_on_disk, slashes }
import ./helpers/runs { expect_shifts_cover, list, printed_lines, printed_rows, row_of, tiny }
import ./helpers/trees { make_tree, random_folder }

with Fs, Disk, FileInfo, FileControl = FakeDisk.new()
with Stdout = FakeStdout.new(), Notes = FakeNotes {}, Meddler = Nobody {}

// A folder that fills faster than it can be listed

test "the listing ends, however fast new entries arrive" {
  io.make_folders("t")
  two_batches = Arrivals { folder: "t", per_round: 20 }
  with Meddler = Script(:before_each_folder, [:add(two_batches)]) { _ = list(Order { by: :name }) }
  expect 20 <= printed_lines().size <= 30
}

test "a folder that fills faster than it's listed doesn't hold up what comes after it" {
  for number in 0..20 { Fs.write_file("t/orders/-{number}", "") }
  Fs.write_file("t/users/ann", "")
  with Meddler = Script(:after_each_pass, [:add(Arrivals { folder: "t/orders" })]) {
    expect list(Order { by: :name }) == :shifted
  }

  expect printed_lines().size < 100 and printed_lines().last() == "t/users/ann"
  expect Notes.told.count(note => note is :catching_up(_)) == 1
}

test "a file that was stamped by a fast clock isn't taken for a new one" {
  for number in 0..20 { Fs.write_file("t/orders/-{number}", "") }
  Fs.write_file("t/users/ann", "")
  with Clock = clock.FakeClock { ms: Clock.now().ms() - 3_600_000 } {
    with Meddler = Script(:after_each_pass, [:add(Arrivals { folder: "t/orders" })]) {
      _ = list(Order { by: :name })
    }
  }

  expect Notes.told.any(note => note is :catching_up(_))
  expect printed_lines().last() == "t/users/ann"
}

test "catching up also leaves out what was made behind the first pass, and nothing older" {
  for number in 0..30 { Fs.write_file("t/{number}", "") }
  order = Order { by: :name }
  before = rows_on_disk(order)
  flood = List.filled_by(300, number => Edit.write("t/{number % 30}-{number}", ""))
  with Meddler = Script(:after_first_folder, [Edit.wait] + flood + [Edit.wait]) {
    expect list(order) == :shifted
  }

  rows = printed_rows(order)
  expect rows.size <= 3 * 30 + 10 and before.all(row => rows.has(row))
}

test "wherever entries arrive, the listing's length is bounded by the tree that it began with" (
  order: Order,
  seed: u32,
  naming: Naming,
  is_queue: Bool,
) {
  var rng = random.new(seed)
  make_tree(edit rng, 10)
  folder = random_folder(edit rng)
  io.make_folders(system.any_path(folder))
  before = rows_on_disk(order)
  outcome = with Meddler = Script(:after_each_pass, [:add(Arrivals { folder, naming, is_queue })]) {
    list(order)
  }

  rows = printed_rows(order)
  expect rows.size <= 3 * before.size + arrivals_per_round
  expect rows == in_order(order, rows)
  expect before.all(row => rows.has(row) or row.1 == folder)
  expect not Notes.told.any(note => note is :gave_up(_, _, _))
  expect_shifts_cover(rows, in_order(order, rows_on_disk(order)), outcome)
}

test "catching up leaves out new folders, and keeps the old ones with their slashes" {
  for number in 0..20 { Fs.write_file("t/orders/-{number}", "") }
  io.make_folders("t/orders/old")
  with Meddler =
      Script(:after_each_pass, [:add(Arrivals { folder: "t/orders", are_folders: true })]) {
    expect list(Order { by: :name }, tiny, slashes) == :shifted
  }

  expect printed_lines().size < 100 and printed_lines().last() == "t/orders/old/"
  expect Notes.told.count(note => note is :catching_up(_)) == 1
}

// Entries that can't be told from the old ones

test "the listing ends while a large folder keeps being renamed" {
  for number in 0..30 { Fs.write_file("t/queue-0000/{number}", "") }
  Fs.write_file("t/users/ann", "")
  with Meddler = Script(:after_each_pass, [:move_queue("t", :renamed)]) {
    expect list(Order { by: each(:name, :size) }) == :shifted
  }

  expect printed_lines().size < 200 and printed_lines().any(line => line.ends_with("t/users/ann"))
}

test "the listing ends while files pour in whose times are wrong, or can't be read" {
  for number in 0..30 { Fs.write_file("t/orders/-{number}", "") }
  Fs.write_file("t/users/ann", "")
  with Meddler = Script(:after_each_pass, [:add(Arrivals { folder: "t/orders" })]) {
    with FileInfo = FlawedDisk { skew: each(:unreadable, :ahead, :behind) } {
      expect list(Order { by: :name }) == :shifted
    }
  }

  expect printed_lines().size < 200 and printed_lines().last() == "t/users/ann"
}

test "whatever the times say, the listing's length is bounded by the tree that it began with" (
  order: Order,
  seed: u32,
  naming: Naming,
  is_queue: Bool,
  skew: Skew,
) {
  if skew == :unreadable and order.by != :name { return }  // Nothing would be listed.

  var rng = random.new(seed)
  make_tree(edit rng, 10)
  for number in 0..rng.below(20) { Fs.write_file("t/queue-0000/{number}", "x") }
  folder = random_folder(edit rng)
  for path in [folder, "t/queue-0000"] { io.make_folders(system.any_path(path)) }
  before = rows_on_disk(order)

  flood: Edit = each(:move_queue("t", :renamed), :add(Arrivals { folder, naming, is_queue }))
  outcome = with Meddler = Script(:after_each_pass, [flood]), FileInfo = FlawedDisk { skew } {
    list(order)
  }

  rows = printed_rows(order)
  expect rows.size <= 5 * before.size + 3 * 10
  expect rows == in_order(order, rows)
  after = in_order(order, rows_on_disk(order))
  expect_shifts_cover(rows, after, outcome)

  // An entry that's as it was is only missing if it's in a range that was said to be given up.
  for row in before {
    if rows.has(row) or not after.has(row) or row.1 == folder { continue }
    expect Notes.told.any(
      note => note is :gave_up(_, first, last)
        and is_between(order, row, row_of(order, first), row_of(order, last))
    )
  }
}

fn is_between(order: Order, row: Row, first: Row, last: Row) -> Bool {
  in_order(order, [first, row, last]) == [first, row, last]
}

test "giving up spares what comes before and after each flood" {
  for number in 0..30 {
    for folder in ["a", "b-orders", "c", "d-orders", "e"] {
      Fs.write_file("t/{folder}/-{number}", "")
    }
  }

  // With all of the keys in the sample, the listing knows just how far it has come.
  order = Order { by: :name }
  before = rows_on_disk(order)
  floods = ["t/b-orders", "t/d-orders"].map(folder => Edit.add(Arrivals { folder }))
  with Meddler = Script(:after_each_pass, floods), FileInfo = FlawedDisk { skew: :ahead } {
    expect list(order, Budget { ..tiny, sample: 10_000 }) == :shifted
  }

  rows = printed_rows(order)
  expect Notes.told.any(note => note is :gave_up(_, first, _) and first.starts_with("t/b-orders/"))
  expect Notes.told.any(note => note is :gave_up(_, first, _) and first.starts_with("t/d-orders/"))
  expect before.all(row => rows.has(row) or row.1.contains("-orders"))
}
