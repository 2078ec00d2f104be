// Lists the tree "t" with a tiny budget, so that it takes many passes, and reads back what it said.
import system { FakeStdout }
import time
import ../budget { Budget }
import ../lines { Format }
import ../listing { Outcome, Report }
import ../notes { Notes }
import ../order { Order }
import ../walker
import ./fakes { FakeNotes, Tap }
import ./model { Row, Wish }

with Stdout = FakeStdout.new(), Notes = FakeNotes {}

// A batch holds ten keys, or seven with a total. About a dozen folders are summarized, and two
// levels can stay open.
pub const tiny = Budget {
  walk: walker.Limits { longest_path: 100, waiting: 1000, open_paths: 300, crowded: 3 },
  summaries: 1000,
  sample: 400,
  range_starts: 400,
  batch: 400,
}

pub fn report_on(
  order: Order,
  budget: Budget = tiny,
  wish: Wish = Wish {},
  wants_total: Bool = false,
) -> Report {
  with FileInfo, Notes = Tap {} {
    listing.print_tree(
      "t",
      Format.new(order, "t"),
      budget,
      wish.choices(),
      wants_total: wants_total,
      has_slashes: wish.has_slashes,
    )
  }
}

pub fn list(order: Order, budget: Budget = tiny, wish: Wish = Wish {}) -> Outcome {
  report_on(order, budget, wish).outcome
}

pub fn printed_lines() -> List<Text> { Stdout.out.utf8_lossy().lines().map(line => copy line) }

pub fn printed_rows(order: Order) -> List<Row> {
  printed_lines().map(line => parse_row(order, line))
}

fn parse_row(order: Order, line: Str) -> Row {
  (rank, some(path)) = line.cut('\t') else return (0, line)
  if order.by == :size { return (rank.to_int() else panic("a bad size"), copy path) }
  (seconds, nanos) = time.Timestamp.parse(rank).to_parts()
  (seconds * 1_000_000_000 + nanos, copy path)
}

// Reads a place as a note gives it, such as "t/a (5)".
pub fn row_of(order: Order, place: Str) -> Row {
  (path, some(rank)) = place.cut(' ') else return (0, place)
  parse_row(order, "{rank.trim_chars(ascii_set("()"))}\t{path}")
}

// Replacing each reported range with as many of the tree's rows as it says must give the tree.
pub fn expect_shifts_cover(printed: [Row], on_disk: [Row], outcome: Outcome) {
  expect (outcome == :exact) == (printed == on_disk)
  var mended = List<Row>(), done = 0
  for note in Notes.told {
    :shifted(range) = note else continue
    mended.extend(printed[done..range.lines_before])
    mended.extend(on_disk[mended.size..][..range.found])
    done = range.lines_before + range.listed
  }

  expect mended + printed[done..] == on_disk
}
