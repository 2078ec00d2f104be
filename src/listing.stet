// Lists a tree in passes. Each pass walks it, gathers the keys in one window and prints them in
// order, and the next window begins where that one ended.
import io
import ./batch { Batch, Window }
import ./budget { Budget }
import ./lines { Format }
import ./printer { Printer }
import ./problems { Problems }
import ./walker { Walker }

pub table Outcome | exit_code: u8 {
  exact           | 0
  incomplete      | 3
}

type Listing {
  format: Format,
  walker: Walker,
  batch: Batch,
  printer: Printer,
  problems: Problems,
  key: List<u8> = [],  // the current entry's
}

// Fails only if the output is lost.
pub fn print_tree(take top: io.Folder, format: Format, budget: Budget) -> Outcome {
  var listing = Listing {
    format,
    walker: Walker.new(top, format.order.by, budget.walk),
    batch: Batch.new(budget.batch),
    printer: Printer.new(format),
    problems: Problems.new(),
  }

  loop {
    listing.gather()
    listing.print_batch()
    from = listing.batch.window.until else break
    listing.batch.start(Window { from })
  }

  if listing.problems.is_empty() { :exact } else { :incomplete }
}

fn Listing.gather(edit self) {
  @walker.start()
  while @walker.next() is some(step) {
    match step {
      :entry(rank) => {
        @format.order.write_key(rank, @walker.path, edit @key)
        @batch.offer(@key)
      }
      :folder => _ = @walker.enter()
      :left => {}
      :problem(problem) => @problems.add(@format, @walker.path, problem)
    }
  }
}

fn Listing.print_batch(edit self) {
  @batch.sort()
  for index in 0..@batch.keys.count() {
    // allow(slow-guard): comparing each key with the one before is the printer's job.
    _ = @printer.print(@batch.keys.key(index))
  }

  @printer.flush()
}
