// Lists a tree in passes. Each pass walks it, gathers the keys in one window and prints them in
// order, and the next window begins where that one ended.
import io
import xxh
import ./batch { Batch, Window }
import ./branches { Branches }
import ./budget { Budget }
import ./lines { Format }
import ./printer { Printer }
import ./problems { Problems }
import ./progress { Progress }
import ./survey { Survey }
import ./walker { Walker }

pub table Outcome | exit_code: u8 {
  exact           | 0
  incomplete      | 3
}

type Listing {
  format: Format,
  walker: Walker,
  batch: Batch,
  survey: Survey,
  branches: Branches,
  printer: Printer,
  problems: Problems,
  progress: Progress,
  seed: u64,           // for hashing keys, so that nobody can choose names that hash alike
  key: List<u8> = [],  // the current entry's
}

// Fails only if the output is lost.
pub fn print_tree(take top: io.Folder, format: Format, budget: Budget) -> Outcome {
  var listing = Listing {
    format,
    walker: Walker.new(top, format.order.by, budget.walk),
    batch: Batch.new(budget.batch),
    survey: Survey.new(budget.sample),
    branches: Branches.new(format.order, budget.summaries, budget.walk.max_levels()),
    printer: Printer.new(format),
    problems: Problems.new(),
    progress: Progress.new(),
    seed: Random.bytes(8).load_le64(0),
  }

  loop {
    listing.gather()
    listing.print_batch()
    window = listing.next_window() else break
    listing.estimate_rest(window.from)
    listing.batch.start(window)
  }

  if listing.problems.is_empty() { :exact } else { :incomplete }
}

// Returns none when the listing is done.
fn Listing.next_window(self) -> Window? {
  from = try @batch.window.until

  // All that lies beyond arrived since the first pass, and may keep coming faster than it's listed.
  if from > @survey.last_key { return none }
  @survey.window_from(from, @batch.keys)
}

fn Listing.estimate_rest(edit self, from: [u8]) {
  @progress.end_pass(@printer.count, @survey.count, @survey.passes_from(from, @batch.keys))
}

fn Listing.gather(edit self) {
  @progress.begin_pass()
  is_first = @progress.pass == 1
  @walker.start()
  while @walker.next() is some(step) {
    match step {
      :entry(rank) => {
        @format.order.write_key(rank, @walker.path, edit @key)
        @progress.count_entry()
        @batch.offer(@key)
        @branches.add_entry(@key, @batch.window)
        if is_first { @survey.add(@key, key => xxh.xxh64(key, @seed)) }
      }
      :folder => {
        // The first pass reads everything, for the survey.
        is_skipped = not is_first and @branches.skip(@walker.path, @batch.window)
        if not is_skipped and @walker.enter() { @branches.enter() }
      }
      :left => @branches.leave(@walker.path)
      :problem(problem) => {
        @problems.add(@format, @walker.path, problem)
        @branches.add_unknown()
      }
    }
  }

  if is_first { @survey.finish() }
}

fn Listing.print_batch(edit self) {
  @batch.sort()
  for index in 0..@batch.keys.count() {
    // allow(slow-guard): comparing each key with the one before is the printer's job.
    _ = @printer.print(@batch.keys.key(index))
  }

  @printer.flush()
}
