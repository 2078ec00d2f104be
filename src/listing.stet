// Lists a tree in passes. Each pass walks it, gathers the keys in one window and prints them in
// order, and the next window begins where that one ended.
import io
import xxh
import ./batch { Batch, Window }
import ./branches { Branches }
import ./budget { Budget }
import ./lines { Format }
import ./notes { Notes }
import ./order { Rank }
import ./printer { Printer }
import ./problems { Problems }
import ./progress { Progress }
import ./survey { Survey }
import ./walker { Walker }

pub table Outcome | exit_code: u8 {
  exact           | 0
  incomplete      | 3
}

// In each pass. A busy tree would otherwise bury the other notes.
const max_folders_named = 10

type Listing {
  format: Format,
  walker: Walker,
  batch: Batch,
  survey: Survey,
  branches: Branches,
  printer: Printer,
  problems: Problems,
  progress: Progress,
  seed: u64,                 // for hashing keys, so that nobody can choose names that hash alike
  folders_changed: Int = 0,  // in this pass
  key: List<u8> = [],        // the current entry's
}

// Fails only if the output is lost.
pub fn print_tree(take top: io.Folder, format: Format, budget: Budget) -> Outcome {
  var listing = Listing {
    format,
    walker: Walker.new(top, format.order.by, budget.walk),
    batch: Batch.new(budget.batch),
    survey: Survey.new(budget.sample),
    branches: Branches.new(format.order, budget.summaries, budget.walk.max_levels()),
    printer: Printer.new(format),
    problems: Problems.new(),
    progress: Progress.new(),
    seed: Random.bytes(8).load_le64(0),
  }

  loop {
    listing.gather()
    listing.print_batch()
    window = listing.next_window() else break
    listing.estimate_rest(window.from)
    listing.batch.start(window)
  }

  if listing.problems.is_empty() { :exact } else { :incomplete }
}

// Returns none when the listing is done.
fn Listing.next_window(self) -> Window? {
  from = try @batch.window.until

  // All that lies beyond arrived since the first pass, and may keep coming faster than it's listed.
  if from > @survey.last_key { return none }
  @survey.window_from(from, @batch.keys)
}

fn Listing.estimate_rest(edit self, from: [u8]) {
  @progress.end_pass(@printer.count, @survey.count, @survey.passes_from(from, @batch.keys))
}

fn Listing.gather(edit self) {
  @progress.begin_pass()
  @folders_changed = 0
  @walker.start()
  while @walker.next() is some(step) {
    match step {
      :entry(rank) => @visit_entry(rank)
      :folder => @visit_folder()
      :left => @leave_folder()
      :problem(problem) => {
        @problems.add(@format, @walker.path, problem)
        @branches.add_unknown()
      }
    }
  }

  if @is_surveying() { @survey.finish() }
  if @folders_changed > max_folders_named {
    Notes.tell(:more_folders_changed(@progress.pass, @folders_changed - max_folders_named))
  }
}

fn Listing.is_surveying(self) -> Bool { @progress.pass == 1 }

fn Listing.visit_entry(edit self, rank: Rank) {
  @format.order.write_key(rank, @walker.path, edit @key)
  @progress.count_entry()
  @batch.offer(@key)
  @branches.add_entry(@key, xxh.xxh64(@key, @seed), @batch.window)
  if @is_surveying() { @survey.add(@key, key => xxh.xxh64(key, @seed)) }
}

fn Listing.visit_folder(edit self) {
  if not @is_surveying() and @branches.skip(@walker.path, @batch.window) { return }
  if @walker.enter() { @branches.enter() }
}

fn Listing.leave_folder(edit self) {
  change = @branches.leave(@walker.path, @progress.pass) else return
  @folders_changed += 1
  if @folders_changed <= max_folders_named {
    Notes.tell(:folder_changed(@progress.pass, @format.path_text(@walker.path), change))
  }
}

fn Listing.print_batch(edit self) {
  @batch.sort()
  for index in 0..@batch.keys.count() {
    // allow(slow-guard): comparing each key with the one before is the printer's job.
    _ = @printer.print(@batch.keys.key(index))
  }

  @printer.flush()
}
