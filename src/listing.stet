// Lists a tree in passes. Each pass walks it, gathers the keys in one window and prints them in
// order, and the next window begins where that one ended. One more pass then checks what
// was printed against the tree.
import io
import xxh
import ./batch { Batch, Window }
import ./branches { Branches }
import ./budget { Budget }
import ./ledger { Ledger }
import ./lines { Format }
import ./notes { Notes, ShiftedRange }
import ./order { Rank }
import ./printer { Printer }
import ./problems { Problems }
import ./progress { Progress }
import ./survey { Survey }
import ./walker { Walker }

pub table Outcome | exit_code: u8 {
  exact           | 0
  shifted         | 1
  incomplete      | 3
}

// In each pass. A busy tree would otherwise bury the other notes.
const max_folders_named = 10

// What a pass is for. The first one lists a batch as it surveys.
table Purpose | may_skip: Bool {
  survey      | false
  list        | true
  check       | false
}

type Listing {
  format: Format,
  walker: Walker,
  batch: Batch,
  survey: Survey,
  branches: Branches,
  printer: Printer,
  ledger: Ledger,
  problems: Problems,
  progress: Progress,
  seed: u64,                 // for hashing keys, so that nobody can choose names that hash alike
  folders_changed: Int = 0,  // in this pass
  key: List<u8> = [],        // the current entry's
}

// Fails only if the output is lost.
pub fn print_tree(take top: io.Folder, format: Format, budget: Budget) -> Outcome {
  var listing = Listing {
    format,
    walker: Walker.new(top, format.order.by, budget.walk),
    survey: Survey.new(budget.sample),
    branches: Branches.new(format.order, budget.summaries, budget.walk.max_levels()),
    printer: Printer.new(format),
    ledger: Ledger.new(budget.range_starts),
    problems: Problems.new(),
    progress: Progress.new(),
    seed: Random.bytes(8).load_le64(0),

    // This comes last, since the runtime may round up to huge pages once it has given out 32 MiB.
    batch: Batch.new(budget.batch),
  }

  listing.walk(:survey)
  listing.survey.finish()
  listing.print_batch()
  while listing.next_window() is some(window) {
    listing.estimate_rest(window.from)
    listing.batch.start(window)
    listing.walk(:list)
    listing.print_batch()
  }

  listing.check()
}

// Returns none when the listing is done.
fn Listing.next_window(self) -> Window? {
  from = try @batch.window.until

  // All that lies beyond arrived since the first pass, and may keep coming faster than it's listed.
  if from > @survey.last_key { return none }
  @survey.window_from(from, @batch.keys)
}

fn Listing.estimate_rest(edit self, from: [u8]) {
  @progress.end_pass(@printer.count, @survey.count, @survey.passes_from(from, @batch.keys))
}

fn Listing.walk(edit self, purpose: Purpose) {
  @progress.begin_pass()
  @folders_changed = 0
  @walker.start()
  while @walker.next() is some(step) {
    match step {
      :entry(rank) => @visit_entry(rank, purpose)
      :folder => @visit_folder(purpose)
      :left => @leave_folder()
      :problem(problem) => {
        @problems.add(@format, @walker.path, problem)
        @branches.add_unknown()
      }
    }
  }

  if @folders_changed > max_folders_named {
    Notes.tell(:more_folders_changed(@progress.pass, @folders_changed - max_folders_named))
  }
}

fn Listing.visit_entry(edit self, rank: Rank, purpose: Purpose) {
  @format.order.write_key(rank, @walker.path, edit @key)
  @progress.count_entry()
  hash = xxh.xxh64(@key, @seed)
  @branches.add_entry(@key, hash, @batch.window)
  match purpose {
    :survey => {
      @survey.add(@key, key => xxh.xxh64(key, @seed))
      @batch.offer(@key)
    }
    :list => @batch.offer(@key)
    :check => @ledger.add_found(@key, hash)
  }
}

fn Listing.visit_folder(edit self, purpose: Purpose) {
  if purpose.may_skip and @branches.skip(@walker.path, @batch.window) { return }
  if @walker.enter() { @branches.enter() }
}

fn Listing.leave_folder(edit self) {
  change = @branches.leave(@walker.path, @progress.pass) else return
  @folders_changed += 1
  if @folders_changed <= max_folders_named {
    Notes.tell(:folder_changed(@progress.pass, @format.path_text(@walker.path), change))
  }
}

fn Listing.print_batch(edit self) {
  @batch.sort()
  for index in 0..@batch.keys.count() {
    key = @batch.keys.key(index)

    // allow(slow-guard): comparing each key with the one before is the printer's job.
    if @printer.print(key) { @ledger.add_listed(key, xxh.xxh64(key, @seed)) }
  }

  @printer.flush()
}

fn Listing.check(edit self) -> Outcome {
  shows_progress = @progress.pass > 1  // A small listing with nothing wrong is silent.
  if shows_progress { Notes.tell(:checking(@progress.pass, @printer.count)) }
  @walk(:check)
  @ledger.each_shift(shift => Notes.tell(:shifted(ShiftedRange {
    from: shift.from.map(key => @format.key_text(key)),
    until: shift.until.map(key => @format.key_text(key)),
    lines_before: shift.lines_before,
    listed: shift.listed,
    found: shift.found,
  })))

  if not @problems.is_empty() { return :incomplete }
  if @ledger.has_shifts() { return :shifted }
  if shows_progress { Notes.tell(:nothing_shifted) }
  :exact
}
