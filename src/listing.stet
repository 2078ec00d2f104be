// Lists a tree in passes. Each pass walks it, gathers the keys in one window and prints them in
// order, and the next window begins where that one ended. One more pass then checks what
// was printed against the tree. ending.stet decides which passes there are.
part listing/walk, listing/check

import system { FileTime }
import xxh
import ./batch { Batch, Window }
import ./branches { Branches }
import ./budget { Budget }
import ./choices { Choices }
import ./ending { Plan }
import ./folder_notes { FolderNotes }
import ./ledger { Ledger, Shift }
import ./lines { Format }
import ./notes { Notes, ShiftedRange }
import ./order { Rank }
import ./printer { Printer }
import ./problems { Problems }
import ./progress { Progress }
import ./room { Room, Total }
import ./survey { Survey }
import ./walker { Walker }

pub table Outcome | exit_code: u8 {
  exact           | 0
  shifted         | 1
  incomplete      | 3
}

// `total` is of the lines that were printed, if it was wanted.
pub data Report { outcome: Outcome, total: Total? }

// What a pass is for. The first one lists a batch as it surveys. One that catches up lists a batch
// too, but leaves out what has been made or changed since the survey began.
table Purpose | may_skip: Bool {
  survey      | false
  list        | true
  catch_up    | true
  check       | false
}

type Listing {
  format: Format,
  walker: Walker,
  batch: Batch,
  survey: Survey,
  branches: Branches,
  printer: Printer,
  ledger: Ledger,
  problems: Problems,
  folder_notes: FolderNotes,  // of this pass
  progress: Progress,
  seed: u64,           // for hashing keys, so that nobody can choose names that hash alike
  key: List<u8> = [],  // the current entry's
  tag: List<u8> = [],  // its room, if there's a total
  total: Total?,       // of the lines printed so far, if it's wanted
  started_at: FileTime,
  has_given_up: Bool = false,

  // The keys that the first pass found, less any that weren't offered again by the pass for their
  // window, or that were given up. On a still tree, that's all of them.
  owed: ProofOnly<List<List<u8>>> = proof_only([]),
}

// Whether every key that's owed has been printed, as far as the latest window goes.
spec fn Listing.is_up_to_date(self) -> Bool {
  every key in @owed {
    if @batch.window.ends_after(key) { @has_printed(key) }
  }
}

// No entry has an empty key, and the printer would take one for a repeat.
spec fn Listing.has_printed(self, key: [u8]) -> Bool { key.size == 0 or @printer.printed.has(key) }

spec fn Listing.has_surveyed(self, keys: [List<u8>]) -> Bool {
  every key in keys { key <= @survey.last_key }
}

// The exit code's claim in main.stet needs a wanted total to reach the report. Printing edits
// `total`, so each function on the way there has to say that it's still present.
spec fn Listing.keeps_total_of(self, earlier: Listing) -> Bool {
  (@total is none) == (earlier.total is none)
}

spec fn has_met_problem() -> Bool { Walker.next returned some(:problem(_)) }
spec fn has_met_vanished() -> Bool { Walker.next returned some(:vanished) }

// With `has_slashes`, a folder's slash is part of its key, so that the lines are in order as
// they're written. Fails only if the output is lost.
pub fn print_tree(
  take top: Path,
  format: Format,
  budget: Budget,
  take choices: Choices = Choices {},
  wants_total: Bool = false,
  has_slashes: Bool = false,
) -> Report {
  // The exit code is never 0 if any walk left something out, or a range was named or given up.
  claim if succeeds and result.outcome.exit_code == 0 { not has_met_problem() }
  claim if succeeds and result.outcome.exit_code == 0 { Listing.tell_shift never called }
  claim if succeeds and result.outcome.exit_code == 0 { Listing.give_up never called }
  claim if succeeds and wants_total { result.total is not none }

  var listing = Listing {
    format,
    walker: Walker.new(
      top,
      format.order.by,
      budget.walk,
      choices,
      wants_total: wants_total,
      has_slashes: has_slashes,
    ),
    survey: Survey.new(budget.sample),
    branches: Branches.new(format.order, budget.summaries, budget.walk.max_levels()),
    printer: Printer.new(format),
    ledger: Ledger.new(budget.range_starts),
    problems: Problems.new(),
    folder_notes: FolderNotes.new(pass: 0),
    progress: Progress.new(),
    seed: Random.bytes(8).load_le64(0),
    total: if wants_total { Total {} } else { none },
    started_at: FileTime.of(Clock.now()),

    // This comes last, since the runtime may round up to huge pages once it has given out 32 MiB.
    batch: Batch.new(budget.batch, if wants_total { room.tag_size } else { 0 }),
  }

  listing.print_in_passes()
  outcome = listing.check()
  Report { outcome, total: listing.total }
}

fn Listing.print_in_passes(edit self) {
  proved require @batch.window.from.size == 0 and @batch.offered.size == 0
  proved require @printer.count == 0 and @batch.keeps == :first

  // Each window begins exactly where the one before it ended.
  claim before Batch.start(batch, window) { batch.window.until == window.from }

  // So the windows leave no hole, and they don't stop short: every key that's owed is printed.
  claim if succeeds {
    every key in @owed { @has_printed(key) }
  }

  // Whatever the tree and the clocks do, the first pass and the allowance bound the listing.
  claim @printer.count <= 5 * @survey.count + 3 * @batch.capacity()

  // Nothing is given up at a length that the unchanged entries could account for.
  claim before Listing.give_up(listing, _) {
    listing.printer.count > 3 * listing.survey.count + listing.batch.capacity()
  }

  claim if has_met_problem() { not @problems.is_empty() }
  claim if Listing.give_up called { @has_given_up }
  claim @keeps_total_of(old self)

  @walk(:survey)
  @owed = proof_only(@batch.offered)
  @survey.finish()
  @end_pass()

  var purpose = Purpose.list
  while ending.plan_next_pass(@survey, @batch, @printer.count) is some(plan) {
    invariant purpose != :survey and @is_up_to_date() and @has_surveyed(@owed)

    // A pass adds a batch at most. One that begins beyond the most that's allowed is the last.
    invariant @printer.count <= 5 * @survey.count + 3 * @batch.capacity()
    invariant @printer.count <= 5 * @survey.count + 2 * @batch.capacity()
      or @batch.window.ends_after(@survey.last_key)

    @estimate_rest(plan.window.from)
    if purpose == :list and plan.catches_up {
      Notes.tell(:catching_up(@progress.pass))
      purpose = :catch_up
    }

    @fill_batch(plan, purpose)
    @end_pass()
  }
}

fn Listing.end_pass(edit self) {
  proved require every key in @owed {
    if key < @batch.window.from { @has_printed(key) }
  }

  claim if succeeds { @is_up_to_date() }
  claim @printer.count <= old @printer.count + @batch.capacity()
  claim @keeps_total_of(old self)

  // A key only stops being owed if the pass for its window didn't offer it.
  claim @owed == (old @owed).filter(key => not @batch.has_missed(key))

  @owed = proof_only(@owed.filter(key => not @batch.has_missed(key)))

  spec before = self
  @print_batch()
  prove every key in @owed {
    if @batch.window.ends_after(key) { @has_printed(key) }
  } by {
    prove if before.has_printed(key) { @has_printed(key) }
  }
}

// Walks the tree for the planned window. A batch that keeps its last keys drops its first ones when
// it's full, and no later pass goes back for those.
fn Listing.fill_batch(edit self, plan: Plan, purpose: Purpose) {
  proved require purpose != :survey
  claim identical(@survey, old @survey) and @batch.capacity() == (old @batch).capacity()
  claim if plan.keeps == :last { @batch.window.until == plan.window.until }
  claim every key in @owed {
    (old @owed).has(key) and (key < plan.window.from or key >= @batch.window.from)
  }

  claim if Listing.give_up called or old @has_given_up { @has_given_up }
  claim if has_met_problem() or not (old @problems).is_empty() { not @problems.is_empty() }

  @batch.start(plan.window, plan.keeps)
  @walk(purpose)
  if @batch.window.from != plan.window.from { @give_up(plan.window.from) }
}

// Gives up the keys from `first` to the start of the batch's window.
fn Listing.give_up(edit self, first: [u8]) {
  claim @has_given_up
  claim @owed == (old @owed).filter(key => not (first <= key < @batch.window.from))

  @has_given_up = true
  @owed = proof_only(@owed.filter(key => not (first <= key < @batch.window.from)))

  // A batch only moves its window's start to the `key_after` the last key that it drops. This one
  // has moved, so `key_before` gives back that key, which is an entry's and can be named.
  last = batch.key_before(@batch.window.from)
  Notes.tell(:gave_up(@progress.pass, @format.key_text(first), @format.key_text(last)))
}

fn Listing.estimate_rest(edit self, from: [u8]) {
  @progress.end_pass(@printer.count, @survey.count, @survey.passes_from(from, @batch.keys))
}

fn Listing.print_batch(edit self) {
  claim @batch.window == old @batch.window and @batch.offered == old @batch.offered
  claim @printer.count <= old @printer.count + @batch.capacity()
  claim @keeps_total_of(old self)

  // It adds the keys that were offered and are in the window, and no others.
  claim every key: [u8] {
    if succeeds {
      @has_printed(key)
        == ((old self).has_printed(key)
          or (@batch.offered.has(key) and @batch.window.includes(key)))
    }
  }

  @batch.sort()
  for index in 0..@batch.keys.count() {
    invariant every held: [u8] {
      @has_printed(held) == ((old self).has_printed(held) or @batch.keys.items()[..index].has(held))
    }

    key = @batch.keys.key(index)

    // allow(slow-guard): comparing each key with the one before is the printer's job.
    if @printer.print(key) {
      @ledger.add_listed(key, xxh.xxh64(key, @seed))
      if edit @total is some(total) { total.add(Room.from_tag(@batch.keys.tag(index))) }
    }
  }

  @printer.flush()
}
