// What the program says beside the listing, and how it's worded.
import io
import ./branches { Change }
import ./walker { Problem }

// Paths in a note have already been escaped.
pub type Note =
  | reading(pass: Int, entries: Int)
  | pass_done(Estimate)
  | folder_changed(pass: Int, path: Text, Change)
  | more_folders_changed(pass: Int, count: Int)
  | left_out(path: Text, Problem)
  | more_left_out

// Where things stand after a pass that isn't the last.
pub data Estimate { pass: Int, listed: Int, total: Int, passes_left: Int, time_left: Duration }

pub port Notes {
  tell(note: Note)
}

pub data StandardError { shows_progress: Bool }

pub StandardError is Notes {
  fn tell(self, note: Note) {
    if @shows_progress or not is_progress(note) { io.print_error("noroom: {wording(note)}") }
  }
}

fn is_progress(note: Note) -> Bool { note is :reading(_, _) | :pass_done(_) }

fn wording(note: Note) -> Text {
  match note {
    :reading(pass, entries) => "pass {pass}: {entries.with_commas()} entries read so far"
    :pass_done(estimate) => estimate.wording()
    :folder_changed(pass, path, change) => "pass {pass}: {path} {change_wording(change)}"
    :more_folders_changed(pass, count) => "pass {pass}: {count.with_commas()} more changed too"
    :left_out(path, :unreadable(reason)) => "can't read {path}: {reason}"
    :left_out(path, :too_deep) => "can't list {path}: it's nested too deeply for this --memory"
    :more_left_out => "more entries are left out, and won't be named"
  }
}

fn Estimate.wording(self) -> Text {
  done = "{@listed.with_commas()} of about {@total.with_commas()} ({@listed * 100 / @total}%)"
  left = "{@passes_left.with_noun("pass", "passes")} and {rough_time(@time_left)}"
  "pass {@pass}: listed {done}, about {left} to go"
}

fn change_wording(change: Change) -> Text {
  counts = "had {entries_wording(change.count_before)}, now {change.count_now.with_commas()}"
  "has changed since pass {change.since_pass} ({counts})"
}

fn entries_wording(count: Int) -> Text {
  "{count.with_commas()} {if count == 1 { "entry" } else { "entries" }}"
}

fn rough_time(time: Duration) -> Text {
  seconds = time.ms().ceil_div(1000)
  if seconds < 60 { return "{seconds}s" }
  if seconds < 3600 { return "{seconds / 60}m {seconds % 60}s" }
  "{seconds / 3600}h {seconds / 60 % 60}m"
}

test rough_time {
  1ms   => "1s"
  61s   => "1m 1s"
  7380s => "2h 3m"
}

expect wording(:pass_done(Estimate {
  pass: 2,
  listed: 1500,
  total: 6000,
  passes_left: 6,
  time_left: 90s,
})) == "pass 2: listed 1,500 of about 6,000 (25%), about 6 passes and 1m 30s to go"
