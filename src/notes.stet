// What the program says beside the listing, and how it's worded.
import ./branches { Change }
import ./room { Total }
import ./walker { Problem }

// Paths in a note have already been escaped.
pub type Note =
  | reading(pass: Int, entries: Int)
  | pass_done(Estimate)
  | catching_up(pass: Int)
  | gave_up(pass: Int, first: Text, last: Text)
  | checking(pass: Int, listed: Int)
  | nothing_shifted
  | shifted(ShiftedRange)
  | folder_changed(pass: Int, path: Text, Change)
  | more_folders_changed(pass: Int, count: Int)
  | vanished(pass: Int, path: Text)
  | more_vanished(pass: Int, count: Int)
  | left_out(path: Text, Problem)
  | more_left_out

// Where things stand after a pass that isn't the last.
pub data Estimate { pass: Int, listed: Int, total: Int, passes_left: Int, time_left: Duration }

// A `ledger.Shift`, with its keys as text.
pub data ShiftedRange { from: Text?, until: Text?, lines_before: Int, listed: Int, found: Int }

pub port Notes {
  tell(note: Note)
}

pub data StandardError { shows_progress: Bool }

pub StandardError is Notes {
  fn tell(self, note: Note) {
    if is_progress(note) and not @shows_progress { return }
    write_line(wording(note)) catch _ {}  // There's nowhere to say that it's lost.
  }
}

// The total was asked for, so unlike a note, it can't be lost in silence.
pub fn write_total(total: Total) { write_line(total_wording(total)) }

// A note can be eight times as long as the longest path, and the budget has no room for the copies
// that `io.print_error` would make.
fn write_line(text: Str) {
  if Stderr.write(concat(["noroom: ", text, "\n"])) is :failed(reason) { fail reason }
}

fn is_progress(note: Note) -> Bool {
  note is :reading(_, _) | :pass_done(_) | :checking(_, _) | :nothing_shifted
}

fn wording(note: Note) -> Text {
  match note {
    :reading(pass, entries) => "pass {pass}: {entries_wording(entries)} read so far"
    :pass_done(estimate) => estimate.wording()
    :catching_up(pass) =>
      "pass {pass}: entries arrive too fast, so those made or changed since pass 1 are now left out"
    :gave_up(pass, first, last) =>
      "pass {pass}: so that the listing can end, it gave up the entries from {first} to {last}"
    :checking(pass, listed) => "pass {pass}: listed all {listed.with_commas()}, and now checking"
    :nothing_shifted => "the listing still matches the tree"
    :shifted(range) => range.wording()
    :folder_changed(pass, path, change) => "pass {pass}: {path} {change_wording(change)}"
    :more_folders_changed(pass, count) => "pass {pass}: {count.with_commas()} more changed too"
    :vanished(pass, path) =>
      "pass {pass}: can't find {path} any more, so what it held may be missing"
    :more_vanished(pass, count) => "pass {pass}: {count.with_commas()} more can't be found either"
    :left_out(path, :unreadable(reason)) => "can't read {path}: {reason}"
    :left_out(path, :too_deep) => "can't list {path}: it's nested too deeply for this --memory"
    :more_left_out => "more entries are left out, and won't be named"
  }
}

fn Estimate.wording(self) -> Text {
  done = "{@listed.with_commas()} of about {@total.with_commas()} ({@listed * 100 / @total}%)"

  // After the first pass, nothing is known yet of how much the others can skip.
  time = "{if @pass == 1 { "up to " } else { "" }}{rough_time(@time_left)}"
  left = "{@passes_left.with_noun("pass", "passes")} and {time}"
  "pass {@pass}: listed {done}, about {left} to go"
}

fn ShiftedRange.wording(self) -> Text {
  if @listed == 0 {
    return "nothing was listed, but the tree now has {entries_wording(@found)}"
  }

  first = (@lines_before + 1).with_commas()
  last = (@lines_before + @listed).with_commas()
  lines = if @listed == 1 { "line {first}" } else { "lines {first} to {last}" }
  counts = "{@listed.with_commas()} listed, {@found.with_commas()} there now"
  "{lines} may have shifted ({counts}): from {@from else "the start"} up to {@until else "the end"}"
}

fn change_wording(change: Change) -> Text {
  counts = "had {entries_wording(change.count_before)}, now {change.count_now.with_commas()}"
  "has changed since pass {change.since_pass} ({counts})"
}

fn total_wording(total: Total) -> Text {
  sizes = "{bytes_wording(total.length)} long, {bytes_wording(total.on_disk)} on disk"
  linked = if total.hard_linked > 0 {
    " ({with_commas(total.hard_linked)} of them hard-linked)"
  } else {
    ""
  }

  "total: {entries_wording(total.entries)}, {sizes}{linked}"
}

fn bytes_wording(count: i128) -> Text {
  "{with_commas(count)} {if count == 1 { "byte" } else { "bytes" }}"
}

fn with_commas(count: i128) -> Text {
  if Int.of(count) is some(small) { return small.with_commas() }
  "{with_commas(count / 1000)},{Int(count % 1000).abs().zero_pad(3)}"
}

fn entries_wording(count: Int) -> Text {
  "{count.with_commas()} {if count == 1 { "entry" } else { "entries" }}"
}

fn rough_time(time: Duration) -> Text {
  seconds = time.ms().ceil_div(1000)
  if seconds < 60 { return "{seconds}s" }
  if seconds < 3600 { return "{seconds / 60}m {seconds % 60}s" }
  "{seconds / 3600}h {seconds / 60 % 60}m"
}
