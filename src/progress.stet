// Keeps time, and tells the operator how far the listing has come.
import ./notes { Notes }

// How long a pass may go on without a word.
const longest_silence = 5s

// The clock is only read once for this many entries.
const entries_per_look = 1024

pub type Progress {
  pub readonly pass: Int = 0,  // The first is 1.
  entries_read: Int = 0,       // in this pass
  entries_chosen: Int = 0,     // among those
  started: MonotonicTime,
  first_pass_took: Duration = 0s,
  last_told: MonotonicTime,
}

pub fn Progress.new() -> Progress {
  now = Clock.monotonic()
  Progress { started: now, last_told: now }
}

pub fn Progress.begin_pass(edit self) {
  @pass += 1
  @entries_read = 0
  @entries_chosen = 0
}

// Only the chosen entries are told of, but the others take time too.
pub fn Progress.count_entry(edit self, is_chosen: Bool = true) {
  if is_chosen { @entries_chosen += 1 }
  @entries_read += 1
  if @entries_read % entries_per_look != 0 { return }

  now = Clock.monotonic()
  if now - @last_told >= longest_silence {
    @last_told = now
    Notes.tell(:reading(@pass, @entries_chosen))
  }
}

// `total` is the number of entries that the first pass found. `passes_left` leaves out the check at
// the end, which reads everything, as the first pass did.
pub fn Progress.end_pass(edit self, listed: Int, total: Int, passes_left: Int) {
  @last_told = Clock.monotonic()
  elapsed = @last_told - @started
  if @pass == 1 { @first_pass_took = elapsed }

  // The first pass has the most to do, so it's a poor guide once there's another.
  typical = if @pass == 1 { elapsed } else { (elapsed - @first_pass_took) / (@pass - 1) }
  Notes.tell(:pass_done(notes.Estimate {
    pass: @pass,
    listed,
    total: max(total, listed + 1),  // A growing tree can outrun the first count.
    passes_left: passes_left + 1,
    time_left: typical * passes_left + @first_pass_took,
  }))
}
