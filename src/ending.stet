// The rule that makes a listing end, whatever the tree and the clocks do. Say that the first pass
// found N entries, and that a batch has room for B.
//
// 1. The listing stops once it's past the last key that the first pass found. All that lies beyond
//    arrived since, and may keep coming faster than it's listed.
// 2. Beyond 2N lines, most of what's listed came after the first pass, so it catches up: it leaves
//    out what's known to be new or changed. That begins within 2N + B lines, and the unchanged
//    entries can add only N more.
// 3. So any lines beyond 3N + B are of new entries that pass for old. Every two of them have to
//    take the listing past one of the N. If it's behind that place, it skips ahead, by giving up
//    all but the last batch on the way. What held it up is at the start of that stretch, and the
//    entries that were waiting come after.
//
// A pass that begins beyond 5N + B lines therefore skips to the end.
import ./batch { Batch, End, Window }
import ./survey { Survey }

// What a pass is to list. It skips ahead if it keeps the `:last` keys of its window.
pub data Plan { window: Window, keeps: End, catches_up: Bool }

// Plans the pass after the one that filled `batch`, with so many lines printed. Returns none when
// the listing is done.
pub fn plan_next_pass(survey: Survey, batch: Batch, lines: Int) -> Plan? {
  claim if result is some(plan) {
    batch.window.until == plan.window.from and plan.window.from <= survey.last_key
  } else {
    batch.window.ends_after(survey.last_key)
  }

  // It doesn't skip at a length that the unchanged entries could account for.
  claim if result is some(plan) and plan.keeps == :last {
    lines > 3 * survey.count + batch.capacity()
  }

  claim if result is some(plan) and lines > 5 * survey.count + batch.capacity() {
    plan.keeps == :last and plan.window.ends_after(survey.last_key)
  }

  from = try batch.window.until
  if from > survey.last_key { return none }

  catches_up = lines > 2 * survey.count

  excess = lines - (3 * survey.count + batch.keys.key_room)
  due = survey.place_after(excess.ceil_div(2))
  if from < due {
    return Plan { window: Window { from, until: due }, keeps: :last, catches_up }
  }

  Plan { window: survey.window_from(from, batch.keys), keeps: :first, catches_up }
}
