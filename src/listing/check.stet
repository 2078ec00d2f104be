// The last pass, which compares the tree with what was printed and decides the outcome.
part of listing

fn Listing.check(edit self) -> Outcome {
  claim if has_met_problem() or not (old @problems).is_empty() { result == :incomplete }
  claim if result == :exact { Listing.tell_shift never called }
  claim if result == :exact { not has_met_vanished() and not old @has_given_up }

  shows_progress = @progress.pass > 1  // A small listing with nothing wrong is silent.
  if shows_progress { Notes.tell(:checking(@progress.pass, @printer.count)) }
  @walk(:check)
  @ledger.each_shift(shift => @tell_shift(shift))

  if not @problems.is_empty() { return :incomplete }
  if @ledger.has_shifts() or @folder_notes.has_vanished() or @has_given_up { return :shifted }
  if shows_progress { Notes.tell(:nothing_shifted) }
  :exact
}

fn Listing.tell_shift(self, shift: Shift) {
  Notes.tell(:shifted(ShiftedRange {
    from: shift.from.map(key => @format.key_text(key)),
    until: shift.until.map(key => @format.key_text(key)),
    lines_before: shift.lines_before,
    listed: shift.listed,
    found: shift.found,
  }))
}
