// One pass's walk of the tree, and what's done with each of its steps.
part of listing

fn Listing.walk(edit self, purpose: Purpose) {
  claim @batch.is_narrowed_from(old @batch) and @survey.last_key >= old @survey.last_key
  claim if purpose != :survey { identical(@survey, old @survey) }
  claim if purpose == :survey and (old self).has_surveyed(old @batch.offered) {
    @has_surveyed(@batch.offered)
  }

  claim if has_met_problem() or not (old @problems).is_empty() { not @problems.is_empty() }
  claim if purpose == :check and has_met_vanished() { @folder_notes.has_vanished() }

  @progress.begin_pass()
  @folder_notes = FolderNotes.new(@progress.pass)
  @walker.start()
  while @walker.next() is some(step) {
    // No step moves the end of the window that's kept, or takes back what the survey has seen.
    invariant @batch.is_narrowed_from(old @batch) and @survey.last_key >= old @survey.last_key

    // Only the first pass counts toward the bound on the listing's length.
    invariant if purpose != :survey { identical(@survey, old @survey) }

    // The first pass surveys each key that it offers.
    invariant if purpose == :survey and (old self).has_surveyed(old @batch.offered) {
      @has_surveyed(@batch.offered)
    }

    // A problem is never forgotten.
    invariant if has_met_problem() or not (old @problems).is_empty() { not @problems.is_empty() }

    match step {
      :entry(rank, room) => @visit_entry(rank, room, purpose)
      :unchosen => {
        @progress.count_entry(is_chosen: false)
        @branches.add_unchosen()
      }
      :folder => @visit_folder(purpose)
      :left => @leave_folder()
      // The other passes may have missed this folder too, and then no range would show it.
      :vanished => if purpose == :check { @folder_notes.add_vanished(@format, @walker.path) }
      :problem(problem) => {
        @problems.add(@format, @walker.path, problem)
        @branches.add_unknown()
      }
    }
  }

  @folder_notes.finish()
}

fn Listing.visit_entry(edit self, rank: Rank, room: Room?, purpose: Purpose) {
  claim @key == @format.order.key_of(rank, @walker.path)
  claim @batch.offered == old @batch.offered + [@key]
    or purpose == :check
    or (purpose == :catch_up and Listing.is_latecomer returned true)
  claim @key < @batch.window.from or @branches.has_noted(@key)
  claim @batch.is_narrowed_from(old @batch)

  @format.order.write_key(rank, @walker.path, edit @key)
  @tag.clear()
  if room is some(held) { held.add_tag(edit @tag) }
  @progress.count_entry()
  hash = xxh.xxh64(@key, @seed)
  @branches.add_entry(@key, hash, @batch.window)
  match purpose {
    :survey => {
      @survey.add(@key, key => xxh.xxh64(key, @seed))
      @batch.offer(@key, @tag)
    }
    :list => @batch.offer(@key, @tag)
    :catch_up => if not (@batch.window.has(@key) and @is_latecomer()) { @batch.offer(@key, @tag) }
    :check => @ledger.add_found(@key, hash)
  }
}

// Whether the current entry is known to have been made or changed since the survey began. A time
// in the future only shows that a clock is wrong.
fn Listing.is_latecomer(self) -> Bool {
  @walker.changed_at() is some(time) and @started_at < time <= FileTime.of(Clock.now())
}

fn Listing.visit_folder(edit self, purpose: Purpose) {
  if purpose.may_skip and @branches.skip(@walker.path, @batch.window) { return }
  if @walker.enter() { @branches.enter() }
}

fn Listing.leave_folder(edit self) {
  change = @branches.leave(@walker.path, @progress.pass) else return
  @folder_notes.add_changed(@format, @walker.path, change)
}
