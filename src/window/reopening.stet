// Making a new window in an old one's place, and first clearing that in steps if it's large.
part of window

// A change needs a KB or two of memory for each row that it edits, so a window that has more rows
// than this to replace is cleared in steps.
const rows_per_step = 250

// Forgets every call, and becomes the window that has `now` in it and follows `last`, whose
// sponsors it keeps, and whose limits too unless they've lapsed.
pub fn Window.reopen(edit self, last: Window, now: Moment, plan: Plan, hash_key: HashKey) {
  claim if last.is_valid() { @is_valid() }
  claim @places == plan.list_places and @sketch.page_count == plan.sketch_pages
  claim @sketch.has_hash_key(hash_key) and @is_timed_from(now, plan.window_length, last)
  claim @starts <= now and (now < @ends or not is_on_clock(now.micros() + 1))
  claim if last.ends <= now { last.ends <= @starts }
  claim @length_micros() <= plan.window_length.micros()
  claim every caller: Caller { @usage(caller).counted == 0 and @usage(caller).estimate == 0 }
  claim every caller: Caller { @usage(caller).tier is not :listed }
  claim every caller: Caller {
    (@usage(caller).tier is :sponsor) == (last.usage(caller).tier is :sponsor)
  }

  claim every caller: Caller {
    @usage(caller).own_limit == limit_carried_to(@starts, last.usage(caller).own_limit)
  }

  aligned = now.round_down(plan.window_length)

  // If the length was changed, `aligned` may be inside the last window.
  @starts = if last.ends <= now { max(aligned, last.ends) } else { aligned }
  @ends = aligned + plan.window_length
  @sketch.reset(plan.sketch_pages, hash_key)
  @places = plan.list_places
  @listed.clear()
  @limited.clear()
  @renew_sponsors(@stale_sponsors(last, none), last)
  limited_names = last.limited_names()
  for done, name in limited_names {
    invariant every caller: Caller {
      carried = limit_carried_to(@starts, last.limited.row(caller)?.limit)
      @limited.row(caller)
        == if limited_names[..done].has(caller) and carried is some(limit) {
          some(Limited { limit })
        } else {
          none
        }
    }

    limit = last.limited_row(name).limit
    if not limit.lapses_by(@starts) { @limited.put(name, Limited { limit }) }
  }
}

// Returns whether `reopen` would have too many rows to replace for one change.
pub fn Window.needs_clearing(self, last: Window) -> Bool {
  rows = @sketch.stored_pages() + @listed.size() + @limited.size()
  rows > rows_per_step or @stale_sponsors(last, rows_per_step).size >= rows_per_step
}

// Gives this window up, and does one step of the work that `reopen` would have.
pub fn Window.clear_some(edit self, last: Window) {
  claim @is_given_up(old self)
  claim if (old self).is_valid() { @is_valid() }

  @starts = Moment.epoch()
  @ends = Moment.epoch()
  if @sketch.stored_pages() > 0 {
    @sketch.drop_pages(rows_per_step)
  } else if @listed.size() > 0 {
    _ = @listed.remove_range(:all, rows_per_step)
  } else if @limited.size() > 0 {
    _ = @limited.remove_range(:all, rows_per_step)
  } else {
    @renew_sponsors(@stale_sponsors(last, rows_per_step), last)
  }
}

// Returns up to `max_rows` of the callers whose rows as sponsors aren't yet as a new window needs
// them.
fn Window.stale_sponsors(self, last: Window, max_rows: Size?) -> List<Caller> {
  claim every caller: Caller {
    max_rows is not none
      or result.has(caller)
      or @sponsors.row(caller) == last.next_sponsor_row(caller)
  }

  var stale = List<Caller>()
  for row in @sponsors.all() {
    invariant every caller: Caller {
      @sponsors.row(caller) is none
        or stale.has(caller)
        or @sponsors.row(caller) == last.next_sponsor_row(caller)
        or _rest.rows_left().has(caller)
    }

    if max_rows == stale.size { return stale }
    if row.value() != Tally {} or not last.sponsors.has(row.key()) { stale.push(row.key()) }
  }

  for row in last.sponsors.all() {
    invariant every caller: Caller {
      stale.has(caller)
        or @sponsors.row(caller) == last.next_sponsor_row(caller)
        or (@sponsors.row(caller) is none and _rest.rows_left().has(caller))
    }

    if max_rows == stale.size { return stale }
    if not @sponsors.has(row.key()) { stale.push(row.key()) }
  }

  stale
}

fn Window.renew_sponsors(edit self, names: [Caller], last: Window) {
  claim identical(self, Window { ..old self, sponsors: @sponsors })
  claim every caller: Caller {
    @sponsors.row(caller)
      == if names.has(caller) { last.next_sponsor_row(caller) } else { old @sponsors.row(caller) }
  }

  for name in names {
    if last.sponsors.has(name) { @sponsors.put(name, Tally {}) } else { @sponsors.remove(name) }
  }
}

// Returns just what `reopen` takes from the last window, and no sponsor other than `caller`.
pub fn Window.with_sponsor_alone(self, caller: Caller?) -> Window {
  claim result.ends == @ends and if @is_valid() { result.is_valid() }
  claim every other: Caller {
    if @is_valid() {
      result.usage(other).own_limit == @usage(other).own_limit
        and (result.usage(other).tier is :sponsor)
          == (caller == other and @usage(other).tier is :sponsor)
    }
  }

  var sponsors: Tallies = store.Table()
  if caller is some(name) and @sponsors.get(name) is some(tally) { sponsors.put(name, tally) }
  Window { ends: @ends, sponsors, limited: copy @limited }
}
