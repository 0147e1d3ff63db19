// The meter: the current window and the one before it. They take turns, so each new window takes
// over the space of the older one.
import server/store
import ./plan { Plan }
import ./sketch { HashKey }
import ./usage { Caller, Calls, OwnLimit, Usage, limit_carried_to }
import ./window { LimitOutcome, Window }

pub type Meter {
  // The store can't move a table to another field, so the windows stay put and a flag changes.
  pub readonly even: Window = Window(),
  pub readonly odd: Window = Window(),
  is_odd: Bool = false,
}

pub Meter is store.Tables

pub fn Meter.new() -> Meter { Meter {} }

pub fn Meter.current(self) -> read Window {
  if @is_odd { @odd } else { @even }
}

pub fn Meter.previous(self) -> read Window {
  if @is_odd { @even } else { @odd }
}

pub spec fn Meter.is_valid(self) -> Bool { @even.is_valid() and @odd.is_valid() }

// The previous window is untouched, and the current one has the same times and size.
pub spec fn Meter.changes_only_counts_of(self, before: Meter) -> Bool {
  identical(@previous(), before.previous()) and @current().has_shape_of(before.current())
}

pub spec fn Meter.only_cuts_short(self, before: Meter, now: Moment) -> Bool {
  @is_odd == before.is_odd
    and identical(@previous(), before.previous())
    and @current().is_cut_from(before.current(), now)
}

// No change forgets a call, except by a refund, or by ending a window, which is then kept with all
// of its counts. One that isn't over is cut short first, and if a new one begins at once, that's
// shorter.
pub spec fn Meter.follows(self, before: Meter, now: Moment) -> Bool {
  was = before.current()
  if not was.takes_calls_at(now) {
    identical(@previous(), was) and @current().starts <= now
  } else if @is_odd != before.is_odd {
    @previous().is_cut_from(was, now)
      and @current().starts <= now
      and @current().length_micros() < was.length_micros()
  } else if @current().ends != was.ends {
    @only_cuts_short(before, now)
  } else {
    @changes_only_counts_of(before) and @current().keeps_calls_of(was)
  }
}

// Whatever the clock has said meanwhile, the calls of the window that it's in now are kept. But
// the previous window may make way for a shorter one.
pub spec fn Meter.remembers(self, before: Meter, now: Moment) -> Bool {
  (@even.remembers(before.even, now) and @odd.remembers(before.odd, now))
    or (@previous().remembers(before.current(), now)
      and @current().length_micros() < before.previous().length_micros())
}

// The current window is over, and the one before it is being cleared for the next.
pub spec fn Meter.only_clears(self, before: Meter, now: Moment) -> Bool {
  @is_odd == before.is_odd
    and identical(@current(), before.current())
    and not @current().takes_calls_at(now)
    and @previous().is_given_up(before.previous())
}

type Destination = current | previous | new

// Returns the window that a write belongs in. If the clock was wrong for a while, and is now back
// in the previous window, that one carries on if it isn't too long.
fn Meter.destination(self, now: Moment, plan: Plan) -> Destination {
  if @current().status(now, plan) is :running { return :current }
  if @previous().suits(now, plan) { :previous } else { :new }
}

// Cuts the current window short if it's longer than the plan's, and returns whether it did. That
// leaves it over, for `advance` to replace.
pub fn Meter.shorten(edit self, now: Moment, plan: Plan) -> Bool {
  spec was = (old self).current()
  claim result == (was.takes_calls_at(now) and was.length_micros() > plan.window_length.micros())
  claim if result { @only_cuts_short(old self, now) } else { identical(self, old self) }
  claim if (old self).is_valid() { @is_valid() }

  if @current().status(now, plan) is not :too_long { return false }
  @current_to_edit().cut_short(now)
  true
}

// Makes a write's destination the current window. Each new one has a new hash key, so callers who
// shared counters in one window are unlikely to in the next.
pub fn Meter.advance(edit self, now: Moment, plan: Plan, hash_key: HashKey) {
  spec was = (old self).current()
  spec earlier = (old self).previous()
  spec is_over = not was.carries_on(now, plan)
  spec is_cut = is_over and was.takes_calls_at(now)
  spec is_back = is_over and earlier.suits(now, plan)
  spec is_new = is_over and not is_back
  claim if not is_over { identical(self, old self) }
  claim if is_over and not is_cut { identical(@previous(), was) }
  claim if is_cut { @previous().is_cut_from(was, now) }
  claim @current().length_micros() <= plan.window_length.micros()
  claim if is_new { @current().sketch.has_hash_key(hash_key) }
  claim if is_new {
    @current().places == plan.list_places and @current().sketch.page_count == plan.sketch_pages
  }

  // These say when the new window starts and ends, and that it doesn't overlap the last.
  claim if is_new {
    @current().is_timed_from(now, plan.window_length, last: @previous())
  }

  claim if is_new {
    @current().starts <= now
      and if @previous().ends <= now { @previous().ends <= @current().starts }
  }

  claim if window.is_on_clock(now.micros() + 1) { now < @current().ends }
  claim if is_new {
    every caller: Caller {
      @current().usage(caller).estimate == 0
        and @current().usage(caller).counted == 0
        and @current().usage(caller).tier is not :listed
        and (@current().usage(caller).tier is :sponsor) == (was.usage(caller).tier is :sponsor)
    }
  }

  claim if is_new {
    every caller: Caller {
      @current().usage(caller).own_limit
        == limit_carried_to(@current().starts, was.usage(caller).own_limit)
    }
  }

  claim if is_back { @current().has_shape_of(earlier) }
  claim if is_back and (old self).is_valid() {
    every caller: Caller { @current().resumes_for(caller, before: earlier, last: was) }
  }

  claim if (old self).is_valid() { @is_valid() }

  destination = @destination(now, plan)
  if destination is :current { return }

  _ = @shorten(now, plan)
  if destination is :previous {
    if @is_odd { @even.resume(@odd) } else { @odd.resume(@even) }
  } else {
    if @is_odd {
      @even.reopen(@odd, now, plan, hash_key)
    } else {
      @odd.reopen(@even, now, plan, hash_key)
    }
  }

  @is_odd = not @is_odd
}

// Returns whether `advance` would begin a new window.
pub fn Meter.is_due_for_new(self, now: Moment, plan: Plan) -> Bool {
  claim result == not (@current().carries_on(now, plan) or @previous().suits(now, plan))

  @destination(now, plan) is :new
}

// Returns whether `advance` would begin a new window, and has too much to clear for one change.
pub fn Meter.needs_clearing(self, now: Moment, plan: Plan) -> Bool {
  @is_due_for_new(now, plan) and @previous().needs_clearing(@current())
}

// Does one step of the work that `advance` would have, and returns false if no more are needed.
pub fn Meter.make_way(edit self, now: Moment, plan: Plan) -> Bool {
  claim if not result {
    identical(self, old self)
  } else if (old self).current().takes_calls_at(now) {
    @only_cuts_short(old self, now)
  } else {
    @only_clears(old self, now) and not (old self).previous().suits(now, plan)
  }

  claim if (old self).is_valid() { @is_valid() }

  if @shorten(now, plan) { return true }
  if not @needs_clearing(now, plan) { return false }
  if @is_odd { @even.clear_some(@odd) } else { @odd.clear_some(@even) }
  true
}

// Does what `advance` does, to a copy that won't be saved, but in little memory: a new window gets
// new tables, and no sponsor other than the caller that it's `about`. It's for whatever
// needs a whole meter, as a read does. To ask only whether one caller is refused, use `refuses`.
pub fn Meter.preview(edit self, about: Caller?, now: Moment, plan: Plan, hash_key: HashKey) {
  if not @is_due_for_new(now, plan) { return @advance(now, plan, hash_key) }

  _ = @shorten(now, plan)
  var next = Window()
  next.reopen(@current().with_sponsor_alone(about), now, plan, hash_key)
  @is_odd = not @is_odd
  if @is_odd { @odd = next } else { @even = next }
}

// Returns whether the caller is already over their limit in the window that `advance` would leave
// current. A `preview` would give the same answer, but it goes through every limit, and in a window
// that carries on, every sponsor too. Reports with no room for their keys come in floods, and save
// nothing, so each would do all of that again. This only looks up one caller.
pub fn Meter.refuses(self, caller: Caller, now: Moment, plan: Plan) -> Bool {
  match @destination(now, plan) {
    :current => @current().usage(caller).is_refused(plan.free_limit)
    :previous => @refuses_on_resuming(caller, plan)
    :new => false
  }
}

// The previous window would carry on with its own counts, but this one's sponsors and limits.
fn Meter.refuses_on_resuming(self, caller: Caller, plan: Plan) -> Bool {
  usage = @current().usage(caller)
  earlier = @previous().usage(caller)
  match (earlier.tier, usage.tier) {
    (:listed, :estimated | :listed) => earlier.is_refused(plan.free_limit)
    (:listed | :limited, :limited) =>
      Usage { ..usage, counted: earlier.counted }.is_refused(plan.free_limit)
    else => false
  }
}

pub fn Meter.record(edit self, caller: Caller, calls: Calls, plan: Plan) {
  spec was = (old self).current()
  spec estimate = was.usage(caller).estimate + calls
  spec is_heavy = max(estimate, (old self).previous().usage(caller).estimate) >= plan.near_limit
  claim @current().usage(caller).adds_calls_to(was.usage(caller), calls)

  // A caller who is near the limit, or was in the last window, is listed if a place is free or if
  // they're twice as heavy as someone who has one. Nobody else is.
  claim if is_heavy and was.has_place_for(was.weight(caller) + calls) {
    @current().usage(caller).tier is not :estimated
  }

  claim if not is_heavy { @current().usage(caller).tier == was.usage(caller).tier }

  claim every other: Caller { other == caller or @current().keeps_bounds_of(was, other) }
  claim every other: Caller {
    if was.is_valid() and other != caller {
      @current().keeps_tally_of(was, other)
        or @current().has_displaced(was, other, newcomer: caller)
    }
  }

  claim @current().listed_count() >= was.listed_count()  // So at most one caller is displaced.
  claim @changes_only_counts_of(old self)
  claim if (old self).is_valid() { @is_valid() }

  was_heavy = @previous().usage(caller).estimate >= plan.near_limit
  @current_to_edit().record(caller, calls, plan.near_limit, was_heavy)
}

pub fn Meter.refund(edit self, caller: Caller, calls: Calls) {
  claim @current().takes_calls_off((old self).current(), caller, calls)
  claim @changes_only_counts_of(old self)
  claim if (old self).is_valid() { @is_valid() }

  @current_to_edit().refund(caller, calls)
}

pub fn Meter.add_sponsor(edit self, caller: Caller) -> Bool {
  spec was = (old self).current()
  claim result == was.can_sponsor(caller)
  claim if result { @current().adds_sponsor_to(was, caller) } else { identical(self, old self) }
  claim @changes_only_counts_of(old self)
  claim if (old self).is_valid() { @is_valid() }

  @current_to_edit().add_sponsor(caller)
}

pub fn Meter.remove_sponsor(edit self, caller: Caller) -> Bool {
  spec was = (old self).current()
  claim result == (was.usage(caller).tier is :sponsor)
  claim if result and was.is_valid() { @current().drops_tally_of(was, caller) }
  claim if not result { identical(self, old self) }
  claim @changes_only_counts_of(old self)
  claim if (old self).is_valid() { @is_valid() }

  @current_to_edit().remove_sponsor(caller)
}

pub fn Meter.set_limit(edit self, caller: Caller, limit: OwnLimit) -> LimitOutcome {
  spec was = (old self).current()
  claim result == was.outcome_of_limiting(caller)
  claim if result is :set {
    @current().adds_limit_to(was, caller, limit)
  } else {
    identical(self, old self)
  }

  claim @changes_only_counts_of(old self)
  claim if (old self).is_valid() { @is_valid() }

  @current_to_edit().set_limit(caller, limit)
}

pub fn Meter.remove_limit(edit self, caller: Caller) -> Bool {
  spec was = (old self).current()
  claim if was.is_valid() { result == (was.usage(caller).tier is :limited) }
  claim if result and was.is_valid() { @current().drops_tally_of(was, caller) }
  claim if not result { identical(self, old self) }
  claim @changes_only_counts_of(old self)
  claim if (old self).is_valid() { @is_valid() }

  @current_to_edit().remove_limit(caller)
}

fn Meter.current_to_edit(self) -> edit Window {
  if @is_odd { @odd } else { @even }
}
