// The calls of one stretch of time: a sketch for the crowd, an exact list for the few callers who
// appear to be near the limit, and an exact count for each sponsor and each caller with a limit of
// their own.
part window/specs

import server/store
import ./plan { Limit, Places, Plan, WindowLength }
import ./sketch { Count, HashKey, Sketch }
import ./usage { Caller, Calls, OwnLimit, Tier, Usage, limit_carried_to }

pub const max_sponsors = 10_000
pub const max_limits = 1000  // One change to the store carries them all into a new window.

// A change needs a KB or two of memory for each row that it edits, so a window that has more rows
// than this to replace is cleared in steps.
const rows_per_step = 250

pub type LimitOutcome = set | is_sponsor | too_many

data Tally {
  counted: Count = 0,   // the calls since the tally began
  estimate: Count = 0,  // those, and the caller's estimate until then
  crowd: Count = 0,     // how much of that earlier estimate a stranger would have had too
}

// How heavy the caller is. In a crowded sketch an estimate is mostly other people's calls, so
// comparing estimates would put whoever came last above those who really call the most.
fn Tally.weight(self) -> Count { max(@estimate - @crowd, @counted) }

fn Tally.add(edit self, calls: Calls) {
  @counted += calls
  @estimate += calls
}

fn Tally.take_off(edit self, calls: Calls) {
  @counted = max(@counted - calls, 0)
  @estimate = max(@estimate - calls, 0)
}

fn Tally.usage(self, tier: Tier) -> Usage { Usage { tier, counted: @counted, estimate: @estimate } }

data ByWeight { weight: store.Index<Int> }

ByWeight is store.Indexes<Caller, Tally> {
  fn add_keys(edit self, _caller: Caller, tally: Tally) { @weight.add(tally.weight()) }
}

type Tallies = store.Table<Caller, Tally, store.InMemory, ByWeight>

data Limited { limit: OwnLimit, tally: Tally = Tally {} }

fn Limited.usage(self) -> Usage { Usage { ..@tally.usage(:limited), own_limit: @limit } }

ByWeight is store.Indexes<Caller, Limited> {
  fn add_keys(edit self, _caller: Caller, row: Limited) { @weight.add(row.tally.weight()) }
}

pub type Window {
  pub readonly starts: Moment = Moment.epoch(),
  pub readonly ends: Moment = Moment.epoch(),
  pub readonly sketch: Sketch = Sketch(),
  pub readonly places: Places = 1,
  listed: Tallies = store.Table(),
  sponsors: Tallies = store.Table(),  // Every sponsor has a row, even before they call.
  limited: store.Table<Caller, Limited, store.InMemory, ByWeight> = store.Table(),  // So do these.
}

pub Window is store.Tables

pub fn Window.new() -> Window { Window {} }

// A window has no times until its first turn, or while it's being cleared.
pub fn Window.was_opened(self) -> Bool { @starts != Moment.epoch() or @ends != Moment.epoch() }

pub fn Window.is_longer_than(self, length: WindowLength) -> Bool {
  claim result == (@length_micros() > length.micros())

  @ends - @starts > length
}

// Returns whether the clock is in this window, and the settings still allow one of its length.
pub fn Window.suits(self, now: Moment, plan: Plan) -> Bool {
  claim result == (@starts <= now < @ends and @length_micros() <= plan.window_length.micros())

  @starts <= now < @ends and not @is_longer_than(plan.window_length)
}

// Returns whether a call at `now` belongs in another window. A clock that's set back a little
// doesn't end this one. One that's set back by more than its length does, or else a clock that was
// briefly years ahead would keep callers at their limit for years.
pub fn Window.is_over(self, now: Moment) -> Bool {
  claim result == not @takes_calls_at(now)

  now >= @ends or now < @starts - (@ends - @starts)
}

// Ends it now. If the clock has been set back to before its start, that leaves it no length.
pub fn Window.cut_short(edit self, now: Moment) {
  claim @is_cut_from(old self, now)

  @starts = min(@starts, now)
  @ends = now
}

// Carries on with its counts after `last` was current for a while, and takes that one's sponsors
// and limits.
pub fn Window.resume(edit self, last: Window) {
  claim @has_shape_of(old self)
  claim if (old self).is_valid() and last.is_valid() {
    @is_valid() and every caller: Caller { @resumes_for(caller, old self, last) }
  }

  // Sponsors come first, so that a limited caller who has become one keeps their count.
  @take_sponsors_of(last)
  @take_limits_of(last)
}

fn Window.take_sponsors_of(edit self, last: Window) {
  claim @has_shape_of(old self)
  claim if (old self).is_valid() {
    @is_valid() and every caller: Caller {
      was = (old self).usage(caller)
      @keeps_bounds_of(old self, caller)
        and if last.usage(caller).tier is :sponsor {
          @usage(caller).tier is :sponsor
            and (was.tier is :estimated or @usage(caller) == was.as_sponsor())
        } else if was.tier is :listed | :limited {
          @usage(caller) == was
        } else {
          @usage(caller).tier is :estimated
        }
    }
  }

  ended = @sponsor_names().filter(name => not last.sponsors.has(name))
  for done, name in ended {
    invariant if (old self).is_valid() {
      @is_valid() and every caller: Caller {
        @keeps_bounds_of(old self, caller)
          and if ended[..done].has(caller) {
            @usage(caller).tier is :estimated
          } else {
            @keeps_tally_of(old self, caller)
          }
      }
    }

    _ = @remove_sponsor(name)
  }

  spec between = self
  names = last.sponsor_names()
  for done, name in names {
    invariant every caller: Caller {
      @usage(caller)
        == if names[..done].has(caller) {
          between.usage(caller).as_sponsor()
        } else {
          between.usage(caller)
        }
    }

    @make_sponsor(name)
  }
}

fn Window.take_limits_of(edit self, last: Window) {
  spec is_ready = (old self).is_valid() and every caller: Caller {
    last.limited.row(caller) is none or (old self).usage(caller).tier is not :sponsor
  }

  claim @has_shape_of(old self)
  claim if is_ready {
    @is_valid() and every caller: Caller {
      was = (old self).usage(caller)
      @keeps_bounds_of(old self, caller)
        and if last.limited.row(caller) is some(row) {
          @usage(caller).own_limit == row.limit
            and (was.tier is :estimated or @usage(caller) == was.as_limited(row.limit))
        } else if was.tier is :limited {
          @usage(caller).tier is :estimated
        } else {
          @usage(caller).tier == was.tier and (was.tier is :estimated or @usage(caller) == was)
        }
    }
  }

  ended = @limited_names().filter(name => not last.limited.has(name))
  for done, name in ended {
    invariant if is_ready {
      @is_valid() and every caller: Caller {
        @keeps_bounds_of(old self, caller)
          and if ended[..done].has(caller) {
            @usage(caller).tier is :estimated
          } else {
            @keeps_tally_of(old self, caller)
          }
      }
    }

    _ = @remove_limit(name)
  }

  spec between = self
  names = last.limited_names()
  for done, name in names {
    invariant if is_ready {
      @is_valid() and every caller: Caller {
        @usage(caller)
          == if names[..done].has(caller) {
            between.usage(caller).as_limited(last.limited.row(caller)?.limit)
          } else {
            between.usage(caller)
          }
      }
    }

    @make_limited(name, last.limited_row(name).limit)
  }
}

// Forgets every call, and becomes the window that has `now` in it and follows `last`, whose
// sponsors it keeps, and whose limits too unless they've lapsed.
pub fn Window.reopen(edit self, last: Window, now: Moment, plan: Plan, key: HashKey) {
  claim if last.is_valid() { @is_valid() }
  claim @places == plan.list_places and @sketch.page_count == plan.sketch_pages
  claim @sketch.has_key(key) and @is_timed_from(now, plan.window_length, last)
  claim @starts <= now and (now < @ends or not is_on_clock(now.micros() + 1))
  claim if last.ends <= now { last.ends <= @starts }
  claim @length_micros() <= plan.window_length.micros()
  claim every caller: Caller { @usage(caller).counted == 0 and @usage(caller).estimate == 0 }
  claim every caller: Caller { @usage(caller).tier is not :listed }
  claim every caller: Caller {
    (@usage(caller).tier is :sponsor) == (last.usage(caller).tier is :sponsor)
  }

  claim every caller: Caller {
    @usage(caller).own_limit == limit_carried_to(@starts, last.usage(caller).own_limit)
  }

  aligned = now.round_down(plan.window_length)

  // If the length was changed, `aligned` may be inside the last window.
  @starts = if last.ends <= now { max(aligned, last.ends) } else { aligned }
  @ends = aligned + plan.window_length
  @sketch.reset(plan.sketch_pages, key)
  @places = plan.list_places
  @listed.clear()
  @limited.clear()
  @renew_sponsors(@stale_sponsors(last, none), last)
  limited_names = last.limited_names()
  for done, name in limited_names {
    invariant every caller: Caller {
      carried = limit_carried_to(@starts, last.limited.row(caller)?.limit)
      @limited.row(caller)
        == if limited_names[..done].has(caller) and carried is some(limit) {
          some(Limited { limit })
        } else {
          none
        }
    }

    limit = last.limited_row(name).limit
    if not limit.lapses_by(@starts) { @limited.put(name, Limited { limit }) }
  }
}

// Returns whether `reopen` would have too many rows to replace for one change.
pub fn Window.needs_clearing(self, last: Window) -> Bool {
  rows = @sketch.stored_pages() + @listed.size() + @limited.size()
  rows > rows_per_step or @stale_sponsors(last, rows_per_step).size >= rows_per_step
}

// Gives this window up, and does one step of the work that `reopen` would have.
pub fn Window.clear_some(edit self, last: Window) {
  claim @is_given_up(old self)
  claim if (old self).is_valid() { @is_valid() }

  @starts = Moment.epoch()
  @ends = Moment.epoch()
  if @sketch.stored_pages() > 0 {
    @sketch.drop_pages(rows_per_step)
  } else if @listed.size() > 0 {
    _ = @listed.remove_range(:all, rows_per_step)
  } else if @limited.size() > 0 {
    _ = @limited.remove_range(:all, rows_per_step)
  } else {
    @renew_sponsors(@stale_sponsors(last, rows_per_step), last)
  }
}

// Returns up to `limit` of the callers whose rows as sponsors aren't yet as a new window needs
// them.
fn Window.stale_sponsors(self, last: Window, limit: Size?) -> List<Caller> {
  claim every caller: Caller {
    limit is not none
      or result.has(caller)
      or @sponsors.row(caller) == last.next_sponsor_row(caller)
  }

  var stale = List<Caller>()
  for row in @sponsors.all() {
    invariant every caller: Caller {
      @sponsors.row(caller) is none
        or stale.has(caller)
        or @sponsors.row(caller) == last.next_sponsor_row(caller)
        or _rest.rows_left().has(caller)
    }

    if limit == stale.size { return stale }
    if row.value() != Tally {} or not last.sponsors.has(row.key()) { stale.push(row.key()) }
  }

  for row in last.sponsors.all() {
    invariant every caller: Caller {
      stale.has(caller)
        or @sponsors.row(caller) == last.next_sponsor_row(caller)
        or (@sponsors.row(caller) is none and _rest.rows_left().has(caller))
    }

    if limit == stale.size { return stale }
    if not @sponsors.has(row.key()) { stale.push(row.key()) }
  }

  stale
}

fn Window.renew_sponsors(edit self, names: [Caller], last: Window) {
  claim identical(self, Window { ..old self, sponsors: @sponsors })
  claim every caller: Caller {
    @sponsors.row(caller)
      == if names.has(caller) { last.next_sponsor_row(caller) } else { old @sponsors.row(caller) }
  }

  for name in names {
    if last.sponsors.has(name) { @sponsors.put(name, Tally {}) } else { @sponsors.remove(name) }
  }
}

// Returns just what `reopen` takes from the last window, and no sponsor other than `caller`.
pub fn Window.with_sponsor_alone(self, caller: Caller?) -> Window {
  claim result.ends == @ends and if @is_valid() { result.is_valid() }
  claim every other: Caller {
    if @is_valid() {
      result.usage(other).own_limit == @usage(other).own_limit
        and (result.usage(other).tier is :sponsor)
          == (caller == other and @usage(other).tier is :sponsor)
    }
  }

  var sponsors: Tallies = store.Table()
  if caller is some(name) and @sponsors.get(name) is some(tally) { sponsors.put(name, tally) }
  Window { ends: @ends, sponsors, limited: copy @limited }
}

pub fn Window.usage(self, caller: Caller) -> Usage {
  if @sponsors.get(caller) is some(tally) { return tally.usage(:sponsor) }
  if @limited.get(caller) is some(row) { return row.usage() }
  if @listed.get(caller) is some(tally) { return tally.usage(:listed) }
  Usage { tier: :estimated, counted: 0, estimate: @sketch.estimate(caller) }
}

pub fn Window.weight(self, caller: Caller) -> Count {
  claim @usage(caller).counted <= result

  @tally(caller).weight()
}

// Returns what's known of the caller's calls, wherever they're counted.
fn Window.tally(self, caller: Caller) -> Tally {
  @sponsors.get(caller)
    else @limited.get(caller)?.tally
    else @listed.get(caller)
    else @new_tally(caller)
}

// Returns the tally that a caller who is only in the sketch would begin with.
fn Window.new_tally(self, caller: Caller) -> Tally {
  Tally { estimate: @sketch.estimate(caller), crowd: @sketch.crowd_around(caller) }
}

// Counts calls, even ones that will be refused. A caller who `was_heavy` in the last window is
// listed without having to near the limit again.
pub fn Window.record(edit self, caller: Caller, calls: Calls, near_limit: Limit, was_heavy: Bool) {
  spec was = (old self).usage(caller)
  spec is_heavy = was_heavy or was.estimate + calls >= near_limit
  claim @usage(caller).adds_calls_to(was, calls)
  claim if is_heavy and (old self).has_place_for((old self).weight(caller) + calls) {
    @usage(caller).tier is not :estimated
  }

  claim if not is_heavy { @usage(caller).tier == was.tier }
  claim every other: Caller { other == caller or @keeps_bounds_of(old self, other) }
  claim every other: Caller {
    if (old self).is_valid() and other != caller {
      @keeps_tally_of(old self, other) or @has_displaced(old self, other, newcomer: caller)
    }
  }

  claim @listed_count() >= (old self).listed_count()
  claim if (old self).is_valid() { @is_valid() }

  if @sponsors.update(caller, tally => tally.add(calls)) { return }
  if @limited.update(caller, row => row.tally.add(calls)) { return }
  if @listed.update(caller, tally => tally.add(calls)) { return }

  var tally = @new_tally(caller)
  tally.add(calls)
  if (was_heavy or tally.estimate >= near_limit) and @make_room(tally.weight()) {
    @listed.insert(caller, tally)
  } else {
    @sketch.raise(caller, tally.estimate)
  }
}

// Returns whether the list has a place for a newcomer of this weight. If it's full, they can
// take the lightest caller's, but only by being twice as heavy. Without that margin, callers of
// equal weight would push each other out in turn, and none would be counted long enough to refuse.
fn Window.make_room(edit self, weight: Count) -> Bool {
  claim if (old self).has_place_for(weight) { result }
  claim if not result { identical(self, old self) }
  claim every other: Caller {
    if (old self).is_valid() and @listed.row(other) != (old self).listed.row(other) {
      (old self).is_lightest(other) and weight >= 2 * (old self).weight(other)
    }
  }

  if @listed.size() < @places { return true }

  [lightest] = @listed.all_by(it => it.weight).limit(1).keys() else panic("the list is full")
  tally = @listed.get(lightest) else panic("the index has only listed callers")
  if weight / 2 < tally.weight() { return false }

  // The sketch hasn't seen the calls that were counted on the list.
  @sketch.raise(lightest, tally.estimate)
  @listed.remove(lightest)
  true
}

// Takes calls off a caller who is counted exactly. Anyone else keeps their estimate, since the
// sketch can't tell whose calls a counter holds, and lowering one could underestimate another
// caller.
pub fn Window.refund(edit self, caller: Caller, calls: Calls) {
  claim @takes_calls_off(old self, caller, calls)
  claim identical(@sketch, old @sketch)
  claim if (old self).is_valid() { @is_valid() }

  if @sponsors.update(caller, tally => tally.take_off(calls)) { return }
  if @limited.update(caller, row => row.tally.take_off(calls)) { return }
  _ = @listed.update(caller, tally => tally.take_off(calls))
}

pub fn Window.is_within_size(self) -> Bool {
  @sketch.stored_pages() <= @sketch.page_count and @listed.size() <= @places
}

pub fn Window.listed_count(self) -> Size {
  claim result == @listed.entries().size

  @listed.size()
}

// Returns up to `limit` exactly counted callers who have called, heaviest first.
pub fn Window.heaviest(self, limit: Size) -> List<(Caller, Usage)> {
  top_limited = @limited.all_by(it => it.weight).reversed().limit(limit).keys()
  callers = top_of(@listed, limit) + top_of(@sponsors, limit) + top_limited
  var ranked = callers.map(caller => (copy caller, @usage(caller)))
  ranked.retain(((_, usage)) => usage.estimate > 0)
  ranked.sort_by(((caller, _)) => -@weight(caller))
  ranked.truncate(limit)
  ranked
}

fn top_of(tallies: Tallies, limit: Size) -> List<Caller> {
  tallies.all_by(it => it.weight).reversed().limit(limit).keys()
}

pub fn Window.sponsor_names(self) -> List<Caller> {
  claim every caller: Caller { result.has(caller) == (@sponsors.row(caller) is not none) }

  @sponsors.all().keys()
}

// Returns false if there are too many sponsors. The caller keeps what's known of their calls, and
// loses any limit of their own.
pub fn Window.add_sponsor(edit self, caller: Caller) -> Bool {
  claim result == (@usage(caller).tier is :sponsor)
  claim result == (old self).can_sponsor(caller)
  claim if result { @adds_sponsor_to(old self, caller) } else { identical(self, old self) }
  claim if (old self).is_valid() { @is_valid() }

  if not @sponsors.has(caller) and @sponsors.size() >= max_sponsors { return false }
  @make_sponsor(caller)
  true
}

fn Window.make_sponsor(edit self, caller: Caller) {
  claim @adds_sponsor_to(old self, caller)
  claim if (old self).is_valid() { @is_valid() }

  if @sponsors.has(caller) { return }
  tally = @tally(caller)
  @listed.remove(caller)
  @limited.remove(caller)
  @sponsors.insert(caller, tally)
}

// Returns false if they aren't a sponsor. Their calls go to the sketch and not the list, so that
// those they made as a sponsor never count toward a refusal.
pub fn Window.remove_sponsor(edit self, caller: Caller) -> Bool {
  claim result == ((old self).usage(caller).tier is :sponsor)
  claim if not result { identical(self, old self) }
  claim if (old self).is_valid() {
    @is_valid() and (not result or @drops_tally_of(old self, caller))
  }

  tally = @sponsors.get(caller) else return false
  @sketch.raise(caller, tally.estimate)
  @sponsors.remove(caller)
  true
}

// Gives the caller a limit, or replaces the one that they have. They keep what's known of their
// calls.
pub fn Window.set_limit(edit self, caller: Caller, limit: OwnLimit) -> LimitOutcome {
  claim result == (old self).outcome_of_limiting(caller)
  claim if result is :set {
    @adds_limit_to(old self, caller, limit)
  } else {
    identical(self, old self)
  }

  claim if (old self).is_valid() { @is_valid() }

  if @sponsors.has(caller) { return :is_sponsor }
  if not @limited.has(caller) and @limited.size() >= max_limits { return :too_many }
  @make_limited(caller, limit)
  :set
}

fn Window.make_limited(edit self, caller: Caller, limit: OwnLimit) {
  claim if (old self).usage(caller).tier is not :sponsor {
    @adds_limit_to(old self, caller, limit) and if (old self).is_valid() { @is_valid() }
  }

  tally = @tally(caller)
  @listed.remove(caller)
  @limited.put(caller, Limited { limit, tally })
}

// Returns false if they have no limit. Their calls go to the sketch, as a former sponsor's do.
pub fn Window.remove_limit(edit self, caller: Caller) -> Bool {
  claim if not result { identical(self, old self) }
  claim if (old self).is_valid() {
    result == ((old self).usage(caller).tier is :limited)
      and @is_valid()
      and (not result or @drops_tally_of(old self, caller))
  }

  row = @limited.get(caller) else return false
  @sketch.raise(caller, row.tally.estimate)
  @limited.remove(caller)
  true
}

fn Window.limited_names(self) -> List<Caller> {
  claim every caller: Caller { result.has(caller) == (@limited.row(caller) is not none) }

  @limited.all().keys()
}

fn Window.limited_row(self, caller: Caller) -> Limited {
  @limited.get(caller) else panic("the caller has a limit")
}

// Returns each limited caller, in byte order of name, with their limit and exact count.
pub fn Window.limits(self) -> List<(Caller, OwnLimit, Count)> {
  @limited.all().to_list().map(((caller, row)) => (copy caller, row.limit, row.tally.counted))
}
