// The promises to callers, proved for every history of changes. The server never runs this. It
// makes the same calls of the meter as main and the routes do, and follows one caller's true count,
// which the meter itself can't afford to keep.
import ./meter { Meter }
import ./plan { Places, Plan }
import ./sketch { HashKey, PageCount }
import ./usage { Caller, Calls, OwnLimit, Usage, limit_carried_to }
import ./window { Window }

pub type Action =
  | report(Caller, Calls)
  | refund(Caller, Calls)  // One for the wrong window saves nothing, so it isn't in a history.
  | add_sponsor(Caller)
  | remove_sponsor(Caller)
  | set_limit(Caller, OwnLimit)
  | remove_limit(Caller)
  | start
  | make_way  // one step of clearing a window, after which the server may stop

// The clock, the settings and the hash key may be anything at each change.
pub data Change { now: Moment, plan: Plan, hash_key: HashKey, action: Action }

// It's a route's change, which is made in the window that has its time.
fn Change.is_a_write(self) -> Bool { @action is not :start | :make_way }

// Returns false if the route would refuse the change, or there's nothing to save.
fn apply(edit meter: Meter, change: Change) -> Bool {
  spec was = (old meter).current()
  spec earlier = (old meter).previous()
  claim if (old meter).is_valid() { meter.is_valid() }
  claim every me: Caller {
    meter.only_clears(old meter, change.now)
      or meter.previous().usage(me)
        == if change.leaves(was) { was.usage(me) } else { earlier.usage(me) }
  }

  claim every me: Caller {
    so_far = if not change.leaves(was) {
      was.usage(me)
    } else if earlier.suits(change.now, change.plan) {
      earlier.usage(me)
    } else {
      Usage { tier: :estimated, counted: 0, estimate: 0 }
    }

    if (old meter).is_valid() {
      meter.current().usage(me).counted <= change.count_for(me, so_far.counted)
        and meter.current().usage(me).estimate >= change.count_for(me, so_far.estimate)
    }
  }

  if change.is_a_write() { meter.advance(change.now, change.plan, change.hash_key) }
  act(edit meter, change)
}

fn act(edit meter: Meter, change: Change) -> Bool {
  claim if change.action is :start {
    identical(meter, old meter) or meter.only_cuts_short(old meter, change.now)
  } else if change.action is :make_way {
    identical(meter, old meter)
      or meter.only_cuts_short(old meter, change.now)
      or meter.only_clears(old meter, change.now)
  } else {
    meter.changes_only_counts_of(old meter)
  }

  claim if (old meter).is_valid() { meter.is_valid() }
  claim every me: Caller {
    if (old meter).is_valid() {
      change.explains(me, (old meter).current().usage(me), meter.current().usage(me), result)
    }
  }

  match change.action {
    :start => meter.shorten(change.now, change.plan)
    :make_way => meter.make_way(change.now, change.plan)
    :report(caller, calls) => {
      meter.record(caller, calls, change.plan)
      true
    }
    :refund(caller, calls) => {
      meter.refund(caller, calls)
      true
    }
    :add_sponsor(caller) => meter.add_sponsor(caller)
    :remove_sponsor(caller) => meter.remove_sponsor(caller)
    :set_limit(caller, limit) => meter.set_limit(caller, limit) is :set
    :remove_limit(caller) => meter.remove_limit(caller)
  }
}

// All that an action can do to me, within a window.
spec fn Change.explains(self, me: Caller, was: Usage, usage: Usage, was_accepted: Bool) -> Bool {
  is_in_sketch = usage.tier is :estimated and usage.estimate >= was.estimate
  match @action {
    :report(caller, calls) if caller == me => usage.adds_calls_to(was, calls)
    :refund(caller, calls) if caller == me => usage.takes_calls_off(was, calls)
    :add_sponsor(caller) if caller == me and was_accepted => usage == was.as_sponsor()
    :set_limit(caller, limit) if caller == me and was_accepted =>
      was.tier is not :sponsor and usage == was.as_limited(limit)
    :remove_sponsor(caller) if caller == me and was.tier is :sponsor =>
      was_accepted and is_in_sketch
    :remove_limit(caller) if caller == me and was.tier is :limited => was_accepted and is_in_sketch
    :report(_, _) => usage == was or (was.tier is :estimated | :listed and is_in_sketch)
    else => usage == was or (was.tier is :estimated and is_in_sketch)
  }
}

// How many calls I've made after a change, if I had made `count`. A refunded one was never made.
spec fn Change.count_for(self, me: Caller, count: Int) -> Int {
  match @action {
    :report(caller, calls) if caller == me => count + calls
    :refund(caller, calls) if caller == me => max(count - calls, 0)
    else => count
  }
}

// A start can cut a window short, but it's the next change that leaves it for another.
spec fn Change.leaves(self, current: Window) -> Bool {
  @is_a_write() and not current.carries_on(@now, @plan)
}

// What I really did in one window, less the calls that were refunded.
spec data Truth {
  calls: Int = 0,
  free_calls: Int = 0,           // those that I made while I wasn't a sponsor
  always_sponsor: Bool = false,  // whether I've been one for the whole window
}

spec fn Truth.fits(self, usage: Usage) -> Bool {
  usage.counted <= @calls <= usage.estimate
    and 0 <= @free_calls
    and (usage.tier is :sponsor or usage.counted <= @free_calls)
    and if @always_sponsor { is_exact(usage, @calls) }
}

pub fn keeps_promises(
  history: [Change],
  me: Caller,
  free_limit: plan.FreeLimit,
) -> ProofOnly<Bool> {
  claim result

  var meter = Meter()
  spec var truth = Truth {}
  spec var earlier_truth = Truth {}  // for the previous window, which the clock may come back to
  spec var is_sponsor = false        // whether I've been named, and not removed since
  for change in history {
    invariant meter.is_valid()
    invariant truth.fits(meter.current().usage(me))
    invariant if meter.previous().has_times() { earlier_truth.fits(meter.previous().usage(me)) }
    invariant is_sponsor == (meter.current().usage(me).tier is :sponsor)

    spec is_over = change.leaves(meter.current())
    spec so_far = if not is_over {
      truth
    } else if meter.previous().suits(change.now, change.plan) {
      earlier_truth
    } else {
      Truth { always_sponsor: true }
    }

    spec was_sponsor = is_sponsor

    // allow(lost-edit): this meter is only for the proof
    was_accepted = apply(edit meter, change)
    spec is_sponsor = is_sponsor or (change.action == :add_sponsor(me) and was_accepted)
    spec is_sponsor = is_sponsor and change.action != :remove_sponsor(me)
    spec earlier_truth = if is_over { truth } else { earlier_truth }
    spec truth = Truth {
      calls: change.count_for(me, so_far.calls),
      free_calls: if was_sponsor and change.action is :report(_, _) {
        so_far.free_calls
      } else {
        change.count_for(me, so_far.free_calls)
      },
      always_sponsor: so_far.always_sponsor and was_sponsor and is_sponsor,
    }
  }

  usage = meter.current().usage(me)
  spec never_underestimated = usage.estimate >= truth.calls
  spec never_wrongly_refused = if usage.is_refused(free_limit) {
    limit = usage.own_limit?.calls else free_limit  // `keeps_my_limit` says what mine is.
    truth.calls > limit and truth.free_calls > limit and not is_sponsor
  }

  spec sponsor_if_named = (usage.tier is :sponsor) == is_sponsor
  spec sponsor_is_exact = if truth.always_sponsor { is_exact(usage, truth.calls) }
  proof_only(
    never_underestimated and never_wrongly_refused and sponsor_if_named and sponsor_is_exact
  )
}

spec fn is_exact(usage: Usage, true_count: Int) -> Bool {
  usage.tier is :sponsor and usage.counted == true_count and usage.estimate == true_count
}

// The limit that I'm left with after a change, if I had `limit`.
spec fn Change.limit_for(self, me: Caller, limit: OwnLimit?, was_accepted: Bool) -> OwnLimit? {
  match @action {
    :set_limit(caller, given) if caller == me and was_accepted => given
    :add_sponsor(caller) if caller == me and was_accepted => none
    :remove_limit(caller) if caller == me => none
    else => limit
  }
}

// I have the last limit that I was given, until it's removed, I'm made a sponsor, or a new window
// starts at or after its `until`. While I have it, I'm refused just when my count is over it.
pub fn keeps_my_limit(
  history: [Change],
  me: Caller,
  free_limit: plan.FreeLimit,
) -> ProofOnly<Bool> {
  claim result

  var meter = Meter()
  spec var limit: OwnLimit? = none
  spec var calls: Int? = none  // my true count, if I've been limited since this window was new
  for change in history {
    invariant meter.is_valid()
    invariant meter.current().usage(me).own_limit == limit
    invariant if calls is some(count) {
      limit is not none and meter.current().usage(me).counted == count
    }

    spec is_over = change.leaves(meter.current())
    spec is_new = is_over and not meter.previous().suits(change.now, change.plan)

    // allow(lost-edit): this meter is only for the proof
    was_accepted = apply(edit meter, change)
    spec carried = if is_new { limit_carried_to(meter.current().starts, limit) } else { limit }

    spec limit = change.limit_for(me, carried, was_accepted)
    spec calls = if carried is none or limit is none {
      none
    } else if is_new {
      some(change.count_for(me, 0))
    } else if not is_over and calls is some(count) {
      some(change.count_for(me, count))
    } else {
      none
    }
  }

  usage = meter.current().usage(me)
  spec lasts = usage.own_limit == limit and (usage.tier is :limited) == (limit is not none)
  spec is_enforced = if limit is some(own) {
    usage.is_refused(free_limit) == (usage.counted > own.calls)
  }

  spec counts_from_first_call = if calls is some(count) { usage.counted == count }
  proof_only(lasts and is_enforced and counts_from_first_call)
}

// A report that has no room for its key is told no just if I'm listed or limited, and over my
// limit, in the window that it would have been counted in. `keeps_promises` shows that I then
// really am.
pub fn refuses_as_a_report_would(edit meter: Meter, change: Change, me: Caller) -> ProofOnly<Bool> {
  proved require meter.is_valid()
  claim result

  is_refused = meter.refuses(me, change.now, change.plan)
  meter.advance(change.now, change.plan, change.hash_key)
  usage = meter.current().usage(me)
  spec limit = usage.own_limit?.calls else change.plan.free_limit
  proof_only(is_refused == (usage.tier is :listed | :limited and usage.counted > limit))
}

// A preview shows the caller that it's about, the limits, the times and the previous window just as
// a write would find them.
pub fn previews_as_a_write_would(
  edit meter: Meter,
  change: Change,
  about: Caller?,
) -> ProofOnly<Bool> {
  proved require meter.is_valid()
  require 0 <= change.now.micros() < 1 << 58 and change.plan.window_length.micros() < 1 << 58
  claim result

  var shown = copy meter

  // allow(lost-edit): this copy is only for the proof
  shown.preview(about, change.now, change.plan, change.hash_key)
  meter.advance(change.now, change.plan, change.hash_key)
  prove identical(shown.previous(), meter.previous())
  prove shown.current().has_shape_of(meter.current())
  prove every caller: Caller {
    shown.current().usage(caller).own_limit == meter.current().usage(caller).own_limit
  }

  spec shows_the_caller = if about is some(me) {
    shown.current().usage(me) == meter.current().usage(me)
  }

  spec shows_the_limits = every caller: Caller {
    shown.current().usage(caller).own_limit == meter.current().usage(caller).own_limit
  }

  proof_only(
    shows_the_caller
      and shows_the_limits
      and shown.current().has_shape_of(meter.current())
      and identical(shown.previous(), meter.previous()),
  )
}

// From any point in a window at which I'm listed, a sponsor or limited, my count moves by just my
// own calls and refunds. Only five things stop that, and each has a `return` here.
pub fn counts_exactly(edit meter: Meter, history: [Change], me: Caller) -> ProofOnly<Bool> {
  proved require meter.is_valid() and meter.current().usage(me).tier is not :estimated
  claim result

  spec at_first = meter.current().usage(me)
  for done, change in history {
    invariant meter.is_valid()
      and has_counted(meter.current().usage(me), at_first, history[..done], me)

    if meter.current().is_over(change.now) { return proof_only(true) }
    if meter.current().is_longer_than(change.plan.window_length) { return proof_only(true) }

    spec was = meter.current()
    was_accepted = apply(edit meter, change)
    if was_accepted and change.action == :remove_sponsor(me) { return proof_only(true) }
    if was_accepted and change.action == :remove_limit(me) { return proof_only(true) }
    if meter.current().usage(me).tier is :estimated {
      return proof_only(
        change.action is :report(newcomer, _) and meter.current().has_displaced(was, me, newcomer),
      )
    }
  }

  proof_only(has_counted(meter.current().usage(me), at_first, history, me))
}

spec fn has_counted(usage: Usage, at_first: Usage, history: [Change], me: Caller) -> Bool {
  usage.tier is not :estimated
    and usage.counted == count_after(history, me, at_first.counted)
    and usage.estimate == count_after(history, me, at_first.estimate)
}

spec fn count_after(history: [Change], me: Caller, at_first: Int) -> Int {
  last = history.last() else return at_first
  last.count_for(me, count_after(history[..history.size - 1], me, at_first))
}

// If the clock is never set back, each of the two windows accounts for just the calls that were
// made and refunded between its start and its end. This doesn't ask the meter when a new window is
// due.
pub fn counts_by_the_clock(history: [Change], me: Caller) -> ProofOnly<Bool> {
  require every at in 1..history.size { history[at - 1].now <= history[at].now }
  require every at in 1..history.size {  // A restart with a shorter WINDOW takes some time.
    history[at - 1].now < history[at].now
      or history[at - 1].plan.window_length <= history[at].plan.window_length
  }

  require every change in history { 0 <= change.now.micros() < 1 << 59 }  // 1970 to about 20,000
  claim result

  var meter = Meter()
  for done, change in history {
    invariant meter.is_valid() and meter.previous().ends <= meter.current().starts
    invariant if done == 0 {
      meter.current().starts == Moment.epoch() and meter.current().ends == Moment.epoch()
    } else {
      meter.current().starts <= history[done - 1].now
        and (meter.current().ends <= history[done - 1].now
          or meter.current().length_micros() <= history[done - 1].plan.window_length.micros())
    }

    invariant Moment.epoch() <= meter.current().starts <= meter.current().ends
    invariant every earlier in history[..done] {
      not earlier.is_a_write() or earlier.now < meter.current().ends
    }

    invariant accounts_for(meter.current(), history[..done], me)
    invariant if meter.previous().has_times() {
      accounts_for(meter.previous(), history[..done], me)
    }

    spec was = meter.current()
    prove if was.ends > change.now and was.length_micros() > change.plan.window_length.micros() {
      calls_between(history[..done], me, was.starts, change.now)
        == calls_between(history[..done], me, was.starts, was.ends)
    } by {
      cutting_loses_no_call(history[..done], me, was.starts, change.now, was.ends)
    }

    // allow(lost-edit): this meter is only for the proof
    _ = apply(edit meter, change)
    spec current = meter.current()
    spec previous = meter.previous()
    prove calls_between(history[..done], me, current.starts, current.ends)
      == if change.leaves(was) {
        0
      } else {
        calls_between(history[..done], me, was.starts, was.ends)
      }

    prove not change.is_a_write() or (previous.ends <= current.starts <= change.now < current.ends)
  }

  current = meter.current()
  spec has_the_present = if history.last() is some(last) {
    not last.is_a_write() or current.starts <= last.now < current.ends
  }

  proof_only(
    has_the_present
      and accounts_for(current, history, me)
      and if meter.previous().has_times() { accounts_for(meter.previous(), history, me) },
  )
}

spec fn accounts_for(window: Window, history: [Change], me: Caller) -> Bool {
  true_count = calls_between(history, me, window.starts, window.ends)
  window.usage(me).counted <= true_count <= window.usage(me).estimate
}

spec fn calls_between(history: [Change], me: Caller, starts: Moment, ends: Moment) -> Int {
  claim if (every change in history { not change.is_a_write() or change.now < starts }) {
    result == 0
  }

  last = history.last() else return 0
  earlier = calls_between(history[..history.size - 1], me, starts, ends)
  if starts <= last.now < ends { last.count_for(me, earlier) } else { earlier }
}

proof fn cutting_loses_no_call(
  history: [Change],
  me: Caller,
  starts: Moment,
  cut: Moment,
  ends: Moment,
) {
  require cut <= ends and every change in history { not change.is_a_write() or change.now < cut }
  claim calls_between(history, me, starts, cut) == calls_between(history, me, starts, ends)
}

// Whatever the settings and the clock have been, the window that a report is counted in is no
// longer than the WINDOW that the server has now. So my calls aren't held against me for longer
// than that.
pub fn keeps_to_window(edit meter: Meter, change: Change) -> ProofOnly<Bool> {
  require change.is_a_write()
  claim result

  _ = apply(edit meter, change)
  length = change.plan.window_length
  proof_only(meter.current().ends.micros() - meter.current().starts.micros() <= length.micros())
}

// The tables never outgrow the largest sizes that were ever configured.
pub fn stays_within_size(history: [Change], size: TableSizes) -> ProofOnly<Bool> {
  require every change in history { size.allows(change.plan) }
  claim result

  var meter = Meter()
  for change in history {
    invariant meter.is_valid() and size.limits(meter.current()) and size.limits(meter.previous())

    // allow(lost-edit): this meter is only for the proof
    _ = apply(edit meter, change)
  }

  proof_only(size.holds(meter.current()) and size.holds(meter.previous()))
}

// However large the tables were, they're within smaller settings once two new windows have begun,
// unless the clock goes back to the last of the old ones in between.
pub fn shrinks_to_size(edit meter: Meter, history: [Change], size: TableSizes) -> ProofOnly<Bool> {
  proved require meter.is_valid()
  require every change in history { size.allows(change.plan) }
  claim result

  spec var new_windows = 0
  for change in history {
    invariant meter.is_valid()
    invariant if new_windows >= 1 { size.limits(meter.current()) }
    invariant if new_windows >= 2 { size.limits(meter.previous()) }

    spec new_windows = if not change.leaves(meter.current()) {
      new_windows
    } else if new_windows < 2 and meter.previous().suits(change.now, change.plan) {
      0
    } else {
      new_windows + 1
    }

    _ = apply(edit meter, change)
  }

  spec current_fits = if new_windows >= 1 { size.holds(meter.current()) }
  spec previous_fits = if new_windows >= 2 { size.holds(meter.previous()) }
  proof_only(current_fits and previous_fits)
}

pub data TableSizes { pages: PageCount, places: Places }

fn TableSizes.allows(self, plan: Plan) -> Bool {
  plan.sketch_pages <= @pages and plan.list_places <= @places
}

spec fn TableSizes.limits(self, window: Window) -> Bool {
  window.sketch.page_count <= @pages and window.places <= @places
}

// This is about the rows that are really stored.
spec fn TableSizes.holds(self, window: Window) -> Bool {
  window.sketch.stored_pages() <= @pages and window.listed_count() <= @places
}
