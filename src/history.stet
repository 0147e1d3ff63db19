// The promises to callers, proved for every history of changes. The server never runs this. It
// makes the same calls of the meter as the routes do, and follows one caller's true count, which
// the meter itself can't afford to keep.
import ./meter { Meter }
import ./plan { Places, Plan }
import ./sketch { HashKey, PageCount }
import ./window { Caller, Calls, Usage, Window }

pub type Action = report(Caller, Calls) | add_sponsor(Caller) | remove_sponsor(Caller)

// The clock, the settings and the key may be anything at each change.
pub data Change { now: Moment, plan: Plan, key: HashKey, action: Action }

// Returns false if the route would refuse the change.
fn apply(edit meter: Meter, change: Change) -> Bool {
  meter.advance(change.now, change.plan, change.key)
  match change.action {
    :report(caller, calls) => {
      meter.record(caller, calls, change.plan)
      true
    }
    :add_sponsor(caller) => meter.add_sponsor(caller)
    :remove_sponsor(caller) => meter.remove_sponsor(caller)
  }
}

spec fn Change.calls_by(self, me: Caller) -> Int {
  if @action is :report(caller, calls) and caller == me { calls } else { 0 }
}

pub fn keeps_promises(history: [Change], me: Caller, free_limit: plan.Limit) -> ProofOnly<Bool> {
  claim result

  var meter = Meter()
  spec var true_count = 0          // all of my calls in the current window
  spec var free_count = 0          // those that I made while I wasn't a sponsor
  spec var is_sponsor = false      // whether I've been named, and not removed since
  spec var always_sponsor = false  // whether I've been one for the whole window
  for change in history {
    invariant meter.is_valid() and 0 <= free_count
    invariant meter.current().usage(me).counted <= true_count <= meter.current().usage(me).estimate
    invariant is_sponsor == (meter.current().usage(me).tier is :sponsor)
    invariant is_sponsor or meter.current().usage(me).counted <= free_count
    invariant if always_sponsor { is_exact(meter.current().usage(me), true_count) }

    spec is_new_window = not meter.current().takes_calls_at(change.now)
    spec true_count = (if is_new_window { 0 } else { true_count }) + change.calls_by(me)
    spec free_count = if is_new_window { 0 } else { free_count }
    spec free_count += if is_sponsor { 0 } else { change.calls_by(me) }
    spec always_sponsor = if is_new_window { is_sponsor } else { always_sponsor }

    // allow(lost-edit): this meter is only for the proof
    was_accepted = apply(edit meter, change)
    spec is_sponsor = is_sponsor or (change.action == :add_sponsor(me) and was_accepted)
    spec is_sponsor = is_sponsor and change.action != :remove_sponsor(me)
    spec always_sponsor = always_sponsor and is_sponsor
  }

  usage = meter.current().usage(me)
  spec never_underestimated = usage.estimate >= true_count
  spec never_wrongly_refused = if usage.is_refused(free_limit) {
    true_count > free_limit and free_count > free_limit and not is_sponsor
  }

  spec sponsor_if_named = (usage.tier is :sponsor) == is_sponsor
  spec sponsor_is_exact = if always_sponsor { is_exact(usage, true_count) }
  proof_only(
    never_underestimated and never_wrongly_refused and sponsor_if_named and sponsor_is_exact
  )
}

spec fn is_exact(usage: Usage, true_count: Int) -> Bool {
  usage.tier is :sponsor and usage.counted == true_count and usage.estimate == true_count
}

// From any point in a window at which I'm listed or a sponsor, my count rises by just my own calls.
// Only three things stop that, and each has a `return` here.
pub fn counts_exactly(edit meter: Meter, history: [Change], me: Caller) -> ProofOnly<Bool> {
  proved require meter.is_valid() and meter.current().usage(me).tier is not :estimated
  claim result

  spec at_first = meter.current().usage(me)
  for done, change in history {
    invariant meter.is_valid()
      and has_added(meter.current().usage(me), at_first, history[..done], me)

    if meter.current().is_over(change.now) { return proof_only(true) }

    spec was = meter.current()
    was_accepted = apply(edit meter, change)
    if was_accepted and change.action == :remove_sponsor(me) { return proof_only(true) }
    if meter.current().usage(me).tier is :estimated {
      return proof_only(
        change.action is :report(newcomer, _) and meter.current().has_displaced(was, me, newcomer),
      )
    }
  }

  proof_only(has_added(meter.current().usage(me), at_first, history, me))
}

spec fn has_added(usage: Usage, at_first: Usage, history: [Change], me: Caller) -> Bool {
  calls = history.sum(change => change.calls_by(me))
  usage.tier is not :estimated
    and usage.counted == at_first.counted + calls
    and usage.estimate == at_first.estimate + calls
}

// If the clock is never set back, each of the two windows accounts for just the calls that were
// made between its start and its end. This doesn't ask the meter when a new window is due.
pub fn counts_by_the_clock(history: [Change], me: Caller) -> ProofOnly<Bool> {
  require every at in 1..history.size { history[at - 1].now <= history[at].now }
  require every change in history { 0 <= change.now.micros() < 1 << 59 }  // 1970 to about 20,000
  claim result

  var meter = Meter()
  for done, change in history {
    invariant meter.is_valid() and meter.previous().ends <= meter.current().starts
    invariant if done == 0 {
      meter.current().starts == Moment.epoch() and meter.current().ends == Moment.epoch()
    } else {
      meter.current().starts <= history[done - 1].now
    }

    invariant meter.current().starts <= meter.current().ends
    invariant every earlier in history[..done] { earlier.now < meter.current().ends }
    invariant accounts_for(meter.current(), history[..done], me)
    invariant accounts_for(meter.previous(), history[..done], me)

    // allow(lost-edit): this meter is only for the proof
    _ = apply(edit meter, change)
  }

  current = meter.current()
  spec has_the_present = if history.last() is some(last) {
    current.starts <= last.now < current.ends
  }

  proof_only(
    has_the_present
      and accounts_for(current, history, me)
      and accounts_for(meter.previous(), history, me),
  )
}

spec fn accounts_for(window: Window, history: [Change], me: Caller) -> Bool {
  true_count = calls_between(history, me, window.starts, window.ends)
  window.usage(me).counted <= true_count <= window.usage(me).estimate
}

spec fn calls_between(history: [Change], me: Caller, starts: Moment, ends: Moment) -> Int {
  history.sum(change => if starts <= change.now < ends { change.calls_by(me) } else { 0 })
}

// The tables never outgrow the largest sizes that were ever configured.
pub fn stays_within_size(history: [Change], size: TableSizes) -> ProofOnly<Bool> {
  require every change in history { size.allows(change.plan) }
  claim result

  var meter = Meter()
  for change in history {
    invariant meter.is_valid() and size.limits(meter.current()) and size.limits(meter.previous())

    // allow(lost-edit): this meter is only for the proof
    _ = apply(edit meter, change)
  }

  proof_only(size.holds(meter.current()) and size.holds(meter.previous()))
}

// However large the tables were, they're within smaller settings once two new windows have begun.
pub fn shrinks_to_size(edit meter: Meter, history: [Change], size: TableSizes) -> ProofOnly<Bool> {
  proved require meter.is_valid()
  require every change in history { size.allows(change.plan) }
  claim result

  spec var new_windows = 0
  for change in history {
    invariant meter.is_valid()
    invariant if new_windows >= 1 { size.limits(meter.current()) }
    invariant if new_windows >= 2 { size.limits(meter.previous()) }

    spec new_windows += if meter.current().takes_calls_at(change.now) { 0 } else { 1 }
    _ = apply(edit meter, change)
  }

  spec current_fits = if new_windows >= 1 { size.holds(meter.current()) }
  spec previous_fits = if new_windows >= 2 { size.holds(meter.previous()) }
  proof_only(current_fits and previous_fits)
}

pub data TableSizes { pages: PageCount, places: Places }

fn TableSizes.allows(self, plan: Plan) -> Bool {
  plan.sketch_pages <= @pages and plan.list_places <= @places
}

spec fn TableSizes.limits(self, window: Window) -> Bool {
  window.sketch.page_count <= @pages and window.places <= @places
}

// This is about the rows that are really stored.
spec fn TableSizes.holds(self, window: Window) -> Bool {
  window.sketch.stored_pages() <= @pages and window.listed_count() <= @places
}
