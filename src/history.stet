// The promises to callers, proved for every history of changes. The server never runs this. It
// makes the same calls of the meter as the routes do, and follows one caller's true count, which
// the meter itself can't afford to keep.
import ./meter { Meter }
import ./plan { Plan }
import ./sketch { HashKey }
import ./window { Caller, Calls }

pub type Action = report(Caller, Calls) | add_sponsor(Caller) | remove_sponsor(Caller)

// The clock, the settings and the key may be anything at each change.
pub data Change { now: Moment, plan: Plan, key: HashKey, action: Action }

pub fn keeps_promises(history: [Change], me: Caller, free_limit: plan.Limit) -> ProofOnly<Bool> {
  claim result

  var meter = Meter()
  spec var true_count = 0      // all of my calls in the current window
  spec var is_sponsor = false  // whether I've been one for the whole of it
  for change in history {
    invariant meter.is_valid()
    invariant meter.current().usage(me).counted <= true_count <= meter.current().usage(me).estimate
    invariant if is_sponsor { is_exact(meter.current().usage(me), true_count) }

    spec is_new_window = meter.current().is_over(change.now)
    spec true_count = if is_new_window { 0 } else { true_count }
    spec is_sponsor = if is_new_window {
      meter.current().usage(me).tier is :sponsor
    } else {
      is_sponsor
    }

    // allow(lost-edit): this meter is only for the proof
    meter.advance(change.now, change.plan, change.key)

    match change.action {
      :report(caller, calls) => {
        meter.record(caller, calls, change.plan)
        spec true_count += if caller == me { calls } else { 0 }
      }
      :add_sponsor(caller) => _ = meter.add_sponsor(caller)
      :remove_sponsor(caller) => {
        _ = meter.remove_sponsor(caller)
        spec is_sponsor = is_sponsor and caller != me
      }
    }
  }

  usage = meter.current().usage(me)
  spec never_underestimated = usage.estimate >= true_count
  spec never_wrongly_refused = if usage.is_refused(free_limit) { true_count > free_limit }
  spec sponsor_is_exact = if is_sponsor {
    is_exact(usage, true_count) and not usage.is_refused(free_limit)
  }

  proof_only(never_underestimated and never_wrongly_refused and sponsor_is_exact)
}

spec fn is_exact(usage: window.Usage, true_count: Int) -> Bool {
  usage.tier is :sponsor and usage.counted == true_count and usage.estimate == true_count
}
