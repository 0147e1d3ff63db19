// How a route reads the meter. Nothing here saves anything.
import error
import settings
import server/http { Request }
import ./meter { Meter }
import ./plan { Plan }
import ./sketch { HashKey }
import ./state { database }
import ./usage { Caller }

// Reads the meter as it is at the present time. A window that has ended is only replaced on disk by
// the next write, so this advances a copy, which shares the stored rows. Its new window has no
// sponsor other than the caller that the read is `about`.
pub fn read<T: Copy + Owned>(
  request: Request,
  about: Caller? = none,
  view: pure fn(Meter, Plan) -> T fails error.Error,
) -> T {
  plan = settings.Given<Plan>.get()
  hash_key = sketch.new_hash_key()
  now = Clock.now()
  database.read(request, state => {
    var meter = copy state.meter

    // allow(lost-edit): a read saves nothing
    advance_for_read(edit meter, about, now, plan, hash_key)
    view(meter, plan)
  })
}

// A read's `now` can be behind a write's: it's taken before the data is, and `tx.now` stands still
// while the clock is set back by up to a minute. So only a write may decide that the clock was set
// back far enough to end a window, or a read could hide calls that are still being counted.
fn advance_for_read(edit meter: Meter, about: Caller?, now: Moment, plan: Plan, hash_key: HashKey) {
  spec was = (old meter).current()
  claim if now < was.ends and was.length_micros() <= plan.window_length.micros() {
    identical(meter, old meter)
  } else if was.takes_calls_at(now) {
    meter.previous().is_cut_from(was, now)
  } else {
    identical(meter.previous(), was)
  }

  if now >= meter.current().ends or meter.current().is_longer_than(plan.window_length) {
    meter.preview(about, now, plan, hash_key)
  }
}

// Whichever window comes next has the same sponsors, so this needn't advance.
pub fn sponsor_names(request: Request) -> List<Caller> {
  database.read(request, state => state.meter.current().sponsor_names())
}
