// How much memory the settings need. README.md has the same sum, and test/least_memory.py tries it.
import runtime
import settings
import ./meter { Meter }
import ./plan { Plan }
import ./window { Window }

const megabyte = 1 << 20

// The store refuses to grow past 75% of the limit, and requests need some of that too.
const percent_for_data = 70

// These are in bytes, and were measured with the longest names.
const for_program = 8 * megabyte + megabyte / 2  // its code, its requests and rewriting the journal
const per_page = 800  // That's enough until a page's counters average over ten billion.
const per_exact_count = 400

// Returns the most that a window's rows can take, now or after it's next reopened.
fn most_for(stored: Window, plan: Plan) -> Int {
  pages = max(stored.sketch.page_count, plan.sketch_pages)
  exact_counts = max(stored.places, plan.list_places) + window.max_sponsors + window.max_limits
  pages * per_page + exact_counts * per_exact_count
}

fn most_for_meter(meter: Meter, plan: Plan) -> Int {
  for_program + most_for(meter.even, plan) + most_for(meter.odd, plan)
}

// Fails unless full windows of the plan's sizes would fit.
pub fn check_plan(plan: Plan) {
  require_room(most_for_meter(Meter(), plan), "or lower SKETCH_KB or LIST_PLACES")
}

// Fails unless the stored windows would fit too, since they keep their sizes until they're
// replaced.
pub fn check_stored(meter: Meter, plan: Plan) {
  require_room(most_for_meter(meter, plan), "until what's stored has shrunk to these settings")
}

fn require_room(bytes: Int, advice: Literal) {
  limit = runtime.read(:memory_limit) else return
  needed = (bytes * 100).ceil_div(percent_for_data)
  if limit < needed {
    fail settings.invalid(
      "STET_MEMORY",
      "is too low. Raise it, and any container's limit, to {needed.ceil_div(megabyte)}M, {advice}",
    )
  }
}
