// How much memory the settings need, and how much that leaves for keys.
// README.md has the same sum, and test/least_memory.py tries it.
import runtime
import settings
import system
import ./meter { Meter }
import ./plan { Plan }
import ./window { Window }

const megabyte = 1 << 20

// The store refuses to grow past 75% of the limit, and requests need some of that too.
const percent_for_data = 70

// These are in bytes, and were measured with the longest names.
const for_program = 8 * megabyte + megabyte / 2  // its code, its requests and rewriting the journal
const per_page = 800  // That's enough until a page's counters average over ten billion.
const per_exact_count = 400
const per_key = 128

// Front ends leave room for this many keys, so that they can't use up the maintainer's.
pub const maintainers_keys = 1000
const least_keys = 2 * maintainers_keys

// Returns the most that a window's rows can take, now or after it's next reopened.
fn most_for(stored: Window, plan: Plan) -> Int {
  pages = max(stored.sketch.page_count, plan.sketch_pages)
  exact_counts = max(stored.places, plan.list_places) + window.max_sponsors + window.max_limits
  pages * per_page + exact_counts * per_exact_count
}

// Fails unless full windows of the plan's sizes would fit.
pub fn check_plan(plan: Plan) {
  _ = room_for_keys_or_fail(Meter(), plan, least_keys, "or lower SKETCH_KB or LIST_PLACES")
}

// Returns how many keys fit in the memory that the windows can never need. Fails unless what's
// stored fits too, since a window keeps its size until it's replaced.
pub fn room_for_keys(meter: Meter, plan: Plan, stored_keys: Size) -> Int {
  advice: Literal = "until the stored windows and keys have been replaced"
  room_for_keys_or_fail(meter, plan, max(stored_keys, least_keys), advice)
}

fn room_for_keys_or_fail(meter: Meter, plan: Plan, keys: Size, advice: Literal) -> Int {
  limit = runtime.read(:memory_limit) else return system.no_limit
  for_meter = for_program + most_for(meter.even, plan) + most_for(meter.odd, plan)
  room = (limit * percent_for_data / 100 - for_meter) / per_key
  if room < keys {
    megabytes = ((for_meter + keys * per_key) * 100).ceil_div(percent_for_data * megabyte)
    fail settings.invalid(
      "STET_MEMORY",
      "is too low. Raise it, and any container's limit, to {megabytes}M, {advice}",
    )
  }

  room
}
