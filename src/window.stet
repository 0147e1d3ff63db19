// The calls of one stretch of time.
import server/store
import ./plan { Plan }
import ./sketch { Count, HashKey, Sketch }

// Whatever the front end knows a caller by, such as an address or an API key's id.
pub type Caller = Text where 1 <= it.size <= 128
pub type Calls = Int where 1 <= it <= 1_000_000

pub type Window {
  pub readonly starts: Moment = Moment.epoch(),
  pub readonly ends: Moment = Moment.epoch(),
  pub readonly sketch: Sketch = Sketch(),
}

pub Window is store.Tables

pub fn Window.new() -> Window { Window {} }

// Returns whether a call at `now` belongs in a new window. A clock that's set back a little doesn't
// end this one. One that's set back by more than its length does, or else a clock that was briefly
// years ahead would keep callers at their limit for years.
pub fn Window.is_over(self, now: Moment) -> Bool {
  now >= @ends or now < @starts - (@ends - @starts)
}

// Forgets every call, and becomes the window that has `now` in it and follows `last`.
pub fn Window.reopen(edit self, last: Window, now: Moment, plan: Plan, key: HashKey) {
  aligned = now.round_down(plan.window_length)

  // If the length was changed, `aligned` may be inside the last window.
  @starts = if last.ends <= now { max(aligned, last.ends) } else { aligned }
  @ends = aligned + plan.window_length
  @sketch.reset(plan.sketch_pages, key)
}

pub fn Window.estimate(self, caller: Caller) -> Count { @sketch.estimate(caller) }

pub fn Window.record(edit self, caller: Caller, calls: Calls) {
  @sketch.raise(caller, @estimate(caller) + calls)
}
