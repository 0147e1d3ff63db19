// When a window starts and ends, and what ends it early.
part of window

// A window has no times until its first turn, or while it's being cleared.
pub fn Window.has_times(self) -> Bool { @starts != Moment.epoch() or @ends != Moment.epoch() }

pub fn Window.is_longer_than(self, length: WindowLength) -> Bool {
  claim result == (@length_micros() > length.micros())

  @ends - @starts > length
}

// Returns whether the clock is in this window, and the settings still allow one of its length.
pub fn Window.suits(self, now: Moment, plan: Plan) -> Bool {
  claim result == (@starts <= now < @ends and @length_micros() <= plan.window_length.micros())

  @starts <= now < @ends and not @is_longer_than(plan.window_length)
}

// Returns whether a call at `now` belongs in another window. A clock that's set back a little
// doesn't end this one. One that's set back by more than its length does, or else a clock that was
// briefly years ahead would keep callers at their limit for years.
pub fn Window.is_over(self, now: Moment) -> Bool {
  claim result == not @takes_calls_at(now)

  now >= @ends or now < @starts - (@ends - @starts)
}

pub type Status =
  | running
  | too_long  // The clock hasn't ended it, but WINDOW is shorter, so it has to be cut short.
  | over

// Says whether the current window carries on, or what ends it.
pub fn Window.status(self, now: Moment, plan: Plan) -> Status {
  claim (result is :running) == @carries_on(now, plan)
  claim (result is :over) == not @takes_calls_at(now)

  if @is_over(now) { return :over }
  if @is_longer_than(plan.window_length) { :too_long } else { :running }
}

// Ends it now. If the clock has been set back to before its start, that leaves it no length.
pub fn Window.cut_short(edit self, now: Moment) {
  claim @is_cut_from(old self, now)

  @starts = min(@starts, now)
  @ends = now
}
