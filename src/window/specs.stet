// The terms that claims about a window are written in. None of this is run. Some of it restates the
// code, and is kept apart from it so that one slip can't change both.
part of window

// Anonymous callers take no more than their space, and nobody is more than one of listed, a sponsor
// and limited.
pub spec fn Window.is_valid(self) -> Bool {
  opaque
  @sketch.fits()
    and @listed.size() <= @places
    and every caller: Caller { @sponsors.row(caller) is none or @listed.row(caller) is none }
    and every caller: Caller {
      @limited.row(caller) is none
        or (@sponsors.row(caller) is none and @listed.row(caller) is none)
    }
}

pub spec fn Window.has_shape_of(self, other: Window) -> Bool {
  @starts == other.starts
    and @ends == other.ends
    and @places == other.places
    and @sketch.page_count == other.sketch.page_count
}

// --- Times ---

pub spec fn Window.length_micros(self) -> Int { @ends.micros() - @starts.micros() }

// The rule in NOTES.md, in exact arithmetic, for claims to use in place of `is_over`.
pub spec fn Window.takes_calls_at(self, now: Moment) -> Bool {
  @starts.micros() - @length_micros() <= now.micros() < @ends.micros()
}

// Neither the clock nor a shorter WINDOW ends it.
pub spec fn Window.carries_on(self, now: Moment, plan: Plan) -> Bool {
  @takes_calls_at(now) and @length_micros() <= plan.window_length.micros()
}

// It's `before` with every count and sponsor, but it ends at `now`.
pub spec fn Window.is_cut_from(self, before: Window, now: Moment) -> Bool {
  identical(self, Window { ..before, starts: min(before.starts, now), ends: now })
}

// It ends at the first multiple of `length` after `now`. It starts one length before that, but not
// before the end of `last`, unless the clock has been set back.
pub spec fn Window.is_timed_from(self, now: Moment, length: Duration, last: Window) -> Bool {
  starts = now.micros().floor_div(length.micros()) * length.micros()
  ends = starts + length.micros()
  if length > 0s and is_on_clock(starts) and is_on_clock(ends) {
    @ends.micros() == ends
      and @starts.micros()
        == if last.ends <= now { max(starts, last.ends.micros()) } else { starts }
  }
}

// A Moment can be about 18,000 years from 1970, and its arithmetic stops there.
pub spec fn is_on_clock(micros: Int) -> Bool { -(1 << 59) <= micros <= 1 << 59 }

// --- Counts that are kept ---

// If `before` has the present time in it, this is still that window, and has forgotten no call
// but by a refund.
pub spec fn Window.remembers(self, before: Window, now: Moment) -> Bool {
  if before.starts <= now < before.ends {
    (@has_shape_of(before) or @is_cut_from(before, now))
      and every caller: Caller { @usage(caller).remembers(before.usage(caller)) }
  }
}

// No estimate is lower than in `before`, but for that of one caller who may have had a refund.
pub spec fn Window.keeps_calls_of(self, before: Window) -> Bool {
  every caller: Caller {
    @usage(caller).remembers(before.usage(caller)) and every other: Caller {
      other == caller
        or @usage(caller).estimate >= before.usage(caller).estimate
        or @usage(other).estimate >= before.usage(other).estimate
    }
  }
}

// The caller's bounds are no tighter than in `before`, so they hold if the caller hasn't called.
pub spec fn Window.keeps_bounds_of(self, before: Window, caller: Caller) -> Bool {
  @usage(caller).estimate >= before.usage(caller).estimate
    and @usage(caller).counted <= before.usage(caller).counted
}

// If the caller is counted exactly in either, nothing about them differs.
pub spec fn Window.keeps_tally_of(self, before: Window, caller: Caller) -> Bool {
  if @usage(caller).tier is not :estimated or before.usage(caller).tier is not :estimated {
    @usage(caller) == before.usage(caller) and @weight(caller) == before.weight(caller)
  }
}

// --- The list, and refunds ---

pub spec fn Window.has_place_for(self, weight: Int) -> Bool {
  @listed_count() < @places or any other: Caller {
    @usage(other).tier is :listed and weight >= 2 * @weight(other)
  }
}

// The list was full, and the caller, who was the lightest on it, has lost their place to a newcomer
// who is at least twice as heavy.
pub spec fn Window.has_displaced(self, before: Window, caller: Caller, newcomer: Caller) -> Bool {
  before.listed_count() >= before.places
    and before.is_lightest(caller)
    and @usage(caller).tier is :estimated
    and before.usage(newcomer).tier is :estimated
    and @usage(newcomer).tier is :listed
    and @weight(newcomer) >= 2 * before.weight(caller)
}

pub spec fn Window.is_lightest(self, caller: Caller) -> Bool {
  @usage(caller).tier is :listed and every other: Caller {
    if @usage(other).tier is :listed { @weight(caller) <= @weight(other) }
  }
}

// The caller's calls are taken off, and nobody else is affected.
pub spec fn Window.takes_calls_off(self, before: Window, caller: Caller, calls: Int) -> Bool {
  @usage(caller).takes_calls_off(before.usage(caller), calls)
    and every other: Caller { other == caller or @usage(other) == before.usage(other) }
}

// --- Sponsors and limits ---

// README.md promises this many. It isn't `max_sponsors`, so that a slip there is noticed.
pub spec fn Window.can_sponsor(self, caller: Caller) -> Bool {
  @usage(caller).tier is :sponsor or @sponsors.size() < 10_000
}

// The caller is a sponsor, with the counts that they had and no limit, and nobody else is affected.
pub spec fn Window.adds_sponsor_to(self, before: Window, caller: Caller) -> Bool {
  @usage(caller) == before.usage(caller).as_sponsor()
    and every other: Caller { other == caller or @usage(other) == before.usage(other) }
}

// This isn't `max_limits`, for the same reason as in `can_sponsor`.
pub spec fn Window.outcome_of_limiting(self, caller: Caller) -> LimitOutcome {
  match @usage(caller).tier {
    :sponsor => :is_sponsor
    :limited => :set
    :estimated | :listed => if @limited.size() < 1000 { :set } else { :too_many }
  }
}

// The caller has this limit and the counts that they had, and nobody else is affected.
pub spec fn Window.adds_limit_to(self, before: Window, caller: Caller, limit: OwnLimit) -> Bool {
  @usage(caller) == before.usage(caller).as_limited(limit)
    and every other: Caller { other == caller or @usage(other) == before.usage(other) }
}

// The caller is back in the sketch, which can raise others' estimates, but changes no exact count.
pub spec fn Window.drops_tally_of(self, before: Window, caller: Caller) -> Bool {
  @usage(caller).tier is :estimated and every other: Caller {
    @keeps_bounds_of(before, other) and (other == caller or @keeps_tally_of(before, other))
  }
}

// --- Resuming and reopening ---

// The caller is a sponsor or limited if they were in `last`, and otherwise keeps any place on the
// list. Only the end of a sponsorship or a limit loses them an exact count.
pub spec fn Window.resumes_for(self, caller: Caller, before: Window, last: Window) -> Bool {
  was = before.usage(caller)
  latest = last.usage(caller)
  usage = @usage(caller)
  @keeps_bounds_of(before, caller)
    and usage.own_limit == latest.own_limit
    and if latest.tier is :sponsor {
      usage.tier is :sponsor and (was.tier is :estimated or usage == was.as_sponsor())
    } else if latest.tier is :limited {
      usage.tier is :limited
        and if was.tier is :listed | :limited {
          usage == was.as_limited(latest.own_limit)
        } else {
          usage.counted == 0
        }
    } else if was.tier is :listed {
      usage == was
    } else {
      usage.tier is :estimated
    }
}

// It's `usage`, with the grant of this kind that the caller has in this window.
spec fn Window.with_grant(self, grant: Grant, caller: Caller, usage: Usage) -> Usage {
  match grant {
    :sponsorship => usage.as_sponsor()
    :own_limit => usage.as_limited(@limited.row(caller)?.limit)
  }
}

// It has no times, so nothing shows it, and no clock can come back to it.
pub spec fn Window.is_given_up(self, before: Window) -> Bool {
  not @has_times() and @places == before.places and @sketch.page_count == before.sketch.page_count
}

// The caller's row among the sponsors of a new window that follows this one.
spec fn Window.next_sponsor_row(self, caller: Caller) -> Tally? {
  if @sponsors.row(caller) is none { none } else { Tally {} }
}
