// A caller, and what's known of their calls in one window.
import json { Json }
import ./plan { FreeLimit }
import ./sketch { Count }

// Whatever the front end knows a caller by, such as an address or an API key's id.
pub type Caller = Text where 1 <= it.size <= 128
pub type Calls = Int where 1 <= it <= 1_000_000

// What the maintainer has given one caller in place of the free limit, and when it lapses.
pub data OwnLimit { calls: OwnLimitCalls, until: Moment? = none }

// Unlike the free limit, it may be 0, which blocks the caller.
pub type OwnLimitCalls = Int where 0 <= it <= 1_000_000_000

// A limit is only tested against the start of a new window, so it never lapses within one.
pub fn OwnLimit.lapses_by(self, starts: Moment) -> Bool {
  @until is some(until) and starts >= until
}

// How a caller's calls are being counted.
pub type Tier = estimated | listed | sponsor | limited
pub Tier is Json

// What's known of a caller's calls. They made at least `counted`, and at most `estimate`.
pub data Usage {
  tier: Tier,
  counted: Count,
  estimate: Count,
  own_limit: OwnLimit? = none,  // They have one just if their tier is `limited`.
}

pub fn Usage.limit(self, free_limit: FreeLimit) -> Count { @own_limit?.calls else free_limit }

// The one rule for refusals. It doesn't look at the estimate.
pub fn Usage.is_refused(self, free_limit: FreeLimit) -> Bool {
  @tier is :listed | :limited and @counted > @limit(free_limit)
}

// The rest is for claims, and is never run.

// What's left of a limit in a new window, for claims to use in place of `lapses_by`.
pub spec fn limit_carried_to(starts: Moment, limit: OwnLimit?) -> OwnLimit? {
  if limit?.until is some(until) and until <= starts { none } else { limit }
}

// It's `was` with that many more calls. The limit is the same, and so is the tier, unless they got
// the caller listed.
pub spec fn Usage.adds_calls_to(self, was: Usage, calls: Int) -> Bool {
  @estimate == was.estimate + calls
    and @own_limit == was.own_limit
    and @counted == (if @tier is :estimated { 0 } else { was.counted + calls })
    and (@tier == was.tier or (was.tier is :estimated and @tier is :listed))
}

// It's `was` with that many fewer calls, stopping at 0, and the same tier and limit. But an
// estimate that's only in the sketch stays as it was.
pub spec fn Usage.takes_calls_off(self, was: Usage, calls: Int) -> Bool {
  @tier == was.tier
    and @own_limit == was.own_limit
    and @counted == max(was.counted - calls, 0)
    and @estimate == if @tier is :estimated { was.estimate } else { max(was.estimate - calls, 0) }
}

// The estimate is no lower than in `was`, unless it fell as it does in a refund: the caller is
// counted exactly, and that count fell by as much, or to 0.
pub spec fn Usage.remembers(self, was: Usage) -> Bool {
  if @estimate < was.estimate {
    @tier is not :estimated
      and (@counted == 0 or was.counted - @counted >= was.estimate - @estimate)
  }
}

pub spec fn Usage.as_sponsor(self) -> Usage { Usage { ..self, tier: :sponsor, own_limit: none } }

pub spec fn Usage.as_limited(self, limit: OwnLimit?) -> Usage {
  Usage { ..self, tier: :limited, own_limit: limit }
}
