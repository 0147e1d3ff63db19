// A window's limited callers, who are counted exactly against limits of their own.
part of window

pub const max_limits = 1000  // One change to the store carries them all into a new window.

pub type LimitOutcome = set | is_sponsor | too_many

// Returns each limited caller, in byte order of name, with their limit and exact count.
pub fn Window.limits(self) -> List<(Caller, OwnLimit, Count)> {
  @limited.all().to_list().map(((caller, row)) => (copy caller, row.limit, row.tally.counted))
}

fn Window.limited_names(self) -> List<Caller> {
  claim every caller: Caller { result.has(caller) == (@limited.row(caller) is not none) }

  @limited.all().keys()
}

fn Window.limited_row(self, caller: Caller) -> Limited {
  @limited.get(caller) else panic("the caller has a limit")
}

// Gives the caller a limit, or replaces the one that they have. They keep what's known of their
// calls.
pub fn Window.set_limit(edit self, caller: Caller, limit: OwnLimit) -> LimitOutcome {
  claim result == (old self).outcome_of_limiting(caller)
  claim if result is :set {
    @adds_limit_to(old self, caller, limit)
  } else {
    identical(self, old self)
  }

  claim if (old self).is_valid() { @is_valid() }

  if @sponsors.has(caller) { return :is_sponsor }
  if not @limited.has(caller) and @limited.size() >= max_limits { return :too_many }
  @make_limited(caller, limit)
  :set
}

fn Window.make_limited(edit self, caller: Caller, limit: OwnLimit) {
  claim if (old self).usage(caller).tier is not :sponsor {
    @adds_limit_to(old self, caller, limit) and if (old self).is_valid() { @is_valid() }
  }

  tally = @tally(caller)
  @listed.remove(caller)
  @limited.put(caller, Limited { limit, tally })
}

// Returns false if they have no limit. Their calls go to the sketch, as a former sponsor's do.
pub fn Window.remove_limit(edit self, caller: Caller) -> Bool {
  claim if not result { identical(self, old self) }
  claim if (old self).is_valid() {
    result == ((old self).usage(caller).tier is :limited)
      and @is_valid()
      and (not result or @drops_tally_of(old self, caller))
  }

  row = @limited.get(caller) else return false
  @sketch.raise(caller, row.tally.estimate)
  @limited.remove(caller)
  true
}
