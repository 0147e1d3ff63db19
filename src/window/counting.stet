// Counting calls and refunds, and who gets a place on the list.
part of window

// Counts calls, even ones that will be refused. A caller who `was_heavy` in the last window is
// listed without having to near the limit again.
pub fn Window.record(
  edit self,
  caller: Caller,
  calls: Calls,
  near_limit: NearLimit,
  was_heavy: Bool,
) {
  spec was = (old self).usage(caller)
  spec is_heavy = was_heavy or was.estimate + calls >= near_limit
  claim @usage(caller).adds_calls_to(was, calls)
  claim if is_heavy and (old self).has_place_for((old self).weight(caller) + calls) {
    @usage(caller).tier is not :estimated
  }

  claim if not is_heavy { @usage(caller).tier == was.tier }
  claim every other: Caller { other == caller or @keeps_bounds_of(old self, other) }
  claim every other: Caller {
    if (old self).is_valid() and other != caller {
      @keeps_tally_of(old self, other) or @has_displaced(old self, other, newcomer: caller)
    }
  }

  claim @listed_count() >= (old self).listed_count()
  claim if (old self).is_valid() { @is_valid() }

  if @sponsors.update(caller, tally => tally.add(calls)) { return }
  if @limited.update(caller, row => row.tally.add(calls)) { return }
  if @listed.update(caller, tally => tally.add(calls)) { return }

  var tally = @new_tally(caller)
  tally.add(calls)
  if (was_heavy or tally.estimate >= near_limit) and @make_room(tally.weight()) {
    @listed.insert(caller, tally)
  } else {
    @sketch.raise(caller, tally.estimate)
  }
}

// Returns whether the list has a place for a newcomer of this weight. If it's full, they can
// take the lightest caller's, but only by being twice as heavy. Without that margin, callers of
// equal weight would push each other out in turn, and none would be counted long enough to refuse.
fn Window.make_room(edit self, weight: Count) -> Bool {
  claim if (old self).has_place_for(weight) { result }
  claim if not result { identical(self, old self) }
  claim every other: Caller {
    if (old self).is_valid() and @listed.row(other) != (old self).listed.row(other) {
      (old self).is_lightest(other) and weight >= 2 * (old self).weight(other)
    }
  }

  if @listed.size() < @places { return true }

  [lightest] = @listed.all_by(it => it.weight).limit(1).keys() else panic("the list is full")
  tally = @listed.get(lightest) else panic("the index has only listed callers")
  if weight / 2 < tally.weight() { return false }

  // The sketch hasn't seen the calls that were counted on the list.
  @sketch.raise(lightest, tally.estimate)
  @listed.remove(lightest)
  true
}

// Takes calls off a caller who is counted exactly. Anyone else keeps their estimate, since the
// sketch can't tell whose calls a counter holds, and lowering one could underestimate another
// caller.
pub fn Window.refund(edit self, caller: Caller, calls: Calls) {
  claim @takes_calls_off(old self, caller, calls)
  claim identical(@sketch, old @sketch)
  claim if (old self).is_valid() { @is_valid() }

  if @sponsors.update(caller, tally => tally.take_off(calls)) { return }
  if @limited.update(caller, row => row.tally.take_off(calls)) { return }
  _ = @listed.update(caller, tally => tally.take_off(calls))
}
