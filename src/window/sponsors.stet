// A window's sponsors, who are counted exactly and never refused.
part of window

pub const max_sponsors = 10_000

pub fn Window.sponsor_names(self) -> List<Caller> {
  claim every caller: Caller { result.has(caller) == (@sponsors.row(caller) is not none) }

  @sponsors.all().keys()
}

// Returns false if there are too many sponsors. The caller keeps what's known of their calls, and
// loses any limit of their own.
pub fn Window.add_sponsor(edit self, caller: Caller) -> Bool {
  claim result == (@usage(caller).tier is :sponsor)
  claim result == (old self).can_sponsor(caller)
  claim if result { @adds_sponsor_to(old self, caller) } else { identical(self, old self) }
  claim if (old self).is_valid() { @is_valid() }

  if not @sponsors.has(caller) and @sponsors.size() >= max_sponsors { return false }
  @make_sponsor(caller)
  true
}

fn Window.make_sponsor(edit self, caller: Caller) {
  claim @adds_sponsor_to(old self, caller)
  claim if (old self).is_valid() { @is_valid() }

  if @sponsors.has(caller) { return }
  tally = @tally(caller)
  @listed.remove(caller)
  @limited.remove(caller)
  @sponsors.insert(caller, tally)
}

// Returns false if they aren't a sponsor. Their calls go to the sketch and not the list, so that
// those they made as a sponsor never count toward a refusal.
pub fn Window.remove_sponsor(edit self, caller: Caller) -> Bool {
  claim result == ((old self).usage(caller).tier is :sponsor)
  claim if not result { identical(self, old self) }
  claim if (old self).is_valid() {
    @is_valid() and (not result or @drops_tally_of(old self, caller))
  }

  tally = @sponsors.get(caller) else return false
  @sketch.raise(caller, tally.estimate)
  @sponsors.remove(caller)
  true
}
