// Going back to a window, as when a wrong clock is put right.
part of window

// Carries on with its counts after `last` was current for a while, and takes that one's sponsors
// and limits.
pub fn Window.resume(edit self, last: Window) {
  claim @has_shape_of(old self)
  claim if (old self).is_valid() and last.is_valid() {
    @is_valid() and every caller: Caller { @resumes_for(caller, old self, last) }
  }

  // Sponsors come first, so that a limited caller who has become one keeps their count.
  @take_grants_of(last, :sponsorship)
  @take_grants_of(last, :own_limit)
}

// What the maintainer can give a caller, and the tier that it puts them in.
table Grant   | tier: Tier {
  sponsorship | :sponsor
  own_limit   | :limited
}

// Ends the grants of this kind that `last` doesn't have, and then makes those that it does.
fn Window.take_grants_of(edit self, last: Window, grant: Grant) {
  spec is_ready = (old self).is_valid() and every caller: Caller {
    grant is :sponsorship
      or not last.has_granted(grant, caller)
      or (old self).usage(caller).tier is not :sponsor
  }

  claim @has_shape_of(old self)
  claim if is_ready {
    @is_valid() and every caller: Caller {
      was = (old self).usage(caller)
      usage = @usage(caller)
      @keeps_bounds_of(old self, caller)
        and if last.has_granted(grant, caller) {
          usage == last.with_grant(grant, caller, if was.tier is :estimated { usage } else { was })
        } else if was.tier is :estimated or was.tier == grant.tier {
          usage.tier is :estimated
        } else {
          usage == was
        }
    }
  }

  ended = @holders(grant).filter(name => not last.has_granted(grant, name))
  for done, name in ended {
    invariant if is_ready {
      @is_valid() and every caller: Caller {
        @keeps_bounds_of(old self, caller)
          and if ended[..done].has(caller) {
            @usage(caller).tier is :estimated
          } else {
            @keeps_tally_of(old self, caller)
          }
      }
    }

    _ = match grant {
      :sponsorship => @remove_sponsor(name)
      :own_limit => @remove_limit(name)
    }
  }

  spec between = self
  names = last.holders(grant)
  for done, name in names {
    invariant if is_ready {
      @is_valid() and every caller: Caller {
        was = between.usage(caller)
        @usage(caller)
          == if names[..done].has(caller) { last.with_grant(grant, caller, was) } else { was }
      }
    }

    match grant {
      :sponsorship => @make_sponsor(name)
      :own_limit => @make_limited(name, last.limited_row(name).limit)
    }
  }
}

fn Window.has_granted(self, grant: Grant, caller: Caller) -> Bool {
  match grant {
    :sponsorship => @sponsors.has(caller)
    :own_limit => @limited.has(caller)
  }
}

fn Window.holders(self, grant: Grant) -> List<Caller> {
  claim every caller: Caller { result.has(caller) == @has_granted(grant, caller) }

  match grant {
    :sponsorship => @sponsor_names()
    :own_limit => @limited_names()
  }
}
