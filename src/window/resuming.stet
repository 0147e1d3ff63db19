// Going back to a window, as when a wrong clock is put right.
part of window

// Carries on with its counts after `last` was current for a while, and takes that one's sponsors
// and limits.
pub fn Window.resume(edit self, last: Window) {
  claim @has_shape_of(old self)
  claim if (old self).is_valid() and last.is_valid() {
    @is_valid() and every caller: Caller { @resumes_for(caller, old self, last) }
  }

  // Sponsors come first, so that a limited caller who has become one keeps their count.
  @take_sponsors_of(last)
  @take_limits_of(last)
}

fn Window.take_sponsors_of(edit self, last: Window) {
  claim @has_shape_of(old self)
  claim if (old self).is_valid() {
    @is_valid() and every caller: Caller {
      was = (old self).usage(caller)
      @keeps_bounds_of(old self, caller)
        and if last.usage(caller).tier is :sponsor {
          @usage(caller).tier is :sponsor
            and (was.tier is :estimated or @usage(caller) == was.as_sponsor())
        } else if was.tier is :listed | :limited {
          @usage(caller) == was
        } else {
          @usage(caller).tier is :estimated
        }
    }
  }

  ended = @sponsor_names().filter(name => not last.sponsors.has(name))
  for done, name in ended {
    invariant if (old self).is_valid() {
      @is_valid() and every caller: Caller {
        @keeps_bounds_of(old self, caller)
          and if ended[..done].has(caller) {
            @usage(caller).tier is :estimated
          } else {
            @keeps_tally_of(old self, caller)
          }
      }
    }

    _ = @remove_sponsor(name)
  }

  spec between = self
  names = last.sponsor_names()
  for done, name in names {
    invariant every caller: Caller {
      @usage(caller)
        == if names[..done].has(caller) {
          between.usage(caller).as_sponsor()
        } else {
          between.usage(caller)
        }
    }

    @make_sponsor(name)
  }
}

fn Window.take_limits_of(edit self, last: Window) {
  spec is_ready = (old self).is_valid() and every caller: Caller {
    last.limited.row(caller) is none or (old self).usage(caller).tier is not :sponsor
  }

  claim @has_shape_of(old self)
  claim if is_ready {
    @is_valid() and every caller: Caller {
      was = (old self).usage(caller)
      @keeps_bounds_of(old self, caller)
        and if last.limited.row(caller) is some(row) {
          @usage(caller).own_limit == row.limit
            and (was.tier is :estimated or @usage(caller) == was.as_limited(row.limit))
        } else if was.tier is :limited {
          @usage(caller).tier is :estimated
        } else {
          @usage(caller).tier == was.tier and (was.tier is :estimated or @usage(caller) == was)
        }
    }
  }

  ended = @limited_names().filter(name => not last.limited.has(name))
  for done, name in ended {
    invariant if is_ready {
      @is_valid() and every caller: Caller {
        @keeps_bounds_of(old self, caller)
          and if ended[..done].has(caller) {
            @usage(caller).tier is :estimated
          } else {
            @keeps_tally_of(old self, caller)
          }
      }
    }

    _ = @remove_limit(name)
  }

  spec between = self
  names = last.limited_names()
  for done, name in names {
    invariant if is_ready {
      @is_valid() and every caller: Caller {
        @usage(caller)
          == if names[..done].has(caller) {
            between.usage(caller).as_limited(last.limited.row(caller)?.limit)
          } else {
            between.usage(caller)
          }
      }
    }

    @make_limited(name, last.limited_row(name).limit)
  }
}
