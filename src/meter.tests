import ./usage { OwnLimitCalls, Tier }

const hourly = Plan {
  free_limit: 10,
  near_limit: 8,
  window_length: 1h,
  sketch_pages: 4,
  list_places: 2,
}

const midnight = Moment.from_seconds(1_800_057_600)

fn Meter.call_at(edit self, time: Duration, caller: Caller, calls: Calls, plan: Plan = hourly) {
  @advance(midnight + time, plan, [7; 16])
  @record(caller, calls, plan)
}

fn Meter.span(self) -> (Duration, Duration) {
  (@current().starts - midnight, @current().ends - midnight)
}

test "a window ends on the hour, and is kept for one more" {
  var meter = Meter()
  meter.call_at(10m, "ann", 1)
  meter.call_at(1h - 1us, "ann", 2)
  expect meter.span() == (0h, 1h) and meter.current().usage("ann").estimate == 3

  meter.call_at(1h, "ann", 5)
  expect meter.span() == (1h, 2h)
  expect meter.current().usage("ann").estimate == 5 and meter.previous().usage("ann").estimate == 3

  meter.call_at(100h, "bo", 1)
  expect meter.span() == (100h, 101h)
  expect meter.current().usage("ann").estimate == 0 and meter.previous().usage("ann").estimate == 5
}

test "a clock that's set back a little loses no calls" {
  var meter = Meter()
  meter.call_at(1h, "ann", 1)
  meter.call_at(59m, "ann", 1)
  expect meter.span() == (1h, 2h) and meter.current().usage("ann").estimate == 2
}

test "a clock that was years ahead doesn't leave a window that lasts for years" {
  var meter = Meter()
  meter.call_at(100_000h, "ann", 1)
  meter.call_at(5m, "ann", 1)
  expect meter.span() == (0h, 1h)
}

test "when the clock is put right, its window carries on with the sponsors as they are now" {
  var meter = Meter()
  for caller in ["ann", "bo", "cy", "di"] {
    meter.call_at(0m, caller, 8)
    if caller is "ann" | "bo" { expect meter.add_sponsor(caller) }
  }

  meter.call_at(each(100h, -100h), "di", 1)
  expect meter.remove_sponsor("bo") and meter.add_sponsor("cy")

  meter.call_at(5m, "ann", 1)
  resumed = meter.current()
  expect meter.span() == (0h, 1h) and resumed.sponsor_names() == ["ann", "cy"]
  expect ["ann", "bo", "cy", "di"].map(caller => resumed.usage(caller)) == [
    Usage { tier: :sponsor, counted: 9, estimate: 9 },
    Usage { tier: :estimated, counted: 0, estimate: 8 },
    Usage { tier: :sponsor, counted: 8, estimate: 8 },
    Usage { tier: :listed, counted: 8, estimate: 8 },
  ]

  meter.call_at(1h, "di", 1)
  expect meter.span() == (1h, 2h) and meter.previous().usage("di").counted == 8
}

// Ann makes 11 calls, unless she's to stay estimated.
fn Meter.put_ann_in(edit self, tier: Tier, limit: OwnLimitCalls) {
  _ = @remove_sponsor("ann")
  _ = @remove_limit("ann")
  if tier is :sponsor { expect @add_sponsor("ann") }
  if tier is :limited { expect @set_limit("ann", OwnLimit { calls: limit }) is :set }
  if tier is not :estimated { @record("ann", 11, hourly) }
}

test "when the clock is put right, its window carries on with the limits as they are now" {
  (earlier, later, tier, counted) = each(
    (Tier.estimated, Tier.limited, Tier.limited, 0),
    (:listed, :limited, :limited, 11),
    (:sponsor, :limited, :limited, 0),
    (:limited, :limited, :limited, 11),
    (:limited, :sponsor, :sponsor, 11),
    (:limited, :listed, :estimated, 0),
    (:limited, :estimated, :estimated, 0),
  )
  limit = each(0, 10, 11)
  var meter = Meter()
  meter.call_at(0m, "ann", 1)
  meter.put_ann_in(earlier, limit: 5)
  estimate = meter.current().usage("ann").estimate
  meter.call_at(each(100h, -100h), "bo", 1)
  meter.put_ann_in(later, limit)
  expect meter.refuses("ann", midnight + 5m, hourly) == (tier is :limited and counted > limit)

  meter.call_at(5m, "bo", 1)
  own_limit = if tier is :limited { some(OwnLimit { calls: limit }) } else { none }
  expect meter.current().usage("ann") == Usage { tier, counted, estimate, own_limit }
  expect meter.span() == (0h, 1h) and meter.current().listed_count() == 0
}

const daily = Plan { ..hourly, window_length: 24h }

fn Meter.limit_until(edit self, caller: Caller, time: Duration) {
  expect @set_limit(caller, OwnLimit { calls: 2, until: midnight + time }) is :set
}

fn Meter.limited_names(self) -> List<Caller> { @current().limits().map(row => copy row.0) }

test "a limit lapses by the start of the window that follows a cut, to the microsecond" {
  var meter = Meter()
  meter.call_at(10m, "ann", 1, daily)
  meter.limit_until("ann", 90m)
  meter.limit_until("bo", 90m + 1us)
  meter.call_at(90m, "ann", 1)
  expect meter.limited_names() == ["bo"]
}

test "a limit that lapsed while the clock was ahead is gone for good" {
  var meter = Meter()
  meter.call_at(0m, "ann", 1)
  meter.limit_until("ann", 50h)
  meter.limit_until("bo", 200h)
  meter.call_at(100h, "ann", 1)
  meter.call_at(5m, "bo", 1)
  expect meter.span() == (0h, 1h) and meter.limited_names() == ["bo"]
}

test "no limit lapses on going into a window that carries on, since that isn't new" {
  var meter = Meter()
  meter.call_at(0m, "ann", 1)
  meter.call_at(-100h, "ann", 1)
  meter.limit_until("ann", -50h)
  meter.call_at(5m, "ann", 1)
  expect meter.span() == (0h, 1h) and meter.limited_names() == ["ann"]

  meter.call_at(1h, "ann", 1)
  expect meter.limited_names() == []
}

test "a window that's cut short is followed by one with the new sizes" {
  var meter = Meter()
  meter.call_at(10m, "ann", 11, daily)
  meter.advance(midnight + 90m, Plan { ..hourly, sketch_pages: 9, list_places: 5 }, [8; 16])
  expect meter.span() == (90m, 2h) and meter.previous().ends == midnight + 90m
  expect meter.current().sketch.page_count == 9 and meter.current().places == 5
  expect meter.previous().usage("ann").counted == 11 and meter.previous().places == 2
}

test "a window is judged by its own length, and not by the WINDOW that it began under" {
  var meter = Meter()
  meter.call_at(22h, "ann", 1)
  meter.call_at(23h, "ann", 1, daily)
  meter.call_at(23h + 1m, "ann", 1)
  expect meter.span() == (23h, 24h) and meter.current().usage("ann").estimate == 2

  meter.call_at(23h + 2m, "ann", 1, Plan { ..hourly, window_length: 1h - 1us })
  expect meter.current().usage("ann").estimate == 1
}

test "a window that's cut short at or before its start is still kept, and isn't overlapped" {
  time = each(24h, 24h - 5m)
  var meter = Meter()
  meter.call_at(23h, "ann", 20, daily)
  meter.call_at(24h, "ann", 11, daily)
  for _ in 0..2 { meter.call_at(time, "ann", 1) }
  expect meter.current().usage("ann").counted == 2 and meter.span().0 == time
  expect meter.previous().has_times() and meter.previous().ends == midnight + time
  expect meter.previous().usage("ann").counted == 11
}

test "a clock that strays into a window that was cut short neither revives it nor loses counts" {
  var meter = Meter()
  meter.call_at(10h, "ann", 11, daily)
  meter.call_at(14h + 10m, "ann", 2)
  meter.call_at(11h, "ann", 1)
  expect meter.span() == (11h, 12h) and meter.current().usage("ann").estimate == 1

  meter.call_at(14h + 11m, "ann", 1)
  expect meter.span() == (14h + 10m, 15h) and meter.current().usage("ann").counted == 3
}

test "a longer length and a new size wait for the next window, which doesn't overlap the last" {
  larger = Plan { ..daily, sketch_pages: 9 }
  var meter = Meter()
  meter.call_at(0m, "ann", 1)
  meter.call_at(30m, "ann", 1, larger)
  expect meter.span() == (0h, 1h) and meter.current().usage("ann").estimate == 2

  meter.call_at(3h, "ann", 1, larger)
  expect meter.span() == (1h, 24h) and meter.current().sketch.page_count == 9
}

test "a caller who was heavy in the last window is counted exactly from their first call" {
  var meter = Meter()
  meter.call_at(0h, "ann", 8)
  meter.call_at(0h, "bo", 7)
  for caller in ["ann", "bo"] { meter.call_at(1h, caller, 1) }
  expect meter.current().usage("ann") == Usage { tier: :listed, counted: 1, estimate: 1 }
  expect meter.current().usage("bo").tier is :estimated

  meter.call_at(2h, "ann", 1)
  expect meter.current().usage("ann").tier is :estimated
}

test "a listed caller's refunded calls don't make them heavy in the last window" {
  var meter = Meter()
  meter.call_at(0h, "ann", 9)
  meter.refund("ann", 2)
  meter.call_at(1h, "ann", 1)
  expect meter.current().usage("ann").tier is :estimated
}

test "a refund outlasts a clock that's wrong for a while" {
  var meter = Meter()
  meter.call_at(0h, "ann", 12)
  meter.refund("ann", 3)
  meter.call_at(each(100h, -100h), "bo", 1)
  expect not meter.refuses("ann", midnight + 5m, hourly)
  meter.call_at(5m, "ann", 1)
  expect meter.current().usage("ann") == Usage { tier: :listed, counted: 10, estimate: 10 }
}
