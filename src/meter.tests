const hourly = Plan {
  free_limit: 10,
  near_limit: 8,
  window_length: 1h,
  sketch_pages: 4,
  list_places: 2,
}

const midnight = Moment.from_seconds(1_800_057_600)

fn Meter.call_at(edit self, time: Duration, caller: Caller, calls: Calls, plan: Plan = hourly) {
  @advance(midnight + time, plan, [7; 16])
  @record(caller, calls, plan)
}

fn Meter.span(self) -> (Duration, Duration) {
  (@current().starts - midnight, @current().ends - midnight)
}

test "a window ends on the hour, and is kept for one more" {
  var meter = Meter()
  meter.call_at(10m, "ann", 1)
  meter.call_at(1h - 1us, "ann", 2)
  expect meter.span() == (0h, 1h) and meter.current().usage("ann").estimate == 3

  meter.call_at(1h, "ann", 5)
  expect meter.span() == (1h, 2h)
  expect meter.current().usage("ann").estimate == 5 and meter.previous().usage("ann").estimate == 3

  meter.call_at(100h, "bo", 1)
  expect meter.span() == (100h, 101h)
  expect meter.current().usage("ann").estimate == 0 and meter.previous().usage("ann").estimate == 5
}

test "a clock that's set back a little loses no calls" {
  var meter = Meter()
  meter.call_at(1h, "ann", 1)
  meter.call_at(59m, "ann", 1)
  expect meter.span() == (1h, 2h) and meter.current().usage("ann").estimate == 2
}

test "a clock that was years ahead doesn't leave a window that lasts for years" {
  var meter = Meter()
  meter.call_at(100_000h, "ann", 1)
  meter.call_at(5m, "ann", 1)
  expect meter.span() == (0h, 1h)
}

test "when the clock is put right, its window carries on with the sponsors as they are now" {
  var meter = Meter()
  for caller in ["ann", "bo", "cy", "di"] {
    meter.call_at(0m, caller, 8)
    if caller is "ann" | "bo" { expect meter.add_sponsor(caller) }
  }

  meter.call_at(each(100h, -100h), "di", 1)
  expect meter.remove_sponsor("bo") and meter.add_sponsor("cy")

  meter.call_at(5m, "ann", 1)
  resumed = meter.current()
  expect meter.span() == (0h, 1h) and resumed.sponsor_names() == ["ann", "cy"]
  expect ["ann", "bo", "cy", "di"].map(caller => resumed.usage(caller)) == [
    window.Usage { tier: :sponsor, counted: 9, estimate: 9 },
    window.Usage { tier: :estimated, counted: 0, estimate: 8 },
    window.Usage { tier: :sponsor, counted: 8, estimate: 8 },
    window.Usage { tier: :listed, counted: 8, estimate: 8 },
  ]

  meter.call_at(1h, "di", 1)
  expect meter.span() == (1h, 2h) and meter.previous().usage("di").counted == 8
}

test "a new length and size wait for the next window, which doesn't overlap the last" {
  daily = Plan { ..hourly, window_length: 24h, sketch_pages: 9 }
  var meter = Meter()
  meter.call_at(0m, "ann", 1)
  meter.call_at(30m, "ann", 1, daily)
  expect meter.span() == (0h, 1h) and meter.current().usage("ann").estimate == 2

  meter.call_at(3h, "ann", 1, daily)
  expect meter.span() == (1h, 24h) and meter.current().sketch.page_count == 9
}

test "a caller who was heavy in the last window is counted exactly from their first call" {
  var meter = Meter()
  meter.call_at(0h, "ann", 8)
  meter.call_at(0h, "bo", 7)
  for caller in ["ann", "bo"] { meter.call_at(1h, caller, 1) }
  expect meter.current().usage("ann") == window.Usage { tier: :listed, counted: 1, estimate: 1 }
  expect meter.current().usage("bo").tier is :estimated

  meter.call_at(2h, "ann", 1)
  expect meter.current().usage("ann").tier is :estimated
}
