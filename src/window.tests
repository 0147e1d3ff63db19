const small = Plan {
  free_limit: 10,
  near_limit: 8,
  window_length: 1h,
  sketch_pages: 1,
  list_places: 2,
}

fn opened(plan: Plan = small) -> Window {
  var window = Window()
  window.reopen(Window(), Moment.epoch(), plan, [7; 16])
  window
}

fn Window.call(edit self, caller: Caller, calls: Calls) -> Usage {
  @record(caller, calls, small.near_limit, was_heavy: false)
  @usage(caller)
}

test "a caller is listed on nearing the limit, and counted exactly from that call on" {
  var window = opened()
  expect window.call("ann", 7) == Usage { tier: :estimated, counted: 0, estimate: 7 }
  expect window.call("ann", 1) == Usage { tier: :listed, counted: 1, estimate: 8 }
  expect not window.call("ann", 9).is_refused(10)
  expect window.call("ann", 1).is_refused(10)
  expect window.usage("ann") == Usage { tier: :listed, counted: 11, estimate: 18 }
}

test "a newcomer to a swamped sketch still gets every free call" {
  var window = opened(Plan { ..small, list_places: 10_000 })
  for n in 0..2000 { _ = window.call("caller {n}", 1) }
  for n in 0..200 { window.sketch.raise("noise {n}", 50) }
  expect window.usage("ann").estimate > 10
  for _ in 0..10 { expect not window.call("ann", 1).is_refused(10) }
  expect window.call("ann", 1).is_refused(10)
}

test "a caller who finds the list full stays in the sketch, and isn't refused" {
  var window = opened()
  for caller in ["ann", "bo"] { expect window.call(caller, 20).is_refused(10) }
  usage = window.call("cy", 30)
  expect usage == Usage { tier: :estimated, counted: 0, estimate: 30 } and not usage.is_refused(10)
}
