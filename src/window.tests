const small = Plan {
  free_limit: 10,
  near_limit: 8,
  window_length: 1h,
  sketch_pages: 1,
  list_places: 2,
}

fn opened(plan: Plan = small) -> Window {
  var window = Window()
  window.reopen(Window(), Moment.epoch(), plan, [7; 16])
  window
}

fn Window.call(edit self, caller: Caller, calls: Calls) -> Usage {
  @record(caller, calls, small.near_limit, was_heavy: false)
  @usage(caller)
}

test "a caller is listed on nearing the limit, and counted exactly from that call on" {
  var window = opened()
  expect window.call("ann", 7) == Usage { tier: :estimated, counted: 0, estimate: 7 }
  expect window.call("ann", 1) == Usage { tier: :listed, counted: 1, estimate: 8 }
  expect not window.call("ann", 9).is_refused(10)
  expect window.call("ann", 1).is_refused(10)
  expect window.usage("ann") == Usage { tier: :listed, counted: 11, estimate: 18 }
}

test "a newcomer to a swamped sketch still gets every free call" {
  var window = opened(Plan { ..small, list_places: 10_000 })
  for n in 0..2000 { _ = window.call("caller {n}", 1) }
  for n in 0..200 { window.sketch.raise("noise {n}", 50) }
  expect window.usage("ann").estimate > 10
  for _ in 0..10 { expect not window.call("ann", 1).is_refused(10) }
  expect window.call("ann", 1).is_refused(10)
}

test "a caller who finds the list full stays in the sketch, and isn't refused" {
  var window = opened()
  for caller in ["ann", "bo"] { expect window.call(caller, 20).is_refused(10) }
  usage = window.call("cy", 30)
  expect usage == Usage { tier: :estimated, counted: 0, estimate: 30 } and not usage.is_refused(10)
}

test "a caller twice as heavy takes the lightest one's place, whose calls go back to the sketch" {
  var window = opened()
  _ = window.call("ann", 30)
  _ = window.call("bo", 20)
  expect window.call("cy", 39).tier is :estimated
  expect window.call("cy", 1) == Usage { tier: :listed, counted: 1, estimate: 40 }
  expect window.usage("ann").tier is :listed
  expect window.usage("bo") == Usage { tier: :estimated, counted: 0, estimate: 20 }
}

test "of two equally light callers, only one loses their place" {
  var window = opened()
  for caller in ["ann", "bo"] { _ = window.call(caller, 20) }
  expect window.call("cy", 40).tier is :listed
  expect ["ann", "bo"].count(caller => window.usage(caller).counted == 20) == 1
}

test "callers of equal weight don't keep pushing each other off the list" {
  var window = opened()
  for _ in 0..100 {
    for caller in ["ann", "bo", "cy"] { _ = window.call(caller, 1) }
  }

  expect window.usage("ann").counted == 93 and window.usage("bo").counted == 93
}

test "a heavy caller is caught in the middle of a flood that swamps the sketch" {
  var window = opened()
  for n in 0..3000 { _ = window.call("early {n}", 1) }
  for n in 0..300 {
    _ = window.call("ann", 1)
    for other in 0..5 { expect not window.call("late {n} {other}", 1).is_refused(10) }
  }

  expect window.usage("ann").is_refused(10)
}

type CrowdSize = Int where 0 <= it <= 3000
type LightCalls = Int where 1 <= it <= 3

fn Window.let_in_crowd(edit self, name: Str, size: CrowdSize, most_calls: LightCalls) {
  for n in 0..size { _ = @call("{name} {n}", 1 + n % most_calls) }
}

// Who is heavy is judged here by the calls that were really made, and not by any estimate.
test "whenever crowds come, those who really call the most are listed, stay so and rank first" (
  key: HashKey,
  crowds: [CrowdSize; 3],
  most_calls: LightCalls,
) {
  var window = Window()
  window.reopen(Window(), Moment.epoch(), Plan { ..small, list_places: 3 }, key)
  var kept = List<(Caller, Usage)>()
  for at, heavy in ["ann", "bo"] {
    window.let_in_crowd("before {heavy}", crowds[at], most_calls)
    for _ in 0..60 { _ = window.call(heavy, 1) }
    expect window.usage(heavy).is_refused(10)
    kept.push((heavy, window.usage(heavy)))
  }

  window.let_in_crowd("last", crowds[2], most_calls)
  expect window.add_sponsor("sam")
  _ = window.call("sam", 1)
  expect window.heaviest(2).sorted_by(((caller, _)) => caller[..]) == kept
}

type FewCalls = Int where 1 <= it <= 40

// The model is one plain count for every caller, which is what the maintainer can't afford.
test "each caller's true count is between what's counted and what's estimated" (
  reports: List<(u8, FewCalls)>,
) {
  var window = opened(), truth = Map<Text, Int>()
  for n in 0..100 { _ = window.call("crowd {n}", 2) }
  for (number, calls) in reports {
    caller = "caller {number % 12}"
    truth.get_or_insert(caller, 0) += calls
    if window.call(caller, calls).is_refused(10) { expect truth[caller] > 10 }
    expect window.listed.size() <= 2
    for name, count in truth {
      usage = window.usage(name)
      expect usage.counted <= count <= usage.estimate
    }
  }
}

test "with refunds too, no estimate is too low, and no refunded call leads to a refusal" (
  changes: List<(u8, FewCalls, Bool)>,
) {
  var window = opened(), truth = Map<Text, Int>()
  for n in 0..100 {
    _ = window.call("caller {n}", 2)
    truth["caller {n}"] = 2
  }

  expect window.add_sponsor("caller 0")
  expect window.set_limit("caller 1", OwnLimit { calls: 10 }) is :set
  for (number, calls, is_refund) in changes {
    caller = "caller {number % 8}"
    if is_refund { window.refund(caller, calls) } else { _ = window.call(caller, calls) }
    truth[caller] = if is_refund { max(truth[caller] - calls, 0) } else { truth[caller] + calls }
    if window.usage(caller).is_refused(10) { expect truth[caller] > 10 }
    for name, count in truth {
      usage = window.usage(name)
      expect usage.counted <= count <= usage.estimate
    }
  }
}

test "a refund for a caller who is only in the sketch lowers no counter" {
  var window = opened()
  for n in 0..300 { _ = window.call("crowd {n}", 1) }
  before = List.filled_by(300, n => window.usage("crowd {n}"))
  for n, usage in before {
    if usage.tier is :estimated { window.refund("crowd {n}", 1) }
  }

  expect List.filled_by(300, n => window.usage("crowd {n}")) == before
}

test "a refund makes a listed caller lighter, and their place easier to take" {
  var window = opened()
  _ = window.call("ann", 30)
  _ = window.call("bo", 20)
  window.refund("ann", 25)
  expect window.heaviest(1) == [("bo", window.usage("bo"))]
  expect window.call("cy", 9).tier is :estimated and window.usage("ann").tier is :listed
  expect window.call("cy", 1).tier is :listed
  expect window.usage("ann") == Usage { tier: :estimated, counted: 0, estimate: 5 }
}

test "refunded calls that the sketch saw are in the estimate again once an exact count ends" {
  var window = opened()
  _ = window.call("ann", 7)
  expect window.set_limit("ann", OwnLimit { calls: 10 }) is :set
  _ = window.call("ann", 5)
  window.refund("ann", 12)
  expect window.usage("ann").estimate == 0 and window.remove_limit("ann")
  expect window.call("ann", 1) == Usage { tier: :listed, counted: 1, estimate: 8 }
}

test "a refused caller who becomes a sponsor keeps their count, and frees their place" {
  var window = opened()
  expect window.call("ann", 20).is_refused(10)
  expect window.add_sponsor("ann") and window.listed.size() == 0
  usage = window.call("ann", 1)
  expect usage == Usage { tier: :sponsor, counted: 21, estimate: 21 } and not usage.is_refused(10)
}

test "calls made as a sponsor stay in the estimate, but never lead to a refusal" {
  var window = opened()
  _ = window.call("ann", 3)
  expect window.add_sponsor("ann")
  expect window.call("ann", 50) == Usage { tier: :sponsor, counted: 50, estimate: 53 }
  expect window.remove_sponsor("ann")
  expect window.call("ann", 10) == Usage { tier: :listed, counted: 10, estimate: 63 }
}

test "a sponsor over the quota is refused, and none is dropped" {
  var window = opened()
  for n in 0..10_000 { expect window.add_sponsor("sponsor {n}") }
  expect not window.add_sponsor("ann") and window.add_sponsor("sponsor 0")
  expect window.sponsor_names().size == 10_000
}

test "a list that's longer than its places is noticed" {
  var window = opened()
  for caller in ["ann", "bo"] { _ = window.call(caller, 8) }
  expect window.is_within_size()
  window.listed.insert("cy", Tally {})
  expect not window.is_within_size()
}
