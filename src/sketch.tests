fn sketch_of(page_count: PageCount) -> Sketch {
  var sketch = Sketch()
  sketch.reset(page_count, [7; 16])
  sketch
}

fn Sketch.add(edit self, caller: Str, calls: Count) { @raise(caller, @estimate(caller) + calls) }

test "a crowded sketch never underestimates" (reports: List<(u8, u8)>) {
  var sketch = sketch_of(1), truth = Map<u8, Int>()
  for (caller, calls) in reports {
    sketch.add("{caller}", Int(calls))
    truth.get_or_insert(caller, 0) += calls
  }

  for caller, calls in truth { expect sketch.estimate("{caller}") >= calls }
}

test "a roomy sketch tells callers apart" {
  var sketch = sketch_of(64)
  for n in 0..200 { sketch.add("caller {n}", n) }
  for n in 0..200 { expect sketch.estimate("caller {n}") == n }
  expect sketch.estimate("a stranger") == 0
}

test "callers spread over all of the pages, and no more" {
  var sketch = sketch_of(3)
  for n in 0..1000 { sketch.add("caller {n}", 1) }
  expect sketch.pages.all().keys() == [0, 1, 2]
}

test "crowding is what strangers really meet" {
  var sketch = sketch_of(64)
  expect sketch.crowding(1)
    == Crowding { counters: 8192, used: 0, mean_overestimate: 0.0, share_near_limit: 0.0 }

  for n in 0..6000 { sketch.add("caller {n}", 1 + n % 20) }
  met = List.filled_by(5000, n => sketch.estimate("stranger {n}"))
  crowding = sketch.crowding(15)
  expect 0.2 < crowding.share_near_limit < 0.8
  expect (crowding.share_near_limit - F64(met.count(n => n >= 15)) / 5000.0).abs() < 0.05
  expect (crowding.mean_overestimate - F64(met.sum()) / 5000.0).abs() < 1.0
}

test "every byte of a new key is random" {
  keys = List.filled_by(64, _ => new_hash_key())
  for at in 0..16 { expect Set.of(keys.map(key => key[at])).size > 32 }
  expect Set.of(keys.flat_map(key => [key[..8].be64(0), key[8..].be64(0)])).size == 128
}

test "names that were chosen to share a caller's page don't under any other key" {
  key: HashKey = [7; 16]
  names = List.filled_by(2000, n => "caller {n}")
  chosen = names.filter(name => locate(name, key, 64).page == locate("ann", key, 64).page)
  expect chosen.size > 20

  var other = copy key
  other[each(0..16)] = 8
  expect chosen.count(name => locate(name, other, 64).page == locate("ann", other, 64).page) < 5
}

test "a sketch counts under the key that it was given" {
  var first = sketch_of(1024), second = Sketch()
  second.reset(1024, [8; 16])
  first.add("ann", 1)
  second.add("ann", 1)
  expect first.pages.all().keys() != second.pages.all().keys()
}
