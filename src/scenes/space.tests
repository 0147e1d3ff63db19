// The tables keep to their size, and a large window is cleared in steps.
import tasks
import server/scenarios { kill, move_clock, start, stored_rows }
import ./helpers {
  add_sponsor, is_allowed, keyed, look_up, maintainer, refund, remove_sponsor, report, set_limit,
  with_server,
}

with scenarios

fn flood() {
  for n in 0..60 { expect report("caller {n}", 1 + n % 12).status() == 200 }
}

// Returns how many of the sketches' pages are on disk, and how many listed callers.
fn stored_sizes() -> (Int, Int) {
  rows = stored_rows()
  (
    rows.count(row => row.table.ends_with("pages")),
    rows.count(row => row.table.ends_with("listed")),
  )
}

test "a flood of callers stores only the sketch and the list" {
  with_server(() => {
    kill()
    start(["SKETCH_KB=2"])
    for _ in 0..3 {
      flood()
      move_clock(24h)
    }

    expect stored_sizes() == (2 * 2, 2 * 3)
  })
}

test "full tables shrink to smaller settings a window at a time, and lose no count meanwhile" {
  with_server(() => {
    start(["SKETCH_KB=3"])
    flood()
    move_clock(24h)
    flood()
    expect stored_sizes() == (3 + 3, 3 + 3)
    counts = List.filled_by(60, n => maintainer().get("/callers/caller%20{n}").body)

    start(["SKETCH_KB=1", "LIST_PLACES=1"])
    expect List.filled_by(60, n => maintainer().get("/callers/caller%20{n}").body) == counts
    flood()
    expect stored_sizes() == (3 + 3, 3 + 3)

    move_clock(24h)
    flood()
    expect stored_sizes() == (3 + 1, 3 + 1)
    crowding = maintainer().get("/crowding")
    expect crowding.int_at("sketch.counters") == 128
    expect crowding.json_at("list") == `{"places":1,"used":1}`

    move_clock(24h)
    flood()
    expect stored_sizes() == (1 + 1, 1 + 1)
  })
}

// Leaves too many sponsors in both windows to replace in one change, and ends the second.
fn fill_two_windows() {
  for n in 0..260 { _ = add_sponsor("sponsor-{n}") }
  for n in 0..260 { _ = report("sponsor-{n}") }
  _ = report("ann", 11)
  _ = set_limit("bad", 0)
  move_clock(24h)
  _ = report("bo", 11)
  _ = remove_sponsor("sponsor-0")
  _ = add_sponsor("sam")
  move_clock(24h)
}

fn expect_third_window() {
  expect look_up("ann") == ("listed", 8, 8) and look_up("bo", "previous") == ("listed", 11, 11)
  expect maintainer().get("/heaviest").int_at("callers.size") == 1
  expect maintainer().get("/sponsors").int_at("sponsors.size") == 260
  expect look_up("sam").0 == "sponsor" and look_up("sponsor-0").0 == "estimated"
  expect not is_allowed(report("bad"))
}

test "whatever fails while a large window is cleared, the next begins whole" {
  set_time_limit(300s)
  with_server(() => {
    fill_two_windows()
    _ = simulate(() => report("ann", 8, by: keyed("key")))
    expect is_allowed(report("ann", 8, by: keyed("key")))
    expect_third_window()
  })
}

test "when a report and its retries race to clear a large window, it's counted once" {
  set_time_limit(300s)
  with_server(() => {
    fill_two_windows()
    replies = simulate(only: [], () => tasks.map_index(3, _ => report("ann", 8, by: keyed("key"))))
    expect replies.all(reply => reply.int_at("counted") == 8)
    expect_third_window()
  })
}

test "a request that's refused doesn't clear a large window that the clock may come back to" {
  with_server(() => {
    fill_two_windows()
    rows = stored_rows()
    expect refund("bo", 1).status() == 409 and set_limit("sam", 1).status() == 409
    expect remove_sponsor("bo").status() == 404 and stored_rows() == rows
    expect remove_sponsor("sam").status() == 204
  })
}
