// A retry under its key gets the first answer, and changes nothing.
import tasks
import server/scenarios { kill, move_clock, power_loss, start, wait }
import ./helpers {
  add_sponsor, counted, end_of_first_day, failure, is_allowed, keyed, look_up, maintainer, refund,
  remove_limit, remove_sponsor, report, set_limit, with_server,
}

with scenarios

test "a retry is marked as one, and a key that's empty or used for another request is refused" {
  with_server(() => {
    first = report("ann", 8, by: keyed("a"))
    retry = report("ann", 8, by: keyed("a"))
    expect retry.body == first.body and retry.header("x-already-done") == "1"

    reused = report("bo", 8, by: keyed("a"))
    expect failure(reused) == (409, "key_reused")
      and reused.header("x-key-conflict") == "key_reused"
    expect failure(report("ann", 8, by: keyed(" "))) == (400, "odd_key") and counted("ann") == 8

    retrying = keyed("b", maintainer())
    expect add_sponsor("ann", by: retrying).status() == 204
    expect failure(add_sponsor("bo", by: retrying)) == (409, "key_reused")
    expect failure(remove_sponsor("ann", by: retrying)) == (409, "key_reused")
  })
}

test "a retry of a report gets the first answer, even after its window has ended" {
  with_server(() => {
    move_clock(14h + 58m)
    first = report("ann", 11, by: keyed("a"))
    expect not is_allowed(first) and first.int_at("counted") == 11
    wait(5m)
    retry = report("ann", 11, by: keyed("a"))
    expect retry.body == first.body and retry.text_at("resets_at") == end_of_first_day
    expect look_up("ann").2 == 0 and look_up("ann", "previous") == ("listed", 11, 11)
  })
}

test "a retry of a refund gets the first answer, even after its window has ended" {
  with_server(() => {
    move_clock(14h + 58m)
    _ = report("ann", 11)
    expect refund("ann", 2, by: keyed("a")).status() == 204
    wait(5m)
    _ = report("ann", 3)
    expect refund("ann", 2, by: keyed("a")).status() == 204
      and refund("ann", 2, by: keyed("b")).status() == 409
    expect counted("ann") == 3 and look_up("ann", "previous") == ("listed", 9, 9)
  })
}

test "a retry of a limit gets the first answer, even after its until" {
  with_server(() => {
    retrying = keyed("a", maintainer())
    until = "2027-03-01T09:02:00.000Z"
    expect set_limit("ann", 2, until, by: retrying).status() == 204
    wait(5m)
    expect set_limit("ann", 2, until, by: retrying).status() == 204
    expect set_limit("ann", 2, until).status() == 400
  })
}

test "a retry of a limit's removal doesn't remove a newer limit" {
  with_server(() => {
    retrying = keyed("d", maintainer())
    _ = set_limit("ann", 0)
    expect remove_limit("ann", by: retrying).status() == 204
    _ = set_limit("ann", 3)
    expect remove_limit("ann", by: retrying).status() == 204 and look_up("ann").0 == "limited"
  })
}

test "a retry of a refund that changed no count isn't taken off once the caller is listed" {
  with_server(() => {
    _ = report("ann", 5)
    expect refund("ann", 2, by: keyed("a")).status() == 204
    power_loss()
    start([])
    _ = report("ann", 4)
    expect refund("ann", 2, by: keyed("a")).status() == 204 and look_up("ann") == ("listed", 4, 9)
  })
}

test "a refund's key outlasts a crash, and is one of those that reports use" {
  with_server(() => {
    start(["RETRY_KEYS=1"])
    _ = report("ann", 9)
    expect refund("ann", 2, by: keyed("a")).status() == 204
    kill()
    start([])
    expect refund("ann", 2, by: keyed("a")).status() == 204 and counted("ann") == 7
    no_room = refund("ann", 2, by: keyed("b"))
    expect failure(no_room) == (429, "too_many") and not no_room.body.contains("allowed")
    expect report("ann", 8, by: keyed("c")).status() == 429 and counted("ann") == 7
    expect refund("ann", 2).status() == 204 and counted("ann") == 5
  })
}

test "a refund can't use its report's key, and one that fails takes no key" {
  with_server(() => {
    start(["RETRY_KEYS=2"])
    _ = report("ann", 9, by: keyed("a"))
    expect failure(refund("ann", 2, by: keyed("a"))) == (409, "key_reused")
    late = refund("ann", 2, "2027-03-01T00:00:00.000Z", by: keyed("b"))
    expect failure(late) == (409, "wrong_window")
    expect refund("ann", 2, by: keyed("c")).status() == 204
    expect failure(refund("ann", 3, by: keyed("c"))) == (409, "key_reused")
    expect refund("ann", 2, by: keyed("d")).status() == 429 and counted("ann") == 7
  })
}

test "a retry isn't answered until the first try is saved" {
  with_server(() => {
    scenarios.set_disk_fault(:slow(5s))
    ends = tasks.map_index(3, n => {
      wait(1s * n)
      if n < 2 { return some(report("ann", 8, by: keyed("a")).end) }
      power_loss()
      none
    })

    expect ends[0] is not some(:status(200)) and ends[1] is not some(:status(200))
  })
}

// `simulate` tries a crash, a power loss, a full disk and a failed sync at each write in turn.
test "whatever fails, a retried report is counted once, even if it begins a new window" {
  with_server(() => {
    for _ in 0..2 {
      _ = report("bo", 2)
      _ = report("cy", 9)
      move_clock(24h)
    }

    _ = simulate(() => report("ann", 8, by: keyed("key")))
    expect is_allowed(report("ann", 8, by: keyed("key")))
    expect counted("ann") == 8 and counted("cy") == 0
    expect maintainer().get("/callers/cy?window=previous").int_at("counted") == 9
  })
}

test "whatever fails, a refund that was answered is kept, and its retry is taken off once" {
  with_server(() => {
    _ = report("ann", 11)
    reply = simulate(() => refund("ann", 2, by: keyed("key")))
    power_loss()
    start([])
    usage = look_up("ann")
    match reply.end {
      :status(204) => expect usage == ("listed", 9, 9)
      :status(_) if reply.text_at("error") != "unsure" => expect usage == ("listed", 11, 11)
      else => expect usage == ("listed", 9, 9) or usage == ("listed", 11, 11)
    }

    expect refund("ann", 2, by: keyed("key")).status() == 204 and look_up("ann") == ("listed", 9, 9)
  })
}

test "when a refund, its retry, another refund and a report race, each is counted once" {
  with_server(() => {
    _ = report("ann", 20)
    replies = simulate(only: [], () => tasks.map_index(4, n => match n {
      0 | 1 => refund("ann", 2, by: keyed("a"))
      2 => refund("ann", 4)
      else => report("ann")
    }))

    expect replies.map(reply => reply.status()) == [204, 204, 204, 200]
    expect look_up("ann") == ("listed", 15, 15)
  })
}
