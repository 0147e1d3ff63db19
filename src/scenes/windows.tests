// When a window ends, by the clock or by a shorter WINDOW.
import tasks
import server/scenarios { kill, move_clock, power_loss, start, wait }
import ../main
import ./helpers {
  add_sponsor, counted, front_end_tokens, is_allowed, keyed, maintainer, maintainer_tokens, report,
  verdict, with_server,
}

with scenarios

test "counts begin again each day, across restarts" {
  with_server(() => {
    for date in 2..=4 {
      expect report("ann", 5).int_at("estimate") == 5
      kill()
      start([])
      reply = report("ann")
      expect reply.int_at("estimate") == 6
      expect reply.text_at("resets_at") == "2027-03-0{date}T00:00:00.000Z"
      move_clock(24h)
    }
  })
}

test "a window of the configured length ends on time, and a longer one waits for it" {
  scenarios.run(main.main, settings: [front_end_tokens, maintainer_tokens, "WINDOW=20m"], () => {
    reply = report("ann", 1001)  // A scene begins just after 09:00.
    expect not is_allowed(reply) and reply.text_at("resets_at") == "2027-03-01T09:20:00.000Z"
    move_clock(19m + 50s)
    expect report("ann").int_at("counted") == 1002

    move_clock(10s)
    reply_next = report("ann")
    expect is_allowed(reply_next) and reply_next.int_at("estimate") == 1
    expect reply_next.text_at("resets_at") == "2027-03-01T09:40:00.000Z"
    expect maintainer().get("/callers/ann?window=previous").int_at("counted") == 1002

    start(["WINDOW=1h"])
    expect report("ann").int_at("estimate") == 2
    move_clock(20m)
    expect report("ann").int_at("estimate") == 1
    crowding = maintainer().get("/crowding")
    expect crowding.text_at("starts") == "2027-03-01T09:40:00.000Z"
    expect crowding.text_at("ends") == "2027-03-01T10:00:00.000Z"
  })
}

test "when reports and a sponsorship race to begin a window, only one window begins" {
  with_server(() => {
    _ = report("ann", 11)
    move_clock(24h)
    replies = simulate(only: [], () => tasks.map_index(3, n => {
      if n == 0 { add_sponsor("ann") } else { report("ann", n) }
    }))

    expect replies.map(reply => reply.status()) == [204, 200, 200]
    expect maintainer().get("/callers/ann").body
      == `{"caller":"ann","tier":"sponsor","counted":3,"estimate":3}`
    expect maintainer().get("/callers/ann?window=previous").body
      == `{"caller":"ann","tier":"listed","counted":11,"estimate":11}`
  })
}

test "when the clock is set back, the maintainer sees the window that reports are counted in" {
  (length, step) = each(("10s", 30s), ("1h", 30m), ("1h", 3h))
  with_server(() => {
    start(["WINDOW={length}"])
    _ = report("ann", 5)
    move_clock(-step)
    estimate = report("ann").int_at("estimate")
    expect estimate == if step == 3h { 1 } else { 6 }
    expect maintainer().get("/callers/ann").int_at("estimate") == estimate
  })
}

test "a clock that's days out for one report loses none of today's counts" {
  error = each(3 * 24h, -3 * 24h)
  with_server(() => {
    _ = add_sponsor("sam")
    for (caller, calls) in [("ann", 5), ("bo", 11), ("sam", 20)] { _ = report(caller, calls) }
    move_clock(error)
    _ = report("cy")
    move_clock(-error)

    reply = report("ann")
    expect reply.text_at("resets_at") == "2027-03-02T00:00:00.000Z"
    expect reply.int_at("estimate") == 6
    expect not is_allowed(report("bo"))
    expect report("sam").int_at("counted") == 21
  })
}

test "a shorter WINDOW ends the window at once, and keeps its counts and the sponsors" {
  with_server(() => {
    start(["WINDOW=365d"])
    _ = add_sponsor("acme")
    _ = report("acme", 3)
    expect not is_allowed(report("ann", 11))

    start(["WINDOW=24h"])
    expect maintainer().get("/callers/ann").int_at("estimate") == 0
    expect maintainer().get("/callers/ann?window=previous").int_at("counted") == 11
    expect report("ann").body
      == (
        `{"allowed":true,"tier":"listed","counted":1,"estimate":1,`
          + `"free_limit":10,"resets_at":"2027-03-02T00:00:00.000Z"}`
      )

    expect maintainer().get("/callers/acme").body
      == `{"caller":"acme","tier":"sponsor","counted":0,"estimate":0}`
    expect maintainer().get("/callers/acme?window=previous").int_at("counted") == 3
    cut_at = maintainer().get("/crowding?window=previous").text_at("ends")
    expect cut_at.starts_with("2027-03-01T09:00:")
    expect maintainer().get("/crowding").text_at("starts") == cut_at

    // A WINDOW that's at least as long as the new window ends nothing.
    for restarts, length in ["24h", "48h", "15h"] {
      kill()
      start(["WINDOW={length}"])
      reply = report("ann")
      expect reply.int_at("counted") == 2 + restarts
      expect reply.text_at("resets_at") == "2027-03-02T00:00:00.000Z"
      expect maintainer().get("/callers/ann?window=previous").int_at("counted") == 11
    }
  })
}

test "on going from 1,000 a day to 50 an hour, the day's calls don't count against the 50" {
  scenarios.run(main.main, settings: [front_end_tokens, maintainer_tokens], () => {
    move_clock(5h + 9m)
    _ = report("ann", 900)
    move_clock(1m)
    start(["WINDOW=1h", "FREE_LIMIT=50"])
    reply = report("ann", 50)
    expect is_allowed(reply) and reply.text_at("tier") == "listed" and reply.int_at("counted") == 50
    expect reply.text_at("resets_at") == "2027-03-01T15:00:00.000Z"
    next = report("ann")
    expect not is_allowed(next) and next.int_at("counted") == 51
  })
}

test "a window is cut short as the server starts, and stays so with no report" {
  with_server(() => {
    start(["RETRY_KEYS=1"])
    _ = report("ann", 11, by: keyed("a"))
    start(["WINDOW=1h"])
    current = maintainer().get("/crowding")
    wait(1m)
    expect verdict(report("ann", 1, by: keyed("b"))) == (429, true)
    expect maintainer().get("/crowding?window=previous").text_at("ends")
      == current.text_at("starts")

    power_loss()
    start(["WINDOW=24h"])
    expect report("ann").int_at("counted") == 1
    expect maintainer().get("/crowding").text_at("starts") == current.text_at("starts")
  })
}

test "a cut that the start couldn't make is shown at once, and is saved by the first report" {
  trouble = each("full disk", "wrong clock")
  with_server(() => {
    start(["RETRY_KEYS=1"])
    _ = report("ann", 11, by: keyed("a"))
    kill()
    if trouble == "full disk" { scenarios.set_disk_fault(:full) } else { move_clock(-72h) }
    start(["WINDOW=1h"])
    if trouble == "full disk" { scenarios.set_disk_fault(:ok) } else { move_clock(72h) }

    expect counted("ann") == 0
    expect maintainer().get("/callers/ann?window=previous").int_at("counted") == 11
    wait(1m)
    expect verdict(report("ann", 1, by: keyed("b"))) == (429, true)
    expect report("ann").int_at("counted") == 1
    expect maintainer().get("/crowding?window=previous").text_at("ends").contains("T09:01:")
  })
}

test "whatever fails while a window is cut short, it keeps its counts and the sponsors" {
  with_server(() => {
    _ = add_sponsor("acme")
    _ = report("ann", 11)
    kill()
    simulate(() => {
      start(["WINDOW=1h"])
      _ = report("ann", 8, by: keyed("key"))
    })

    expect is_allowed(report("ann", 8, by: keyed("key"))) and counted("ann") == 8
    expect maintainer().get("/callers/ann?window=previous").int_at("counted") == 11
    expect maintainer().get("/sponsors").body == `{"sponsors":["acme"]}`
  })
}

test "when reports and a sponsorship race after WINDOW is shortened, only one window begins" {
  with_server(() => {
    _ = report("ann", 11)
    start(["WINDOW=1h"])
    _ = simulate(only: [], () => tasks.map_index(3, n => {
      if n == 0 { add_sponsor("ann") } else { report("ann", n) }
    }))

    expect counted("ann") == 3
    expect maintainer().get("/callers/ann?window=previous").int_at("counted") == 11
  })
}
