// Callers' own limits.
import tasks
import server/scenarios { anonymous, kill, move_clock, power_loss, start, stored_rows }
import ./helpers {
  Who, add_sponsor, counted, counts, failure, front_end, is_allowed, limited_names, look_up,
  maintainer, remove_limit, remove_sponsor, report, set_limit, with_server,
}

with scenarios

test "a caller's own limit applies until it's removed, below the free limit or above it" {
  with_server(() => {
    _ = report("ann", 5)
    expect set_limit("ann", 3).status() == 204 and look_up("ann") == ("limited", 0, 5)
    expect report("ann", 3).body
      == (
        `{"allowed":true,"tier":"limited","counted":3,"estimate":8,`
          + `"free_limit":3,"resets_at":"2027-03-02T00:00:00.000Z"}`
      )

    expect not is_allowed(report("ann")) and counted("ann") == 4

    expect set_limit("ann", 20).status() == 204
    reply = report("ann", 16)
    expect is_allowed(reply) and counts(reply) == ("limited", 20, 25)
    expect reply.int_at("free_limit") == 20
    expect not is_allowed(report("ann")) and counted("ann") == 21

    expect remove_limit("ann").status() == 204
    expect remove_limit("ann").status() == 404
    expect look_up("ann") == ("estimated", 0, 26)
    freed = report("ann")
    expect is_allowed(freed) and counts(freed) == ("listed", 1, 27)
    expect freed.int_at("free_limit") == 10
  })
}

test "limited callers take no place on the list, and nobody is a sponsor too" {
  with_server(() => {
    start(["LIST_PLACES=1"])
    expect not is_allowed(report("bo", 11)) and look_up("bo") == ("listed", 11, 11)
    _ = set_limit("bo", 12)
    expect maintainer().get("/crowding").int_at("list.used") == 0
    expect is_allowed(report("bo")) and look_up("bo") == ("limited", 12, 12)
    expect report("cy", 500).text_at("tier") == "listed"

    _ = set_limit("bot", 0)
    blocked = report("bot")
    expect not is_allowed(blocked) and counts(blocked) == ("limited", 1, 1)
    expect blocked.int_at("free_limit") == 0
    _ = report("di", 2000)
    expect maintainer().get("/heaviest").json_at("callers")
      == (
        `[{"caller":"di","tier":"listed","counted":2000,"estimate":2000},`
          + `{"caller":"bo","tier":"limited","counted":12,"estimate":12},`
          + `{"caller":"bot","tier":"limited","counted":1,"estimate":1}]`
      )

    _ = add_sponsor("acme")
    expect failure(set_limit("acme", 5)) == (409, "is_sponsor")
    expect add_sponsor("bo").status() == 204
    sponsored = report("bo", 5)
    expect is_allowed(sponsored) and counts(sponsored) == ("sponsor", 17, 17)
    expect sponsored.int_at("free_limit") == 10
    _ = remove_sponsor("bo")
    expect look_up("bo") == ("estimated", 0, 17)
    expect maintainer().get("/limits").body
      == `{"limits":[{"caller":"bot","limit":0,"until":null,"counted":1}]}`
  })
}

test "a limit outlasts a crash, and goes into the window that follows a cut" {
  with_server(() => {
    start(["WINDOW=365d"])
    _ = set_limit("10.0.0.0/8", 2)
    expect not is_allowed(report("10.0.0.0/8", 3))
    kill()
    start([])
    expect not is_allowed(report("10.0.0.0/8")) and look_up("10.0.0.0/8") == ("limited", 4, 4)

    start(["WINDOW=24h"])
    reply = report("10.0.0.0/8", 2)
    expect is_allowed(reply) and counts(reply) == ("limited", 2, 2)
    expect look_up("10.0.0.0/8", "previous") == ("limited", 4, 4)
  })
}

test "limits are listed in byte order, and their names are written as sponsors' are" {
  with_server(() => {
    expect maintainer().get("/limits").body == `{"limits":[]}`
    longest = "é".repeat(64)
    for name in [longest[..], "b", "ab", "a/b", "a", "Z", "9", "10"] {
      expect set_limit(name, 1_000_000_000).status() == 204
    }

    expect set_limit(longest + "a", 1).status() == 400
    expect remove_limit(longest + "a").status() == 404
    expect limited_names() == ["10", "9", "Z", "a", "a/b", "ab", "b", longest]
    expect remove_limit("a/b").status() == 204 and not limited_names().has("a/b")
  })
}

test "a bad body, or anyone but the maintainer, sets and changes no limit" {
  with_server(() => {
    _ = set_limit("bo", 7)
    rows = stored_rows()
    for path in ["/limits/ann", "/limits/bo"] {
      for body in [
        `{}`,
        `{"limit":-1}`,
        `{"limit":1.5}`,
        `{"limit":1000000001}`,
        `{"limit":5,"until":"soon"}`,
        `{"limit":5,"until":"2020-01-01T00:00:00.000Z"}`,
        `{"limit":5,"until":"2027-03-01T08:59:59.000Z"}`,
        `{"limit":5,"until":"2030-01-01"}`,
        `{"limit":5,"until":""}`,
        `{"limit":5,"until":1900000000000}`,
        `{"until":"2030-01-01T00:00:00.000Z"}`,
        `{"limit":null}`,
        `{"limit":"5"}`,
        `{"limit":5,"untill":"2030-01-01T00:00:00.000Z"}`,
        `5`,
        "",
      ] {
        expect maintainer().put(path, body).status() == 400
      }

      for (client, status) in [(front_end(), 403), (anonymous(), 401)] {
        expect client.put(path, `{"limit":5}`).status() == status
        expect client.delete(path).status() == status and client.get("/limits").status() == status
      }
    }

    expect stored_rows() == rows and limited_names() == ["bo"]
  })
}

test "a limit lapses with the first window that starts at or after its until" {
  with_server(() => {
    move_clock(3h - 53 * 24h)  // to noon on 7 January
    _ = set_limit("ann", 2, until: "2027-01-08T00:00:00.000Z")
    _ = set_limit("bo", 2, until: "2027-01-08T06:00:00.000Z")
    _ = set_limit("cy", 2)
    for who in Who.all { expect not is_allowed(report(who.name, 9)) }

    move_clock(19h)
    expect maintainer().get("/limits").json_at("limits")
      == (
        `[{"caller":"bo","limit":2,"until":"2027-01-08T06:00:00.000Z","counted":0},`
          + `{"caller":"cy","limit":2,"until":null,"counted":0}]`
      )

    expect look_up("ann") == ("estimated", 0, 0)
    expect remove_limit("ann").status() == 404
    for (caller, tier) in [("ann", "listed"), ("bo", "limited"), ("cy", "limited")] {
      reply = report(caller, 3)
      expect is_allowed(reply) == (caller == "ann") and counts(reply) == (tier, 3, 3)
    }

    expect look_up("ann", "previous") == ("limited", 9, 9)
    move_clock(24h)
    expect limited_names() == ["cy"]
  })
}

test "a new limit replaces the until too, however far off it is" {
  (far_off, shown) = each(
    ("9999-12-31T23:59:59.999Z", "9999-12-31T23:59:59.999Z"),
    ("9999-12-31T23:59:59-23:59", "+010000-01-01T23:58:59.000Z"),
  )
  with_server(() => {
    for who in Who.all {
      _ = set_limit(who.name, 2, until: "2027-03-01T10:00:00.000Z")
    }

    _ = set_limit("ann", 3)
    expect maintainer().put("/limits/bo", `{"limit":3,"until":null}`).status() == 204
    expect set_limit("cy", 3, until: far_off).status() == 204
    move_clock(24h)
    _ = report("ann")
    start([])
    expect limited_names() == ["ann", "bo", "cy"]
    expect maintainer().get("/limits").text_at("limits.2.until") == shown
  })
}

test "whatever fails, a limit is set wholly or not at all, and the caller keeps their count" {
  with_server(() => {
    _ = report("ann", 11)
    answered = simulate(() => set_limit("ann", 12)).end is :status(204)
    power_loss()
    start([])
    is_limited = limited_names() == ["ann"]
    expect is_limited or not answered
    expect maintainer().get("/crowding").int_at("list.used") == if is_limited { 0 } else { 1 }
    reply = report("ann")
    expect reply.int_at("counted") == 12 and is_allowed(reply) == is_limited
  })
}

test "whatever fails, a limit is removed wholly or not at all, and the estimate stays" {
  with_server(() => {
    _ = set_limit("ann", 2)
    _ = report("ann", 5)
    answered = simulate(() => remove_limit("ann")).end is :status(204)
    power_loss()
    start([])
    is_limited = limited_names() == ["ann"]
    expect not (is_limited and answered)
    expect look_up("ann") == if is_limited { ("limited", 5, 5) } else { ("estimated", 0, 5) }
  })
}

test "when a limit, a sponsorship and a report race, the caller ends as just a sponsor" {
  with_server(() => {
    _ = report("ann", 11)
    replies = simulate(only: [], () => tasks.map_index(3, n => match n {
      0 => set_limit("ann", 0)
      1 => add_sponsor("ann")
      else => report("ann")
    }))

    expect is_allowed(replies[2]) == (replies[2].text_at("tier") == "sponsor")
    expect look_up("ann") == ("sponsor", 12, 12) and limited_names() == []
  })
}

test "when three reports race to begin a window, a caller with a limit of 1 is served once" {
  with_server(() => {
    _ = set_limit("ann", 1)
    move_clock(24h)
    replies = simulate(only: [], () => tasks.map_index(3, _ => report("ann")))
    expect replies.count(reply => is_allowed(reply)) == 1 and counted("ann") == 3
  })
}
