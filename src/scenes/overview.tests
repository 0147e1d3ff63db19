// What the maintainer sees of the callers and the tables.
import server/scenarios { move_clock, start }
import ./helpers { add_sponsor, is_allowed, maintainer, report, set_limit, verdict, with_server }

with scenarios

test "the maintainer sees the heaviest callers, of this window and the last" {
  with_server(() => {
    for sponsor in ["sam", "idle"] { _ = add_sponsor(sponsor) }
    for (caller, calls) in [("ann", 7), ("ann", 2), ("bo", 30), ("cy", 2), ("sam", 12)] {
      _ = report(caller, calls)
    }

    heaviest = (
      `[{"caller":"bo","tier":"listed","counted":30,"estimate":30},`
        + `{"caller":"sam","tier":"sponsor","counted":12,"estimate":12},`
        + `{"caller":"ann","tier":"listed","counted":2,"estimate":9}]`
    )
    expect maintainer().get("/heaviest").json_at("callers") == heaviest
    expect maintainer().get("/heaviest?limit=2").int_at("callers.size") == 2
    expect maintainer().get("/heaviest?limit=1").text_at("callers.0.caller") == "bo"
    expect maintainer().get("/callers/cy").body
      == `{"caller":"cy","tier":"estimated","counted":0,"estimate":2}`
    expect maintainer().get("/heaviest?window=previous").status() == 404

    // Nothing is written after midnight, so these reads have to notice the new window themselves.
    move_clock(24h)
    expect maintainer().get("/heaviest").json_at("callers") == "[]"
    expect maintainer().get("/heaviest?window=previous").json_at("callers") == heaviest
    expect maintainer().get("/callers/cy").int_at("estimate") == 0
    expect maintainer().get("/callers/cy?window=previous").int_at("estimate") == 2
  })
}

test "a crowd of light callers neither hides a heavy one nor gets them served again" {
  with_server(() => {
    start(["SKETCH_KB=1"])
    expect not is_allowed(report("ann", 15))
    for n in 0..1500 { _ = report("visitor {n}", 2) }
    expect maintainer().get("/callers/stranger").int_at("estimate") > 2 * 15

    expect maintainer().get("/heaviest?limit=1").json_at("callers")
      == `[{"caller":"ann","tier":"listed","counted":15,"estimate":15}]`
    expect not is_allowed(report("ann"))
  })
}

test "limited callers are ranked by weight once they've called, in this window and the last" {
  with_server(() => {
    for caller in ["ann", "bo", "cy", "idle"] { _ = set_limit(caller, 5) }
    for (caller, calls) in [("ann", 1), ("bo", 7), ("cy", 3)] { _ = report(caller, calls) }
    expect maintainer().get("/heaviest?limit=1").text_at("callers.0.caller") == "bo"
    heaviest = maintainer().get("/heaviest")
    expect heaviest.int_at("callers.size") == 3

    move_clock(24h)
    expect maintainer().get("/heaviest").json_at("callers") == "[]"
    expect maintainer().get("/heaviest?window=previous").body == heaviest.body
  })
}

test "the maintainer sees how full the sketch and the list are" {
  with_server(() => {
    _ = report("ann", 2)
    _ = report("bo", 9)
    crowding = maintainer().get("/crowding")
    expect crowding.text_at("starts") == "2027-03-01T00:00:00.000Z"
    expect crowding.int_at("sketch.counters") == 131_072 and crowding.int_at("sketch.used") == 4
    expect crowding.json_at("list") == `{"places":3,"used":1}`

    move_clock(24h)
    _ = report("bo")
    expect maintainer().get("/crowding").int_at("sketch.used") == 0
    expect maintainer().get("/crowding?window=previous").body == crowding.body
  })
}

test "a name that can't be sent in a path is metered, but can't be looked up or given anything" {
  with_server(() => {
    for at, (name, status) in [("\u{fffd}", 404), ("a/../b", 400)] {
      expect verdict(report(name, 11)) == (200, false)
      heaviest = maintainer().get("/heaviest")
      expect List.filled_by(at + 1, n => heaviest.text_at("callers.{n}.caller")).has(name)

      expect maintainer().get("/callers/{name.percent_encode()}").status() == status
      expect add_sponsor(name).status() == status
      expect set_limit(name, 0).status() == status
    }
  })
}
