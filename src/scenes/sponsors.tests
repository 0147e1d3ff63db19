// Naming sponsors, and how they're counted.
import server/scenarios { kill, move_clock, power_loss, start }
import ./helpers {
  add_sponsor, is_allowed, look_up, maintainer, remove_sponsor, report, with_server,
}

with scenarios

test "a sponsor is counted exactly and never refused, day after day, until that ends" {
  with_server(() => {
    expect add_sponsor("10.0.0.0/8").status() == 204
    for _ in 0..3 {
      expect report("10.0.0.0/8").int_at("counted") == 1
      expect add_sponsor("10.0.0.0/8").status() == 204
      reply = report("10.0.0.0/8", 500)
      expect is_allowed(reply) and reply.text_at("tier") == "sponsor"
      expect reply.int_at("counted") == 501 and reply.int_at("estimate") == 501

      move_clock(24h)
      kill()
      start([])
      expect maintainer().get("/sponsors").body == `{"sponsors":["10.0.0.0/8"]}`
    }

    expect remove_sponsor("10.0.0.0/8").status() == 204
    expect remove_sponsor("10.0.0.0/8").status() == 404
    expect not is_allowed(report("10.0.0.0/8", 11))
    move_clock(24h)
    expect maintainer().get("/sponsors").body == `{"sponsors":[]}`
  })
}

test "sponsors show as such in a window that nothing has been saved in yet" {
  with_server(() => {
    for name in ["ann", "bo"] { _ = add_sponsor(name) }
    _ = report("bo", 3)
    move_clock(24h)
    expect maintainer().get("/sponsors").body == `{"sponsors":["ann","bo"]}`
    expect look_up("ann") == ("sponsor", 0, 0) and look_up("bo") == ("sponsor", 0, 0)
    expect look_up("cy") == ("estimated", 0, 0) and look_up("bo", "previous") == ("sponsor", 3, 3)
  })
}

test "a sponsor's name is as long as a caller's may be, and no longer" {
  with_server(() => {
    longest = "é".repeat(64)
    expect add_sponsor(longest).status() == 204
    expect add_sponsor(longest + "a").status() == 400
    expect remove_sponsor(longest + "a").status() == 404
    expect report(longest).text_at("tier") == "sponsor"
  })
}

test "whatever fails, a sponsor is named wholly or not at all, and keeps their count" {
  with_server(() => {
    _ = report("ann", 11)
    answered = simulate(() => add_sponsor("ann")).end is :status(204)
    power_loss()
    start([])
    is_sponsor = maintainer().get("/sponsors").contains("ann")
    expect is_sponsor or not answered
    expect maintainer().get("/crowding").int_at("list.used") == if is_sponsor { 0 } else { 1 }
    reply = report("ann")
    expect reply.int_at("counted") == 12 and is_allowed(reply) == is_sponsor
  })
}
