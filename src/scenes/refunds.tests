// Refunds. Those that have a key are in retries.tests.
import server/scenarios { anonymous, move_clock, start, stored_rows }
import ./helpers {
  add_sponsor, counted, counts, end_of_first_day, failure, front_end, is_allowed, look_up,
  maintainer, refund, report, set_limit, with_server,
}

with scenarios

test "a refund gets a refused caller served again, stops at 0, and leaves them listed" {
  with_server(() => {
    expect not is_allowed(report("ann", 11))
    expect refund("ann", 2).status() == 204 and look_up("ann") == ("listed", 9, 9)
    expect is_allowed(report("ann")) and counted("ann") == 10
    expect not is_allowed(report("ann")) and counted("ann") == 11
    no_calls = `{"caller":"ann","resets_at":"2027-03-02T00:00:00.000Z"}`
    expect front_end().post("/refunds", no_calls).status() == 204 and counted("ann") == 10

    _ = report("bo", 7)
    expect counts(report("bo", 3)) == ("listed", 3, 10)
    expect refund("bo", 5).status() == 204 and look_up("bo") == ("listed", 0, 5)
    expect refund("bo", 100).status() == 204 and look_up("bo") == ("listed", 0, 0)
    expect maintainer().get("/heaviest").int_at("callers.size") == 1
    expect counts(report("bo")) == ("listed", 1, 1)
    expect counted("ann") == 10 and maintainer().get("/crowding").int_at("list.used") == 2
  })
}

test "a sponsor's refund and a limited caller's show in all that the maintainer reads" {
  with_server(() => {
    _ = add_sponsor("acme")
    _ = report("acme", 50)
    _ = set_limit("uni", 40)
    expect not is_allowed(report("uni", 41))
    expect refund("acme", 20).status() == 204 and refund("uni", 2).status() == 204
    expect maintainer().get("/heaviest").json_at("callers")
      == (
        `[{"caller":"uni","tier":"limited","counted":39,"estimate":39},`
          + `{"caller":"acme","tier":"sponsor","counted":30,"estimate":30}]`
      )

    expect maintainer().get("/heaviest?limit=1").text_at("callers.0.caller") == "uni"
    expect maintainer().get("/limits").json_at("limits")
      == `[{"caller":"uni","limit":40,"until":null,"counted":39}]`
    expect is_allowed(report("uni"))
  })
}

test "a refund for an estimated caller or a stranger is answered, and stores nothing" {
  with_server(() => {
    _ = report("ann", 5)
    rows = stored_rows()
    expect refund("ann", 2).status() == 204 and refund("bo", 1_000_000).status() == 204
    expect look_up("ann") == ("estimated", 0, 5) and stored_rows() == rows
  })
}

test "a refund has to name the end of the current window" {
  with_server(() => {
    move_clock(-53 * 24h)  // to 7 January
    start([])
    _ = report("ann", 9)
    move_clock(24h)

    // No report has begun the new window yet, but the old one is over.
    expect failure(refund("ann", 2, "2027-01-08T00:00:00.000Z")) == (409, "wrong_window")
    expect counts(report("ann", 3)) == ("listed", 3, 3)
    for wrong in ["2027-01-08T00:00:00.000Z", "2027-01-09T00:00:00.001Z", "2027-01-10T00:00:00Z"] {
      expect failure(refund("ann", 2, wrong)) == (409, "wrong_window")
    }

    expect counted("ann") == 3 and look_up("ann", "previous") == ("listed", 9, 9)
    expect refund("ann", 2, "2027-01-09T00:00:00.000Z").status() == 204
    expect counted("ann") == 1 and look_up("ann", "previous") == ("listed", 9, 9)
    expect refund("ann", 1, "2027-01-09T01:00:00+01:00").status() == 204 and counted("ann") == 0
  })
}

test "a late refund comes off a new window that has the same resets_at as the one cut short" {
  with_server(() => {
    move_clock(6h)
    expect report("ann", 9).text_at("resets_at") == end_of_first_day
    start(["WINDOW=12h"])
    expect report("ann", 11).text_at("resets_at") == end_of_first_day
    expect refund("ann", 9).status() == 204
    expect counted("ann") == 2 and look_up("ann", "previous") == ("listed", 9, 9)
  })
}

test "a report's resets_at is good for a refund, even if it isn't a whole millisecond" {
  with_server(() => {
    start(["WINDOW=3600000001us"])
    resets_at = report("ann", 9).text_at("resets_at")
    expect resets_at.size > end_of_first_day.size
    expect refund("ann", 2, resets_at).status() == 204 and counted("ann") == 7
  })
}

test "a refund that's malformed or from a stranger changes nothing, but the maintainer may refund" {
  with_server(() => {
    _ = report("ann", 9)
    for calls in [-1, 0, 1_000_001] { expect refund("ann", calls).status() == 400 }
    for caller in ["", "a".repeat(129)] { expect refund(caller, 1).status() == 400 }
    for time in ["soon", "", "2027-03-02"] { expect refund("ann", 1, time).status() == 400 }
    for body in [`{"caller":"ann"}`, `{"caller":"ann","resets_at":null}`, ""] {
      expect front_end().post("/refunds", body).status() == 400
    }

    expect refund("ann", 1, by: anonymous()).status() == 401 and counted("ann") == 9
    expect refund("ann", 1, by: maintainer()).status() == 204 and counted("ann") == 8
  })
}

test "a refund that a full disk fails changes no count" {
  with_server(() => {
    _ = report("ann", 11)
    scenarios.set_disk_fault(:full)
    expect refund("ann", 2).status() == 507 and counted("ann") == 11
    scenarios.set_disk_fault(:ok)
    start([])
    expect counted("ann") == 11
  })
}
