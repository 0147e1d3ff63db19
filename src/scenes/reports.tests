// Counting reported calls, and refusing an exact excess.
import tasks
import server/scenarios { anonymous, kill, move_clock, power_loss, start }
import ./helpers { front_end, is_allowed, maintainer, report, with_server }

with scenarios

test "calls add up, and outlast a crash" {
  with_server(() => {
    expect front_end().post("/calls", `{"caller":"ann"}`).int_at("estimate") == 1
    expect report("bo", 5).int_at("estimate") == 5
    kill()
    start([])
    expect report("ann", 2).int_at("estimate") == 3
  })
}

test "a report that's malformed or from a stranger isn't counted" {
  with_server(() => {
    expect anonymous().post("/calls", `{"caller":"ann"}`).status() == 401
    for calls in [-1, 0, 1_000_001] { expect report("ann", calls).status() == 400 }
    for caller in ["", "a".repeat(129)] { expect report(caller).status() == 400 }
    expect report("a".repeat(128), 1_000_000).status() == 200
    expect report("ann").int_at("estimate") == 1
  })
}

test "a heavy caller is refused after an exact excess, and next day at the limit itself" {
  with_server(() => {
    for _ in 0..7 { expect report("ann").text_at("tier") == "estimated" }
    for _ in 0..10 { expect is_allowed(report("ann")) }
    expect report("ann").body
      == (
        `{"allowed":false,"tier":"listed","counted":11,"estimate":18,`
          + `"free_limit":10,"resets_at":"2027-03-02T00:00:00.000Z"}`
      )

    move_clock(24h)
    for _ in 0..10 { expect is_allowed(report("ann")) }
    expect not is_allowed(report("ann"))
  })
}

test "when three reports race for the last free call, one gets it, and all are counted" {
  with_server(() => {
    _ = report("ann", 9)
    replies = simulate(only: [], () => tasks.map_index(3, _ => report("ann")))
    expect replies.count(reply => is_allowed(reply)) == 1
    expect replies.map(reply => reply.int_at("counted")).sorted() == [10, 11, 12]
  })
}

test "a report that was answered outlasts a power loss" {
  with_server(() => {
    answered = simulate(() => report("ann", 3)).end is :status(200)
    power_loss()
    start([])
    estimate = maintainer().get("/callers/ann").int_at("estimate")
    expect estimate == 3 or (estimate == 0 and not answered)
  })
}
