// These tests run the real server on a simulated network, disk and clock.
import json
import server/scenarios { Reply, TestClient, anonymous, as_user, kill, move_clock, start }

with scenarios

fn with_server(scenario: fn()) {
  scenarios.run(main, settings: ["FRONT_END_TOKENS=web:[REDACTED]"], scenario)
}

fn front_end() -> TestClient {
  as_user("web").with_header("authorization", "Bearer [REDACTED]")
}

fn report(caller: Str, calls: Int = 1) -> Reply {
  front_end().post("/calls", json.object().put("caller", caller).put("calls", calls).finish())
}

test "calls add up, and outlast a crash" {
  with_server(() => {
    expect front_end().post("/calls", `{"caller":"ann"}`).int_at("estimate") == 1
    expect report("bo", 5).int_at("estimate") == 5
    kill()
    start([])
    expect report("ann", 2).int_at("estimate") == 3
  })
}

test "a report that's malformed or from a stranger isn't counted" {
  with_server(() => {
    expect anonymous().post("/calls", `{"caller":"ann"}`).status() == 401
    for calls in [-1, 0, 1_000_001] { expect report("ann", calls).status() == 400 }
    for caller in ["", "a".repeat(129)] { expect report(caller).status() == 400 }
    expect report("a".repeat(128), 1_000_000).status() == 200
    expect report("ann").int_at("estimate") == 1
  })
}

test "counts begin again each day, across restarts" {
  with_server(() => {
    for date in 2..=4 {
      expect report("ann", 5).int_at("estimate") == 5
      kill()
      start([])
      reply = report("ann")
      expect reply.int_at("estimate") == 6
      expect reply.text_at("resets_at") == "2027-03-0{date}T00:00:00.000Z"
      move_clock(24h)
    }
  })
}
