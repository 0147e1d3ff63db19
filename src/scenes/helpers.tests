// What the scenes share. A scene runs the real server on a simulated network, disk and clock, and
// begins just after 09:00 UTC on 1 March 2027.
import json
import server/scenarios { Reply, TestClient, as_user }
import ../main

pub const end_of_first_day = "2027-03-02T00:00:00.000Z"

pub const front_end_tokens = "FRONT_END_TOKENS=web:[REDACTED]"
pub const maintainer_tokens = "MAINTAINER_TOKENS=mia:[REDACTED]"

// Generated steps draw from these few values, so that they often meet.
pub type Who = ann | bo | cy
pub type FewCalls = Int where 1 <= it <= 12
pub type SmallLimit = Int where 0 <= it <= 15

// With these settings, a caller is listed at 8 calls.
pub fn with_server(scenario: fn()) {
  scenarios.run(
    main.main,
    settings: [front_end_tokens, maintainer_tokens, "FREE_LIMIT=10", "LIST_PLACES=3"],
    scenario,
  )
}

// --- Clients ---

pub fn front_end() -> TestClient {
  as_user("web").with_header("authorization", "Bearer [REDACTED]")
}

pub fn maintainer() -> TestClient {
  as_user("mia").with_header("authorization", "Bearer [REDACTED]")
}

// Returns a client that sends this retry key with each request.
pub fn keyed(retry_key: Str, client: TestClient = front_end()) -> TestClient {
  client.with_header("idempotency-key", retry_key)
}

// --- Writes ---

pub fn report(caller: Str, calls: Int = 1, by: TestClient = front_end()) -> Reply {
  by.post("/calls", json.object().put("caller", caller).put("calls", calls).finish())
}

pub fn refund(
  caller: Str,
  calls: Int,
  resets_at: Str = end_of_first_day,
  by: TestClient = front_end(),
) -> Reply {
  body = json.object().put("caller", caller).put("calls", calls).put("resets_at", resets_at)
  by.post("/refunds", body.finish())
}

pub fn add_sponsor(caller: Str, by: TestClient = maintainer()) -> Reply {
  by.put("/sponsors/{caller.percent_encode()}", "")
}

pub fn remove_sponsor(caller: Str, by: TestClient = maintainer()) -> Reply {
  by.delete("/sponsors/{caller.percent_encode()}")
}

pub fn set_limit(
  caller: Str,
  limit: Int,
  until: Str? = none,
  by: TestClient = maintainer(),
) -> Reply {
  var body = json.object().put("limit", limit)
  if until is some(time) { body = body.put("until", time) }
  by.put("/limits/{caller.percent_encode()}", body.finish())
}

pub fn remove_limit(caller: Str, by: TestClient = maintainer()) -> Reply {
  by.delete("/limits/{caller.percent_encode()}")
}

// --- Reads ---

// Returns the caller's tier, exact count and estimate.
pub fn look_up(caller: Str, window: Str = "current") -> (Text, Int, Int) {
  counts(maintainer().get("/callers/{caller.percent_encode()}?window={window}"))
}

pub fn counted(caller: Str) -> Int {
  maintainer().get("/callers/{caller.percent_encode()}").int_at("counted")
}

pub fn limited_names() -> List<Text> {
  reply = maintainer().get("/limits")
  List.filled_by(reply.int_at("limits.size"), at => reply.text_at("limits.{at}.caller"))
}

// --- Replies ---

pub fn is_allowed(reply: Reply) -> Bool { reply.json_at("allowed") == "true" }

pub fn verdict(reply: Reply) -> (Int, Bool) { (reply.status(), is_allowed(reply)) }

// Returns the tier, the exact count and the estimate that a reply shows.
pub fn counts(reply: Reply) -> (Text, Int, Int) {
  (reply.text_at("tier"), reply.int_at("counted"), reply.int_at("estimate"))
}

pub fn failure(reply: Reply) -> (Int, Text) { (reply.status(), reply.text_at("error")) }
