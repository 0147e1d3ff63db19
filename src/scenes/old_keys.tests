// Retry keys that an earlier release saved.
import server/auth
import server/config
import server/http { Request, SignedIn }
import server/saved_state
import server/scenarios { kill, start, wait }
import server/verbs { Verbs }
import ../main
import ../old_keys
import ../state { database }
import ./helpers { failure, front_end_tokens, keyed, look_up, maintainer_tokens, report }

with scenarios

// This stands for a release that had the store keep the keys.
fn earlier_release() {
  front_ends = config.tokens_from_env("FRONT_END_TOKENS")
  with saved_state.Store = database.open(old_keys.store_options) {
    http.serve(
      "127.0.0.1",
      scenarios.port,
      http.Config {},
      request => auth.by_token(request.bearer(), front_ends),
      http.coded_errors,
      router => router.write("POST /calls", answer_as_before),
      store: database.upkeep(),
    )
  }
}

fn answer_as_before(caller: SignedIn<Text>, request: Request) -> http.Response {
  database.write(request, caller, (_, _) => http.json(200, `{"from":"before"}`))
}

fn either_release() -> u8 {
  if Env.get("RELEASE") != "earlier" { return main.main() }
  earlier_release() catch _ { return 1 }
  0
}

test "a key from just before an upgrade is still known, and new ones work beside it" {
  given = [front_end_tokens, maintainer_tokens, "RELEASE=earlier"]
  scenarios.run(either_release, settings: given, () => {
    first = report("ann", 8, by: keyed("a"))
    start(["RELEASE=this"])
    for _ in 0..2 {
      wait(4m)
      expect report("ann", 8, by: keyed("a")).body == first.body and look_up("ann").2 == 0
      expect failure(report("bo", 8, by: keyed("a"))) == (409, "key_reused")
      expect report("bo", 8, by: keyed("b")).status() == 200 and look_up("bo").2 == 8
      kill()
      start([])
    }
  })
}
