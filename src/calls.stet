// The route by which the front end reports calls.
import json { Json }
import settings
import server/http { Request, Response, SignedIn }
import server/verbs { Verbs }
import ./plan { Plan }
import ./sketch { Count, HashKey }
import ./state { database }

pub fn add_routes(edit router: http.Router<Text>) { router.write("POST /calls", report) }

// Whatever the front end knows a caller by, such as an address or an API key's id.
type Caller = Text where 1 <= it.size <= 128
type Calls = Int where 1 <= it <= 1_000_000

data Report is Json { caller: Caller, calls: Calls = 1 }
data Answer is Json { estimate: Count }

fn report(front_end: SignedIn<Text>, request: Request, sent: Report) -> Response {
  plan = settings.Given<Plan>.get()
  database.write(request, front_end, (state, _) => {
    if not state.is_started {
      state.sketch.reset(plan.sketch_pages, new_key())
      state.is_started = true
    }

    estimate = state.sketch.estimate(sent.caller) + sent.calls
    state.sketch.raise(sent.caller, estimate)
    http.json_of(200, Answer { estimate })
  })
}

fn new_key() -> HashKey {
  var key: HashKey = [0; 16]
  for at, byte in Random.bytes(16) { key[at] = byte }
  key
}
