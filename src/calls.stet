// The route by which the front end reports calls.
import json { Json }
import server/http { Request, Response, SignedIn }
import server/verbs { Verbs }
import ./sketch { Count }
import ./state
import ./window { Caller, Calls }

pub fn add_routes(edit router: http.Router<Text>) { router.write("POST /calls", report) }

data Report is Json { caller: Caller, calls: Calls = 1 }
data Answer is Json { estimate: Count, resets_at: Moment }

fn report(front_end: SignedIn<Text>, request: Request, sent: Report) -> Response {
  state.write(request, front_end, (meter, _) => {
    meter.record(sent.caller, sent.calls)
    current = meter.current()
    http.json_of(200, Answer { estimate: current.estimate(sent.caller), resets_at: current.ends })
  })
}
