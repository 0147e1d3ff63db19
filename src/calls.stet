// The route by which the front end reports calls.
import json { Json }
import settings
import server/http { Request, Response, SignedIn }
import server/verbs { Verbs }
import ./meter { Meter }
import ./plan { Plan }
import ./reply { Answer }
import ./retries
import ./usage { Caller, Calls, Usage }
import ./writes

pub fn add_routes(edit router: http.Router<Text>) { router.write("POST /calls", report) }

data Report is Json { caller: Caller, calls: Calls = 1 }

data NoRoomForKey is Json { error: Text = "too_many", message: Text = "too_many", allowed: Bool }

// A refusal is a 200 too. It's the answer to the front end's question, and its calls are saved.
fn report(front_end: SignedIn<Text>, request: Request, sent: Report) -> Response {
  claim before count(_, counted, used_plan) {
    counted == sent and any settings.Given<Plan>.get() returned given { given == used_plan }
  }

  claim before writes.is_refused(asked, _) { asked == sent.caller }

  writes.write(request, front_end, sent.caller, (meter, plan, _) => {
    :counted(count(edit meter, sent, plan))
  }) catch e {
    if not retries.had_no_room(request, e) { fail e }

    // Without `allowed`, a caller could turn the limit off by using up the keys.
    allowed = not writes.is_refused(sent.caller, front_end)
    http.json(429, json.encode(NoRoomForKey { allowed })).with_failure(retries.no_room())
  }
}

fn count(edit meter: Meter, sent: Report, plan: Plan) -> Answer {
  spec was = (old meter).current()
  spec own_limit = was.usage(sent.caller).own_limit
  spec limit = own_limit?.calls else plan.free_limit
  spec answered = Usage {
    tier: result.tier,
    counted: result.counted,
    estimate: result.estimate,
    own_limit,
  }

  claim answered == meter.current().usage(sent.caller)
  claim answered.adds_calls_to(was.usage(sent.caller), sent.calls)
  claim result.allowed == (result.tier is :estimated | :sponsor or result.counted <= limit)
  claim result.free_limit == limit and result.resets_at == was.ends
  claim if own_limit is some(own) {
    result.allowed == (was.usage(sent.caller).counted + sent.calls <= own.calls)
  }

  claim Meter.record.calls.size == 1
  claim before Meter.record(_, caller, calls, used_plan) {
    caller == sent.caller and calls == sent.calls and used_plan == plan
  }

  meter.record(sent.caller, sent.calls, plan)
  usage = meter.current().usage(sent.caller)
  Answer {
    allowed: not usage.is_refused(plan.free_limit),
    tier: usage.tier,
    counted: usage.counted,
    estimate: usage.estimate,
    free_limit: usage.limit(plan.free_limit),
    resets_at: meter.current().ends,
  }
}
