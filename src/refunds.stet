// The route by which the front end gives back calls that it reported, and then failed to serve.
import error
import json { Json }
import server/http { Request, Response, SignedIn }
import server/verbs { Verbs }
import ./meter { Meter }
import ./reply { Reply }
import ./usage { Caller, Calls }
import ./writes

pub fn add_routes(edit router: http.Router<Text>) { router.write("POST /refunds", refund) }

data Refund is Json { caller: Caller, calls: Calls = 1, resets_at: Moment }

fn refund(front_end: SignedIn<Text>, request: Request, sent: Refund) -> Response {
  claim before give_back(_, given) { given == sent }

  writes.write(request, front_end, sent.caller, (meter, _, _) => give_back(edit meter, sent))
}

// The window is tested inside the change, so that it can't end in between, and so that a retry
// under the same key gets the first answer even if it has ended since.
fn give_back(edit meter: Meter, sent: Refund) -> Reply {
  spec was = (old meter).current()
  claim if sent.resets_at == was.ends {
    succeeds
      and result is :done
      and meter.current().takes_calls_off(was, sent.caller, sent.calls)
      and meter.changes_only_counts_of(old meter)
  } else {
    fails error.Error { status: 409, .. } and identical(meter, old meter)
  }

  if sent.resets_at != meter.current().ends { fail error.conflict(code: "wrong_window") }
  meter.refund(sent.caller, sent.calls)
  :done
}
