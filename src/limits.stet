// The routes by which the maintainer gives callers limits of their own.
import error
import json { Json }
import server/http { Request, Response, Staff, WithSlashes }
import server/verbs { Verbs }
import ./meter { Meter }
import ./paths
import ./reads
import ./reply { Reply }
import ./sketch { Count }
import ./usage { OwnLimitCalls, Caller, OwnLimit }
import ./writes

pub fn add_routes(edit router: http.Router<Text>) {
  router.read("GET /limits", list)
  router.write("PUT /limits/:caller*", set)
  router.write("DELETE /limits/:caller*", remove)
}

data CallerLimit { caller: Caller, limit: OwnLimitCalls, until: Moment?, counted: Count }
CallerLimit is Json { writes_null = true }

data Limits is Json { limits: List<CallerLimit> }

fn list(_: Staff<Text>, request: Request) -> Limits {
  reads.read(request, (meter, _) => {
    limits = meter.current().limits().map(((caller, limit, counted)) => {
      CallerLimit { caller, limit: limit.calls, until: limit.until, counted }
    })

    Limits { limits }
  })
}

data NewLimit is Json { limit: OwnLimitCalls, until: Moment? }

fn set(maintainer: Staff<Text>, request: Request, caller: WithSlashes, sent: NewLimit) -> Response {
  claim before give_limit(_, named, given, _) { named == caller.text and given == sent }

  name = paths.caller_to_set(caller)
  writes.write(request, maintainer, name, (meter, _, now) => {
    give_limit(edit meter, name, sent, now)
  })
}

// `until` is tested inside the change, so that a retry under the same key gets the first answer
// even if that time has passed since.
fn give_limit(edit meter: Meter, name: Caller, sent: NewLimit, now: Moment) -> Reply {
  spec was = (old meter).current()
  spec limit = OwnLimit { calls: sent.limit, until: sent.until }
  claim if fails { identical(meter, old meter) }
  claim if sent.until is some(until) and until <= now {
    fails error.Error { status: 400, .. }
  } else if was.outcome_of_limiting(name) is :set {
    succeeds and result is :done and meter.current().adds_limit_to(was, name, limit)
  } else {
    fails error.Error { status: 409, .. }
  }

  if sent.until is some(until) and until <= now {
    fail error.bad_request("until has to be in the future")
  }

  match meter.set_limit(name, OwnLimit { calls: sent.limit, until: sent.until }) {
    :set => :done
    :is_sponsor => fail error.conflict(code: "is_sponsor")
    :too_many => fail error.conflict(code: "too_many_limits")
  }
}

fn remove(maintainer: Staff<Text>, request: Request, caller: WithSlashes) -> Response {
  claim before end_limit(_, named) { named == caller.text }

  name = paths.caller_to_find(caller)
  writes.write(request, maintainer, name, (meter, _, _) => end_limit(edit meter, name))
}

fn end_limit(edit meter: Meter, name: Caller) -> Reply {
  spec was = (old meter).current()
  claim if was.is_valid() {
    if was.usage(name).tier is :limited {
      succeeds and result is :done and meter.current().drops_tally_of(was, name)
    } else {
      fails error.Error { status: 404, .. } and identical(meter, old meter)
    }
  }

  if not meter.remove_limit(name) { fail error.not_found() }
  :done
}
