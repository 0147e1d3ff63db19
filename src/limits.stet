// The routes by which the maintainer gives callers limits of their own.
import error
import json { Json }
import server/http { Request, Response, Staff, WithSlashes }
import server/verbs { Verbs }
import ./meter { Meter }
import ./state
import ./window { Allowance, Caller, OwnLimit }

pub fn add_routes(edit router: http.Router<Text>) { router.write("PUT /limits/:caller*", set) }

data NewLimit is Json { limit: Allowance }

fn set(maintainer: Staff<Text>, request: Request, caller: WithSlashes, sent: NewLimit) -> Response {
  name = Caller.of(caller.text) else fail error.bad_request("a caller's name has 1 to 128 bytes")
  state.write(request, maintainer, (meter, _) => give_limit(edit meter, name, sent))
}

fn give_limit(edit meter: Meter, name: Caller, sent: NewLimit) -> Response {
  match meter.set_limit(name, OwnLimit { calls: sent.limit }) {
    :set => http.empty(204)
    :is_sponsor => fail error.conflict(code: "is_sponsor")
    :too_many => fail error.conflict(code: "too_many_limits")
  }
}
