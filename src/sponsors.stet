// The routes by which the maintainer names her sponsors.
import error
import json { Json }
import server/http { Request, Response, Staff, WithSlashes }
import server/verbs { Verbs }
import ./state
import ./window { Caller }

pub fn add_routes(edit router: http.Router<Text>) {
  router.read("GET /sponsors", list)
  router.write("PUT /sponsors/:caller*", add)
  router.write("DELETE /sponsors/:caller*", remove)
}

data Sponsors is Json { sponsors: List<Caller> }

fn list(_: Staff<Text>, request: Request) -> Sponsors {
  state.read(request, (meter, _) => Sponsors { sponsors: meter.current().sponsor_names() })
}

fn add(maintainer: Staff<Text>, request: Request, caller: WithSlashes) -> Response {
  name = Caller.of(caller.text) else fail error.bad_request("a caller's name has 1 to 128 bytes")
  state.write(request, maintainer, (meter, _) => {
    if not meter.add_sponsor(name) { fail error.conflict(code: "too_many_sponsors") }
    http.empty(204)
  })
}

fn remove(maintainer: Staff<Text>, request: Request, caller: WithSlashes) -> Response {
  name = error.found(Caller.of(caller.text))
  state.write(request, maintainer, (meter, _) => {
    if not meter.remove_sponsor(name) { fail error.not_found() }
    http.empty(204)
  })
}
