// The routes by which the maintainer names her sponsors.
import error
import json { Json }
import server/http { Request, Response, Staff, WithSlashes }
import server/verbs { Verbs }
import ./meter { Meter }
import ./paths
import ./reads
import ./reply { Reply }
import ./usage { Caller }
import ./writes

pub fn add_routes(edit router: http.Router<Text>) {
  router.read("GET /sponsors", list)
  router.write("PUT /sponsors/:caller*", add)
  router.write("DELETE /sponsors/:caller*", remove)
}

data Sponsors is Json { sponsors: List<Caller> }

fn list(_: Staff<Text>, request: Request) -> Sponsors {
  Sponsors { sponsors: reads.sponsor_names(request) }
}

fn add(maintainer: Staff<Text>, request: Request, caller: WithSlashes) -> Response {
  claim before begin_sponsorship(_, named) { named == caller.text }

  name = paths.caller_to_set(caller)
  writes.write(request, maintainer, name, (meter, _, _) => begin_sponsorship(edit meter, name))
}

fn begin_sponsorship(edit meter: Meter, name: Caller) -> Reply {
  spec was = (old meter).current()
  claim if was.can_sponsor(name) {
    succeeds and result is :done and meter.current().adds_sponsor_to(was, name)
  } else {
    fails error.Error { status: 409, .. } and identical(meter, old meter)
  }

  if not meter.add_sponsor(name) { fail error.conflict(code: "too_many_sponsors") }
  :done
}

fn remove(maintainer: Staff<Text>, request: Request, caller: WithSlashes) -> Response {
  claim before end_sponsorship(_, named) { named == caller.text }

  name = paths.caller_to_find(caller)
  writes.write(request, maintainer, name, (meter, _, _) => end_sponsorship(edit meter, name))
}

fn end_sponsorship(edit meter: Meter, name: Caller) -> Reply {
  spec was = (old meter).current()
  claim if was.usage(name).tier is :sponsor {
    succeeds and result is :done and if was.is_valid() { meter.current().drops_tally_of(was, name) }
  } else {
    fails error.Error { status: 404, .. } and identical(meter, old meter)
  }

  if not meter.remove_sponsor(name) { fail error.not_found() }
  :done
}
