// What a write that succeeds is answered with. It's stored under the request's key, for a retry.
import json { Json }
import server/http { Response }
import ./sketch { Count }
import ./usage { Tier }

pub data Answer is Json {
  allowed: Bool,
  tier: Tier,
  counted: Count,
  estimate: Count,
  free_limit: Count,  // the caller's own, if they have one
  resets_at: Moment,
}

pub type Reply = done | counted(Answer)

pub fn Reply.response(self) -> Response {
  claim result.status == if self is :done { 204 } else { 200 }

  match self {
    :done => http.empty(204)
    :counted(answer) => http.json_of(200, answer)
  }
}
