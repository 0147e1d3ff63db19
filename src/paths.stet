// Reading a caller's name from the end of a route's path.
import error
import server/http { WithSlashes }
import ./usage { Caller }

// For a route that gives the caller something. A name that nobody can have gets 400.
pub fn caller_to_set(sent: WithSlashes) -> Caller {
  claim if succeeds { result == sent.text }

  Caller.of(sent.text) else fail error.bad_request("a caller's name has 1 to 128 bytes")
}

// For a route that shows or removes something of theirs. A name that nobody can have gets 404.
pub fn caller_to_find(sent: WithSlashes) -> Caller {
  claim if succeeds { result == sent.text }

  error.found(Caller.of(sent.text))
}
