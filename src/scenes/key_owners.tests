// Whose retry keys are whose.
import server/scenarios { TestClient, anonymous, start }
import ./helpers { Who, is_allowed, keyed, maintainer, report, set_limit, with_server }

with scenarios

fn token(number: Int) -> Text { "token-number-{number}-0123456789" }

fn holder_of(token_number: Int) -> TestClient {
  anonymous().with_header("authorization", "Bearer {token(token_number)}")
}

test "a front end that has the maintainer's name can't use up her keys" {
  with_server(() => {
    start(["RETRY_KEYS=1", "FRONT_END_TOKENS=mia:[REDACTED]"])
    expect report("ann", 1, by: keyed("a")).status() == 200
    blocked = set_limit("bad", 0, by: keyed("z", maintainer()))
    expect blocked.status() == 204 and not is_allowed(report("bad"))
  })
}

test "front ends know each other's keys if they have one name, and not otherwise" {
  with_server(() => {
    start(["FRONT_END_TOKENS=web:{token(0)},web:{token(1)},other:{token(2)}"])
    replies = List.filled_by(3, number => report("bo", 9, by: keyed("b", holder_of(number))))
    expect replies.map(reply => (is_allowed(reply), reply.int_at("counted")))
      == [(true, 9), (true, 9), (false, 18)]
  })
}

// Tokens 0 and 1 are maintainers', and 2 and 3 are front ends'.
type TokenNumber = Int where 0 <= it <= 3
type Sends = List<(TokenNumber, Who)> where it.size <= 12

test "a key is known to, and takes a place from, just the tokens of its own kind and name" (
  names: [Who; 4],
  sends: Sends,
) {
  with_server(() => {
    pairs = List.filled_by(4, number => "{names[number].name}:{token(number)}")
    start([
      "RETRY_KEYS=2",
      "MAINTAINER_TOKENS={pairs[..2].join(",")}",
      "FRONT_END_TOKENS={pairs[2..].join(",")}",
    ])

    var count = 0, answers = Map<(Bool, Text), Map<Text, Int>>()
    for (number, key) in sends {
      edit own = answers.get_or_insert((number < 2, names[number].name), Map())
      if not own.has(key.name) and own.size < 2 {
        count += 10
        own[key.name] = count
      }

      reply = report("bo", 10, by: keyed(key.name, holder_of(number)))
      match own.get(key.name) {
        some(first) => expect reply.status() == 200 and reply.int_at("counted") == first
        none => expect reply.status() == 429
      }
    }
  })
}
