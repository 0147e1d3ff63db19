// How many retry keys there may be, and what a report is told when there's no room for its key.
import runtime
import tasks
import server/scenarios { anonymous, kill, move_clock, start, stored_rows, wait }
import ./helpers {
  FewCalls, SmallLimit, Who, add_sponsor, counted, is_allowed, keyed, look_up, maintainer, refund,
  remove_limit, remove_sponsor, report, set_limit, verdict, with_server,
}

with scenarios

test "keys are limited in number, and make way for new ones" {
  with_server(() => {
    kill()
    start(["RETRY_KEYS=2"])
    for key in ["a", "b", "a"] { expect report("ann", 8, by: keyed(key)).status() == 200 }
    expect report("ann", 8, by: keyed("c")).status() == 429 and counted("ann") == 16
    expect report("bo").status() == 200

    wait(9m)
    expect report("ann", 8, by: keyed("a")).status() == 200 and counted("ann") == 16

    wait(2m)  // A key lasts ten minutes, and then holds its place until the next sweep.
    expect report("ann", 8, by: keyed("c")).status() == 200 and counted("ann") == 24
  })
}

test "keys are still known after RETRY_KEYS is lowered, and leave no room for more" {
  with_server(() => {
    for key in ["a", "b", "c"] { _ = report("ann", 9, by: keyed(key)) }
    start(["RETRY_KEYS=1"])
    for (key, count) in [("a", 9), ("b", 18), ("c", 27)] {
      retry = report("ann", 9, by: keyed(key))
      expect retry.status() == 200 and retry.int_at("counted") == count
    }

    expect verdict(report("ann", 1, by: keyed("d"))) == (429, false) and counted("ann") == 27
  })
}

test "a report with no room for its key isn't counted, but says who is over the limit" {
  with_server(() => {
    start(["RETRY_KEYS=2"])
    expect verdict(report("ann", 11, by: keyed("a"))) == (200, false) and counted("ann") == 11
    first = report("bo", 10, by: keyed("b"))
    expect verdict(first) == (200, true) and first.int_at("counted") == 10

    refusal = report("ann", 1, by: keyed("c"))
    expect refusal.status() == 429 and refusal.header("retry-after") == "600"
    expect refusal.body == `{"error":"too_many","message":"too_many","allowed":false}`
    expect maintainer().get("/callers/ann").body
      == `{"caller":"ann","tier":"listed","counted":11,"estimate":11}`

    expect verdict(report("bo", 1, by: keyed("d"))) == (429, true)
    expect verdict(report("cy", 500, by: keyed("e"))) == (429, true)
    expect maintainer().get("/callers/cy").int_at("estimate") == 0
    _ = add_sponsor("ann")
    expect verdict(report("ann", 1, by: keyed("f"))) == (429, true)

    keyless = report("bo")
    expect verdict(keyless) == (200, false) and keyless.int_at("counted") == 11
    repeat = report("bo", 10, by: keyed("b"))
    expect repeat.status() == 200 and repeat.body == first.body and counted("bo") == 11
    expect verdict(report("bo", 1, by: keyed("g"))) == (429, false)
  })
}

test "a report with no room for its key refuses nobody for a window that has ended" {
  with_server(() => {
    start(["RETRY_KEYS=1", "WINDOW=5s"])
    expect verdict(report("ann", 11, by: keyed("a"))) == (200, false)
    wait(5s)
    expect verdict(report("ann", 1, by: keyed("b"))) == (429, true)
  })
}

test "a report with no room for its key goes by the caller's own limit" {
  with_server(() => {
    start(["RETRY_KEYS=1"])
    _ = set_limit("uni", 50)
    _ = set_limit("bot", 0)
    expect verdict(report("uni", 30, by: keyed("a"))) == (200, true)
    expect verdict(report("uni", 1, by: keyed("b"))) == (429, true)
    expect verdict(report("bot", 1, by: keyed("c"))) == (429, true)
    expect verdict(report("bot")) == (200, false)
    expect verdict(report("bot", 1, by: keyed("d"))) == (429, false)
  })
}

test "when three reports race for the last key, one is counted, and all are told no" {
  with_server(() => {
    start(["RETRY_KEYS=1"])
    _ = report("ann", 11)
    replies = simulate(only: [], () => tasks.map_index(3, n => report("ann", 1, by: keyed("{n}"))))
    expect replies.map(verdict).sorted() == [(200, false), (429, false), (429, false)]
    expect counted("ann") == 12
  })
}

test "other errors say nothing of the caller, however full the keys are" {
  with_server(() => {
    start(["RETRY_KEYS=1"])
    _ = report("ann", 11, by: keyed("a"))
    sponsor = add_sponsor("sam", by: keyed("a", maintainer()))
    replies = [
      report("ann", 1, by: keyed("a")),
      report("ann", 0, by: keyed("b")),
      report("ann", by: keyed("b", anonymous())),
      add_sponsor("ann", by: keyed("b", maintainer())),
    ]

    expect sponsor.status() == 204 and replies.map(reply => reply.status()) == [409, 400, 401, 429]
    expect replies.all(reply => not reply.body.contains("allowed"))
  })
}

test "whatever leaves no room for a key, a report gets 429, and says who is over their limit" {
  shortage = each("places", "disk", "memory")
  with_server(() => {
    start(["RETRY_KEYS={if shortage == "places" { 1 } else { 100 }}"])
    first = report("ann", 11, by: keyed("held"))
    _ = set_limit("bad", 0)
    for (caller, calls) in [("bad", 1), ("bo", 10)] { _ = report(caller, calls) }
    if shortage == "disk" { scenarios.set_disk_fault(:full) }
    runtime.simulate_memory_shortage(shortage == "memory")

    for (caller, is_over) in [("ann", true), ("bad", true), ("bo", false), ("cy", false)] {
      before = look_up(caller)
      reply = report(caller, 5, by: keyed("for-{caller}"))
      expect verdict(reply) == (429, not is_over) and reply.text_at("error") == "too_many"
      expect reply.header("retry-after") == "600" and look_up(caller) == before
    }

    expect report("ann", 11, by: keyed("held")).body == first.body
  })
}

test "with a full disk, any write but a report with a key gets 507, and changes nothing" {
  with_server(() => {
    _ = report("ann", 11)
    scenarios.set_disk_fault(:full)
    keyless = report("ann")
    expect keyless.status() == 507 and not keyless.body.contains("allowed")
    expect refund("ann", 2, by: keyed("a")).status() == 507
    retrying = keyed("d", maintainer())
    expect set_limit("ann", 0, by: retrying).status() == 507
    expect look_up("ann") == ("listed", 11, 11)
  })
}

// These take under ten minutes in all, so the one key is held throughout. A tick is ten seconds.
type Ticks = Int where -12 <= it <= 4

type Event =
  | call(Who, FewCalls)
  | refund(Who, FewCalls)
  | sponsor(Who)
  | end_sponsorship(Who)
  | move_clock(Ticks)
  | set_free_limit(FewCalls)
  | set_own_limit(Who, SmallLimit)
  | remove_own_limit(Who)

// After each event, someone makes a report that has no room for its key.
type Events = List<(Event, Who)> where it.size <= 12

// What's right is judged by a report with no key, whose answer shows the count that it added to.
test "with no room for keys, just those who are counted over the limit are told no" (
  events: Events,
  has_room_for_all: Bool,
) {
  with_server(() => {
    start(["RETRY_KEYS=1", "WINDOW=30s", "LIST_PLACES={if has_room_for_all { 3 } else { 1 }}"])
    _ = report("ann", 11, by: keyed("held"))
    for (event, asker) in events {
      match event {
        :call(who, calls) => _ = report(who.name, calls)
        :refund(who, calls) => _ = refund(who.name, calls, report(who.name).text_at("resets_at"))
        :sponsor(who) => _ = add_sponsor(who.name)
        :end_sponsorship(who) => _ = remove_sponsor(who.name)
        :move_clock(ticks) => move_clock(10s * ticks)
        :set_free_limit(limit) => start(["FREE_LIMIT={limit}"])
        :set_own_limit(who, limit) => _ = set_limit(who.name, limit)
        :remove_own_limit(who) => _ = remove_limit(who.name)
      }

      rows = stored_rows()
      turned_away = report(asker.name, 1000, by: keyed("new"))
      expect turned_away.status() == 429 and stored_rows() == rows

      next = report(asker.name)
      was_over = next.text_at("tier") is "listed" | "limited"
        and next.int_at("counted") - 1 > next.int_at("free_limit")
      expect is_allowed(turned_away) == not was_over
    }
  })
}
