// These tests run the real server on a simulated network, disk and clock.
import json
import tasks
import time
import server/scenarios {
  Reply, anonymous, checkpoint, count_writes_containing, kill, move_clock, power_loss, run_command,
  start, stored_rows, wait,
}
import server/two_worlds
import ./scenes/helpers {
  FewCalls, SmallLimit, Who, add_sponsor, counted, front_end, front_end_tokens, is_allowed, keyed,
  look_up, maintainer, maintainer_tokens, refund, remove_limit, remove_sponsor, report, set_limit,
  verdict, with_server,
}

with scenarios

test "calls add up, and outlast a crash" {
  with_server(() => {
    expect front_end().post("/calls", `{"caller":"ann"}`).int_at("estimate") == 1
    expect report("bo", 5).int_at("estimate") == 5
    kill()
    start([])
    expect report("ann", 2).int_at("estimate") == 3
  })
}

test "a report that's malformed or from a stranger isn't counted" {
  with_server(() => {
    expect anonymous().post("/calls", `{"caller":"ann"}`).status() == 401
    for calls in [-1, 0, 1_000_001] { expect report("ann", calls).status() == 400 }
    for caller in ["", "a".repeat(129)] { expect report(caller).status() == 400 }
    expect report("a".repeat(128), 1_000_000).status() == 200
    expect report("ann").int_at("estimate") == 1
  })
}

test "counts begin again each day, across restarts" {
  with_server(() => {
    for date in 2..=4 {
      expect report("ann", 5).int_at("estimate") == 5
      kill()
      start([])
      reply = report("ann")
      expect reply.int_at("estimate") == 6
      expect reply.text_at("resets_at") == "2027-03-0{date}T00:00:00.000Z"
      move_clock(24h)
    }
  })
}

test "a heavy caller is refused after an exact excess, and next day at the limit itself" {
  with_server(() => {
    for _ in 0..7 { expect report("ann").text_at("tier") == "estimated" }
    for _ in 0..10 { expect is_allowed(report("ann")) }
    expect report("ann").body
      == (
        `{"allowed":false,"tier":"listed","counted":11,"estimate":18,`
          + `"free_limit":10,"resets_at":"2027-03-02T00:00:00.000Z"}`
      )

    move_clock(24h)
    for _ in 0..10 { expect is_allowed(report("ann")) }
    expect not is_allowed(report("ann"))
  })
}

test "a higher limit applies at once" {
  with_server(() => {
    expect not is_allowed(report("ann", 11))
    kill()
    start(["FREE_LIMIT=12"])
    expect is_allowed(report("ann")) and not is_allowed(report("ann"))
  })
}

test "the defaults are a limit of 1,000, listing at 800, and a list of 1,000 places" {
  scenarios.run(main, settings: [front_end_tokens, maintainer_tokens], () => {
    expect report("ann", 799).text_at("tier") == "estimated"
    expect report("ann").text_at("tier") == "listed"
    reply = report("ann", 999)
    expect is_allowed(reply) and reply.int_at("counted") == 1000
    expect reply.int_at("free_limit") == 1000
    expect not is_allowed(report("ann"))
    expect maintainer().get("/crowding").json_at("list") == `{"places":1000,"used":1}`
  })
}

test "NEAR_LIMIT says when a caller is listed, and applies at once" {
  with_server(() => {
    expect report("ann", 3).text_at("tier") == "estimated"
    start(["NEAR_LIMIT=4"])
    expect report("ann").text_at("tier") == "listed"
    expect report("bo", 3).text_at("tier") == "estimated"

    start(["NEAR_LIMIT=10"])
    expect report("bo", 6).text_at("tier") == "estimated"
    expect report("bo").text_at("tier") == "listed"
    expect report("ann").int_at("counted") == 2
  })
}

test "a window of the configured length ends on time, and a longer one waits for it" {
  scenarios.run(main, settings: [front_end_tokens, maintainer_tokens, "WINDOW=20m"], () => {
    reply = report("ann", 1001)  // A scene begins just after 09:00.
    expect not is_allowed(reply) and reply.text_at("resets_at") == "2027-03-01T09:20:00.000Z"
    move_clock(19m + 50s)
    expect report("ann").int_at("counted") == 1002

    move_clock(10s)
    reply_next = report("ann")
    expect is_allowed(reply_next) and reply_next.int_at("estimate") == 1
    expect reply_next.text_at("resets_at") == "2027-03-01T09:40:00.000Z"
    expect maintainer().get("/callers/ann?window=previous").int_at("counted") == 1002

    start(["WINDOW=1h"])
    expect report("ann").int_at("estimate") == 2
    move_clock(20m)
    expect report("ann").int_at("estimate") == 1
    crowding = maintainer().get("/crowding")
    expect crowding.text_at("starts") == "2027-03-01T09:40:00.000Z"
    expect crowding.text_at("ends") == "2027-03-01T10:00:00.000Z"
  })
}

test "a shorter WINDOW ends the window at once, and keeps its counts and the sponsors" {
  with_server(() => {
    start(["WINDOW=365d"])
    _ = add_sponsor("acme")
    _ = report("acme", 3)
    expect not is_allowed(report("ann", 11))

    start(["WINDOW=24h"])
    expect maintainer().get("/callers/ann").int_at("estimate") == 0
    expect maintainer().get("/callers/ann?window=previous").int_at("counted") == 11
    expect report("ann").body
      == (
        `{"allowed":true,"tier":"listed","counted":1,"estimate":1,`
          + `"free_limit":10,"resets_at":"2027-03-02T00:00:00.000Z"}`
      )

    expect maintainer().get("/callers/acme").body
      == `{"caller":"acme","tier":"sponsor","counted":0,"estimate":0}`
    expect maintainer().get("/callers/acme?window=previous").int_at("counted") == 3
    cut_at = maintainer().get("/crowding?window=previous").text_at("ends")
    expect cut_at.starts_with("2027-03-01T09:00:")
    expect maintainer().get("/crowding").text_at("starts") == cut_at

    // A WINDOW that's at least as long as the new window ends nothing.
    for restarts, length in ["24h", "48h", "15h"] {
      kill()
      start(["WINDOW={length}"])
      reply = report("ann")
      expect reply.int_at("counted") == 2 + restarts
      expect reply.text_at("resets_at") == "2027-03-02T00:00:00.000Z"
      expect maintainer().get("/callers/ann?window=previous").int_at("counted") == 11
    }
  })
}

test "a window is cut short as the server starts, and stays so with no report" {
  with_server(() => {
    start(["RETRY_KEYS=1"])
    _ = report("ann", 11, by: keyed("a"))
    start(["WINDOW=1h"])
    current = maintainer().get("/crowding")
    wait(1m)
    expect verdict(report("ann", 1, by: keyed("b"))) == (429, true)
    expect maintainer().get("/crowding?window=previous").text_at("ends")
      == current.text_at("starts")

    power_loss()
    start(["WINDOW=24h"])
    expect report("ann").int_at("counted") == 1
    expect maintainer().get("/crowding").text_at("starts") == current.text_at("starts")
  })
}

test "a cut that the start couldn't make is shown at once, and is saved by the first report" {
  trouble = each("full disk", "wrong clock")
  with_server(() => {
    start(["RETRY_KEYS=1"])
    _ = report("ann", 11, by: keyed("a"))
    kill()
    if trouble == "full disk" { scenarios.set_disk_fault(:full) } else { move_clock(-72h) }
    start(["WINDOW=1h"])
    if trouble == "full disk" { scenarios.set_disk_fault(:ok) } else { move_clock(72h) }

    expect counted("ann") == 0
    expect maintainer().get("/callers/ann?window=previous").int_at("counted") == 11
    wait(1m)
    expect verdict(report("ann", 1, by: keyed("b"))) == (429, true)
    expect report("ann").int_at("counted") == 1
    expect maintainer().get("/crowding?window=previous").text_at("ends").contains("T09:01:")
  })
}

test "whatever fails while a window is cut short, it keeps its counts and the sponsors" {
  with_server(() => {
    _ = add_sponsor("acme")
    _ = report("ann", 11)
    kill()
    simulate(() => {
      start(["WINDOW=1h"])
      _ = report("ann", 8, by: keyed("key"))
    })

    expect is_allowed(report("ann", 8, by: keyed("key"))) and counted("ann") == 8
    expect maintainer().get("/callers/ann?window=previous").int_at("counted") == 11
    expect maintainer().get("/sponsors").body == `{"sponsors":["acme"]}`
  })
}

test "when reports and a sponsorship race after WINDOW is shortened, only one window begins" {
  with_server(() => {
    _ = report("ann", 11)
    start(["WINDOW=1h"])
    _ = simulate(only: [], () => tasks.map_index(3, n => {
      if n == 0 { add_sponsor("ann") } else { report("ann", n) }
    }))

    expect counted("ann") == 3
    expect maintainer().get("/callers/ann?window=previous").int_at("counted") == 11
  })
}

test "on going from 1,000 a day to 50 an hour, the day's calls don't count against the 50" {
  scenarios.run(main, settings: [front_end_tokens, maintainer_tokens], () => {
    move_clock(5h + 9m)
    _ = report("ann", 900)
    move_clock(1m)
    start(["WINDOW=1h", "FREE_LIMIT=50"])
    reply = report("ann", 50)
    expect is_allowed(reply) and reply.text_at("tier") == "listed" and reply.int_at("counted") == 50
    expect reply.text_at("resets_at") == "2027-03-01T15:00:00.000Z"
    next = report("ann")
    expect not is_allowed(next) and next.int_at("counted") == 51
  })
}

test "when the clock is set back, the maintainer sees the window that reports are counted in" {
  (length, step) = each(("10s", 30s), ("1h", 30m), ("1h", 3h))
  with_server(() => {
    start(["WINDOW={length}"])
    _ = report("ann", 5)
    move_clock(-step)
    estimate = report("ann").int_at("estimate")
    expect estimate == if step == 3h { 1 } else { 6 }
    expect maintainer().get("/callers/ann").int_at("estimate") == estimate
  })
}

test "a clock that's days out for one report loses none of today's counts" {
  error = each(3 * 24h, -3 * 24h)
  with_server(() => {
    _ = add_sponsor("sam")
    for (caller, calls) in [("ann", 5), ("bo", 11), ("sam", 20)] { _ = report(caller, calls) }
    move_clock(error)
    _ = report("cy")
    move_clock(-error)

    reply = report("ann")
    expect reply.text_at("resets_at") == "2027-03-02T00:00:00.000Z"
    expect reply.int_at("estimate") == 6
    expect not is_allowed(report("bo"))
    expect report("sam").int_at("counted") == 21
  })
}

test "a bad setting is named, and stops the server before it saves anything" {
  setting = each(
    "FREE_LIMIT=0",
    "FREE_LIMIT=many",
    "NEAR_LIMIT=0",
    "NEAR_LIMIT=1001",
    "WINDOW=999ms",
    "WINDOW=-1h",
    "SKETCH_KB=0",
    "SKETCH_KB=16385",
    "LIST_PLACES=0",
    "LIST_PLACES=10001",
    "RETRY_KEYS=0",
  )
  scenarios.run(main, autostart: false, settings: [front_end_tokens, maintainer_tokens], () => {
    ended = run_command(setting)
    expect ended.exit_code == 2 and ended.stderr.contains(setting.cut('=').0)
    expect count_writes_containing("") == 0
  })
}

test "the server doesn't start if the front end would have a maintainer's token" {
  scenarios.run(main, autostart: false, settings: [maintainer_tokens], () => {
    ended = run_command("FRONT_END_TOKENS=web:maintainer-token-0123456789")
    expect ended.exit_code == 2 and ended.stderr.contains("FRONT_END_TOKENS")
    expect not ended.stderr.contains("maintainer-token-0123456789")
  })
}

test "when three reports race for the last free call, one gets it, and all are counted" {
  with_server(() => {
    _ = report("ann", 9)
    replies = simulate(only: [], () => tasks.map_index(3, _ => report("ann")))
    expect replies.count(reply => is_allowed(reply)) == 1
    expect replies.map(reply => reply.int_at("counted")).sorted() == [10, 11, 12]
  })
}

test "only the maintainer can use any route but those for reports and refunds" {
  with_server(() => {
    for (method, route) in scenarios.served_routes() {
      if route is "/calls" | "/refunds" | "/healthz" { continue }
      path = route.replace(":caller*", "ann")
      expect anonymous().call(method, path, "").status() == 401
      expect front_end().call(method, path, "").status() == 403
      expect maintainer().call(method, path, "").status() is not 401 | 403
    }
  })
}

test "a report that was answered outlasts a power loss" {
  with_server(() => {
    answered = simulate(() => report("ann", 3)).end is :status(200)
    power_loss()
    start([])
    estimate = maintainer().get("/callers/ann").int_at("estimate")
    expect estimate == 3 or (estimate == 0 and not answered)
  })
}

test "when reports and a sponsorship race to begin a window, only one window begins" {
  with_server(() => {
    _ = report("ann", 11)
    move_clock(24h)
    replies = simulate(only: [], () => tasks.map_index(3, n => {
      if n == 0 { add_sponsor("ann") } else { report("ann", n) }
    }))

    expect replies.map(reply => reply.status()) == [204, 200, 200]
    expect maintainer().get("/callers/ann").body
      == `{"caller":"ann","tier":"sponsor","counted":3,"estimate":3}`
    expect maintainer().get("/callers/ann?window=previous").body
      == `{"caller":"ann","tier":"listed","counted":11,"estimate":11}`
  })
}

fn flood() {
  for n in 0..60 { expect report("caller {n}", 1 + n % 12).status() == 200 }
}

// Returns how many of the sketches' pages are on disk, and how many listed callers.
fn stored_sizes() -> (Int, Int) {
  rows = stored_rows()
  (
    rows.count(row => row.table.ends_with("pages")),
    rows.count(row => row.table.ends_with("listed")),
  )
}

test "a flood of callers stores only the sketch and the list" {
  with_server(() => {
    kill()
    start(["SKETCH_KB=2"])
    for _ in 0..3 {
      flood()
      move_clock(24h)
    }

    expect stored_sizes() == (2 * 2, 2 * 3)
  })
}

test "full tables shrink to smaller settings a window at a time, and lose no count meanwhile" {
  with_server(() => {
    start(["SKETCH_KB=3"])
    flood()
    move_clock(24h)
    flood()
    expect stored_sizes() == (3 + 3, 3 + 3)
    counts = List.filled_by(60, n => maintainer().get("/callers/caller%20{n}").body)

    start(["SKETCH_KB=1", "LIST_PLACES=1"])
    expect List.filled_by(60, n => maintainer().get("/callers/caller%20{n}").body) == counts
    flood()
    expect stored_sizes() == (3 + 3, 3 + 3)

    move_clock(24h)
    flood()
    expect stored_sizes() == (3 + 1, 3 + 1)
    crowding = maintainer().get("/crowding")
    expect crowding.int_at("sketch.counters") == 128
    expect crowding.json_at("list") == `{"places":1,"used":1}`

    move_clock(24h)
    flood()
    expect stored_sizes() == (1 + 1, 1 + 1)
  })
}

// Returns the two windows' hash keys, as they are on disk.
fn stored_hash_keys() -> List<Text> {
  stored_rows().filter(row => row.table.ends_with("sketch.key")).map(row => copy row.value)
}

test "each window has a new hash key, and keeps it through a restart" {
  with_server(() => {
    var seen = Set.of(stored_hash_keys())
    _ = report("ann")
    seen.extend(stored_hash_keys())
    for restarts in [false, false, true, true] {
      if restarts { start([]) }
      move_clock(24h)
      _ = report("ann")
      keys = stored_hash_keys()
      expect keys.count(key => not seen.has(key)) == 1
      seen.extend(keys)

      if restarts { start([]) }
      _ = report("ann")
      expect stored_hash_keys() == keys
    }
  })
}

// Uses every route, with each kind of caller and of refusal, and returns what was sent back.
fn tour() -> List<(Int, Text)> {
  var replies = [add_sponsor("sam")] + List<Reply>()
  for _ in 0..2 {
    for (caller, calls) in [("ann", 1), ("bo", 11), ("sam", 11), ("", 1)] {
      replies.push(report(caller, calls))
    }

    for (method, route) in scenarios.served_routes() {
      for query in ["", "?window=previous"] {
        replies.push(maintainer().call(method, route.replace(":caller*", "ann") + query, ""))
      }
    }

    move_clock(24h)
  }

  move_clock(-48h)
  replies.map(reply => (reply.status(), copy reply.body))
}

// In a crowded sketch, the estimates do depend on which callers share counters.
test "while no counters are shared, no reply depends on the hash key" {
  with_server(() => {
    first = tour()
    first_keys = stored_hash_keys()
    start(["DATA=data/other"])
    expect tour() == first
    expect stored_hash_keys().all(key => not first_keys.has(key))
  })
}

test "neither a stranger nor the front end can see who else is calling, limited or a sponsor" {
  secret = each("call", "heavy call", "limit", "sponsor")

  // A report is meant to tell the front end about the caller that it names, so the only reports
  // that are compared are those for other callers, below.
  two_worlds.run(with_server, except: ["POST /calls"], worlds => {
    _ = report("bo", 9)
    _ = worlds.secretly(
      owner: maintainer(),
      outsiders: [front_end(), anonymous()],
      () => match secret {
        "call" => report("ann")
        "heavy call" => report("ann", 11)
        "limit" => set_limit("ann", 0)
        else => add_sponsor("ann")
      },
    )
    worlds.also_get(["/callers/ann"])
    _ = report("bo")
    _ = report("cy", 8)
    _ = refund("ann", 1)
  })
}

test "reports leave nothing in the log, and a light caller's name is never written to disk" {
  with_server(() => {
    _ = report("bo")
    since = checkpoint()
    expect report("203.0.113.7").status() == 200 and report("203.0.113.8", 11).status() == 200
    expect maintainer().get("/callers/203.0.113.7").status() == 200
    wait(2m)
    expect since.log_lines() == []
    expect count_writes_containing("203.0.113.7") == 0
    expect count_writes_containing("203.0.113.8") > 0
  })
}

table Span  | minutes: Int {
  hour      | 60
  six_hours | 360
  day       | 1440
}

// Three callers fit on the list and share no counters, so a plain record of each gives every reply.
type Step =
  | call(Who, FewCalls)
  | refund(Who, FewCalls, is_late: Bool)
  | sponsor(Who)
  | end_sponsorship(Who)
  | set_own_limit(Who, SmallLimit, lasting: Span?)
  | remove_own_limit(Who)
  | pass(Span)
  | crash
  | set_window(Span)

type Steps = List<Step> where it.size <= 24

data Record {
  tier: Text = "estimated",
  counted: Int = 0,
  calls: Int = 0,
  in_sketch: Int = 0,  // the most calls that they've had while estimated, which no refund lowers
  limit: Int = 10,
  until: Int? = none,  // in minutes from the scene's first midnight
}

fn Record.in_window_from(self, starts: Int) -> Record {
  has_lapsed = @until is some(until) and until <= starts
  if @tier == "listed" or has_lapsed {
    Record {}
  } else {
    Record { ..self, counted: 0, calls: 0, in_sketch: 0 }
  }
}

fn Record.refund(edit self, calls: Int) {
  if @tier == "estimated" { return }
  @counted = max(@counted - calls, 0)
  @calls = max(@calls - calls, 0)
}

fn Record.back_in_sketch(self) -> Record {
  calls = max(@calls, @in_sketch)
  Record { calls, in_sketch: calls }
}

fn Record.row_of_limits(self, who: Who) -> Text {
  until = if @until is some(minutes) { json.quote(time_at(minutes)) } else { "null" }
  "\{\"caller\":\"{who.name}\",\"limit\":{@limit},\"until\":{until},\"counted\":{@counted}}"
}

fn Record.is_shown_in(self, reply: Reply) -> Bool {
  reply.text_at("tier") == @tier
    and reply.int_at("counted") == @counted
    and reply.int_at("estimate") == @calls
}

const first_midnight = Moment.from_seconds(1_803_859_200)

fn time_at(minutes: Int) -> Text { time.format(first_midnight + 1m * minutes) }

// Returns one of the current window's times, in minutes from the scene's first midnight.
fn minutes_at(field: Str) -> Int {
  shown = time.parse(maintainer().get("/heaviest").text_at(field)) else panic("it isn't a time")
  (shown - first_midnight).seconds() / 60
}

test "the server agrees with a plain record of each caller" (steps: Steps) {
  with_server(() => {
    var today = List.filled(3, Record {}), previous = List<Record>(), has_saved_today = false

    // These are in minutes from the first midnight. "Today" is the current window, however long.
    move_clock(30m)
    var now = 9 * 60 + 30, length = 24 * 60, starts = 0, ends = 24 * 60, previous_ends = 0
    for step in steps {
      match step {
        :call(who, calls) => {
          edit record = today[Int(who)]
          record.calls += calls
          is_heavy = record.calls >= 8 or (previous.get(Int(who))?.calls else 0) >= 8
          if record.tier == "estimated" and is_heavy { record.tier = "listed" }
          if record.tier != "estimated" { record.counted += calls }
          if record.tier == "estimated" { record.in_sketch = record.calls }

          reply = report(who.name, calls)
          expect record.is_shown_in(reply)
          expect is_allowed(reply) == (record.tier == "sponsor" or record.counted <= record.limit)
          expect reply.int_at("free_limit") == record.limit
          has_saved_today = true
        }
        :refund(who, calls, is_late) => {
          status = refund(who.name, calls, time_at(if is_late { starts } else { ends })).status()
          expect status == if is_late { 409 } else { 204 }
          if not is_late {
            today[Int(who)].refund(calls)
            has_saved_today = true
          }
        }
        :sponsor(who) => {
          expect add_sponsor(who.name).status() == 204
          today[Int(who)] = Record { ..today[Int(who)], tier: "sponsor", limit: 10, until: none }
          has_saved_today = true
        }
        :end_sponsorship(who) => {
          was_sponsor = today[Int(who)].tier == "sponsor"
          status = remove_sponsor(who.name).status()
          expect status == if was_sponsor { 204 } else { 404 }
          if was_sponsor {
            today[Int(who)] = today[Int(who)].back_in_sketch()
            has_saved_today = true
          }
        }
        :set_own_limit(who, limit, lasting) => {
          until = lasting.map(span => now + span.minutes)
          reply = set_limit(who.name, limit, until.map(time_at))

          was_sponsor = today[Int(who)].tier == "sponsor"
          expect reply.status() == if was_sponsor { 409 } else { 204 }
          if not was_sponsor {
            today[Int(who)] = Record { ..today[Int(who)], tier: "limited", limit, until }
            has_saved_today = true
          }
        }
        :remove_own_limit(who) => {
          was_limited = today[Int(who)].tier == "limited"
          status = remove_limit(who.name).status()
          expect status == if was_limited { 204 } else { 404 }
          if was_limited {
            today[Int(who)] = today[Int(who)].back_in_sketch()
            has_saved_today = true
          }
        }
        :pass(span) => {
          move_clock(1m * span.minutes)
          now += span.minutes
        }
        :crash => {
          power_loss()
          start([])
        }
        :set_window(span) => {
          start(["WINDOW={span.minutes}m"])
          length = span.minutes
          if length < ends - starts { ends = now }
        }
      }

      if has_saved_today and now >= ends {
        previous = today
        previous_ends = ends
        has_saved_today = false
      }

      // A window's times, and so its limits, aren't fixed until something is saved in it.
      if not has_saved_today {
        starts = max(now - now % length, previous_ends)
        ends = now - now % length + length
        if not previous.is_empty() { today = previous.map(it => it.in_window_from(starts)) }
      }

      expect minutes_at("starts") == starts and minutes_at("ends") == ends
      limited = Who.all.filter(who => today[Int(who)].tier == "limited")
      rows = limited.map(who => today[Int(who)].row_of_limits(who))
      expect maintainer().get("/limits").json_at("limits") == "[{rows.join(",")}]"
      for who in Who.all {
        expect today[Int(who)].is_shown_in(maintainer().get("/callers/{who.name}"))
        earlier = maintainer().get("/callers/{who.name}?window=previous")
        if previous.get(Int(who)) is some(record) {
          expect record.is_shown_in(earlier)
        } else {
          expect earlier.status() == 404
        }
      }
    }
  })
}

test "a keyed report leaves neither its key nor a light caller's name on disk" {
  with_server(() => {
    expect report("203.0.113.7", 1, by: keyed("key-of-mine")).status() == 200
    expect count_writes_containing("203.0.113.7") == 0
    expect count_writes_containing("key-of-mine") == 0
  })
}

// Leaves too many sponsors in both windows to replace in one change, and ends the second.
fn fill_two_windows() {
  for n in 0..260 { _ = add_sponsor("sponsor-{n}") }
  for n in 0..260 { _ = report("sponsor-{n}") }
  _ = report("ann", 11)
  _ = set_limit("bad", 0)
  move_clock(24h)
  _ = report("bo", 11)
  _ = remove_sponsor("sponsor-0")
  _ = add_sponsor("sam")
  move_clock(24h)
}

fn expect_third_window() {
  expect look_up("ann") == ("listed", 8, 8) and look_up("bo", "previous") == ("listed", 11, 11)
  expect maintainer().get("/heaviest").int_at("callers.size") == 1
  expect maintainer().get("/sponsors").int_at("sponsors.size") == 260
  expect look_up("sam").0 == "sponsor" and look_up("sponsor-0").0 == "estimated"
  expect not is_allowed(report("bad"))
}

test "whatever fails while a large window is cleared, the next begins whole" {
  set_time_limit(300s)
  with_server(() => {
    fill_two_windows()
    _ = simulate(() => report("ann", 8, by: keyed("key")))
    expect is_allowed(report("ann", 8, by: keyed("key")))
    expect_third_window()
  })
}

test "when a report and its retries race to clear a large window, it's counted once" {
  set_time_limit(300s)
  with_server(() => {
    fill_two_windows()
    replies = simulate(only: [], () => tasks.map_index(3, _ => report("ann", 8, by: keyed("key"))))
    expect replies.all(reply => reply.int_at("counted") == 8)
    expect_third_window()
  })
}

test "a request that's refused doesn't clear a large window that the clock may come back to" {
  with_server(() => {
    fill_two_windows()
    rows = stored_rows()
    expect refund("bo", 1).status() == 409 and set_limit("sam", 1).status() == 409
    expect remove_sponsor("bo").status() == 404 and stored_rows() == rows
    expect remove_sponsor("sam").status() == 204
  })
}
