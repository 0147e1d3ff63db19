// Who may use each route, and what stays secret.
import server/scenarios {
  Reply, anonymous, checkpoint, count_writes_containing, move_clock, start, stored_rows, wait,
}
import server/two_worlds
import ./helpers {
  add_sponsor, front_end, keyed, maintainer, refund, report, set_limit, with_server,
}

with scenarios

test "only the maintainer can use any route but those for reports and refunds" {
  with_server(() => {
    for (method, route) in scenarios.served_routes() {
      if route is "/calls" | "/refunds" | "/healthz" { continue }
      path = route.replace(":caller*", "ann")
      expect anonymous().call(method, path, "").status() == 401
      expect front_end().call(method, path, "").status() == 403
      expect maintainer().call(method, path, "").status() is not 401 | 403
    }
  })
}

test "neither a stranger nor the front end can see who else is calling, limited or a sponsor" {
  secret = each("call", "heavy call", "limit", "sponsor")

  // A report is meant to tell the front end about the caller that it names, so the only reports
  // that are compared are those for other callers, below.
  two_worlds.run(with_server, except: ["POST /calls"], worlds => {
    _ = report("bo", 9)
    _ = worlds.secretly(
      owner: maintainer(),
      outsiders: [front_end(), anonymous()],
      () => match secret {
        "call" => report("ann")
        "heavy call" => report("ann", 11)
        "limit" => set_limit("ann", 0)
        else => add_sponsor("ann")
      },
    )
    worlds.also_get(["/callers/ann"])
    _ = report("bo")
    _ = report("cy", 8)
    _ = refund("ann", 1)
  })
}

test "reports leave nothing in the log, and a light caller's name is never written to disk" {
  with_server(() => {
    _ = report("bo")
    since = checkpoint()
    expect report("203.0.113.7").status() == 200 and report("203.0.113.8", 11).status() == 200
    expect maintainer().get("/callers/203.0.113.7").status() == 200
    wait(2m)
    expect since.log_lines() == []
    expect count_writes_containing("203.0.113.7") == 0
    expect count_writes_containing("203.0.113.8") > 0
  })
}

test "a keyed report leaves neither its key nor a light caller's name on disk" {
  with_server(() => {
    expect report("203.0.113.7", 1, by: keyed("key-of-mine")).status() == 200
    expect count_writes_containing("203.0.113.7") == 0
    expect count_writes_containing("key-of-mine") == 0
  })
}

// Returns the two windows' hash keys, as they are on disk.
fn stored_hash_keys() -> List<Text> {
  stored_rows().filter(row => row.table.ends_with("sketch.key")).map(row => copy row.value)
}

test "each window has a new hash key, and keeps it through a restart" {
  with_server(() => {
    var seen = Set.of(stored_hash_keys())
    _ = report("ann")
    seen.extend(stored_hash_keys())
    for restarts in [false, false, true, true] {
      if restarts { start([]) }
      move_clock(24h)
      _ = report("ann")
      keys = stored_hash_keys()
      expect keys.count(key => not seen.has(key)) == 1
      seen.extend(keys)

      if restarts { start([]) }
      _ = report("ann")
      expect stored_hash_keys() == keys
    }
  })
}

// Uses every route, with each kind of caller and of refusal, and returns what was sent back.
fn tour() -> List<(Int, Text)> {
  var replies = [add_sponsor("sam")] + List<Reply>()
  for _ in 0..2 {
    for (caller, calls) in [("ann", 1), ("bo", 11), ("sam", 11), ("", 1)] {
      replies.push(report(caller, calls))
    }

    for (method, route) in scenarios.served_routes() {
      for query in ["", "?window=previous"] {
        replies.push(maintainer().call(method, route.replace(":caller*", "ann") + query, ""))
      }
    }

    move_clock(24h)
  }

  move_clock(-48h)
  replies.map(reply => (reply.status(), copy reply.body))
}

// In a crowded sketch, the estimates do depend on which callers share counters.
test "while no counters are shared, no reply depends on the hash key" {
  with_server(() => {
    first = tour()
    first_keys = stored_hash_keys()
    start(["DATA=data/other"])
    expect tour() == first
    expect stored_hash_keys().all(key => not first_keys.has(key))
  })
}
