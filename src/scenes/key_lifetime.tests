// A retry key lasts for ten minutes of the server's running time.
import server/scenarios { kill, move_clock, power_loss, start, wait }
import ./helpers { counted, is_allowed, keyed, look_up, refund, report, verdict, with_server }

with scenarios

test "with a right clock, a key is known after nine minutes, and has made way after twelve" {
  with_server(() => {
    start(["RETRY_KEYS=1"])
    _ = report("ann", 9, by: keyed("a"))
    wait(9m)
    expect report("ann", 9, by: keyed("a")).int_at("counted") == 9
    expect verdict(report("bo", 1, by: keyed("b"))) == (429, true)
    wait(3m)
    reply = report("bo", 1, by: keyed("b"))
    expect reply.status() == 200 and reply.int_at("estimate") == 1
  })
}

test "a restart neither ends a key's ten minutes nor begins them again" {
  with_server(() => {
    start(["RETRY_KEYS=1"])
    _ = report("ann", 8, by: keyed("a"))
    for _ in 0..9 {
      wait(1m)
      power_loss()
      start([])
    }

    expect report("ann", 8, by: keyed("a")).status() == 200 and counted("ann") == 8
    wait(3m)
    expect report("ann", 8, by: keyed("b")).status() == 200
  })
}

test "after a long stop, a key is known, and holds its place for the rest of its ten minutes" {
  with_server(() => {
    start(["RETRY_KEYS=1"])
    first = report("ann", 9, by: keyed("a"))
    wait(1m)
    kill()
    wait(48h)
    start([])
    expect report("ann", 9, by: keyed("a")).body == first.body and look_up("ann").2 == 0
    expect verdict(report("bo", 1, by: keyed("b"))) == (429, true)

    wait(10m)
    reply = report("bo", 1, by: keyed("b"))
    expect reply.status() == 200 and reply.int_at("estimate") == 1
  })
}

test "a key outlasts a spell with a full disk, and then makes way on time" {
  with_server(() => {
    start(["RETRY_KEYS=1"])
    _ = report("ann", 9, by: keyed("a"))
    scenarios.set_disk_fault(:full)
    wait(1m)
    scenarios.set_disk_fault(:ok)
    wait(5m)
    retry = report("ann", 9, by: keyed("a"))
    expect retry.status() == 200 and retry.int_at("counted") == 9

    wait(6m)
    reply = report("ann", 1, by: keyed("b"))
    expect reply.status() == 200 and reply.int_at("counted") == 10
  })
}

test "a retry is applied once, though the clock has stepped ahead" {
  restarts = each(true, false)
  with_server(() => {
    _ = report("ann", 11)
    expect refund("ann", 2, by: keyed("a")).status() == 204
      and is_allowed(report("bo", 9, by: keyed("b")))
    if restarts {
      kill()
      move_clock(1h)
      start([])
    } else {
      move_clock(1h)
      wait(2m)
      move_clock(-1h)
    }

    expect refund("ann", 2, by: keyed("a")).status() == 204 and look_up("ann") == ("listed", 9, 9)
    reply = report("bo", 9, by: keyed("b"))
    expect verdict(reply) == (200, true) and reply.int_at("counted") == 9 and counted("bo") == 9
  })
}

test "keys that were made while the clock was ahead make way as soon as any others" {
  with_server(() => {
    start(["RETRY_KEYS=2"])
    move_clock(72h)
    expect report("ann", 1, by: keyed("a")).status() == 200
    expect report("bo", 1, by: keyed("b")).status() == 200
    move_clock(-72h)
    wait(2h)
    start([])
    wait(2h)

    first = report("cy", 500, by: keyed("c"))
    expect verdict(first) == (200, false) and first.int_at("counted") == 500
    expect report("cy", 1, by: keyed("d")).int_at("counted") == 501
    expect verdict(report("cy", 1, by: keyed("e"))) == (429, false) and counted("cy") == 501
  })
}

// A spell is three minutes, so a key is never just at the end of its ten.
type Spells = Int where 1 <= it <= 4
type Hours = Int where -100 <= it <= 100

table KeyedCall | key: Str {
  report_a      | "a"
  report_b      | "b"
  refund_c      | "c"
}

type KeyEvent = send(KeyedCall) | run(Spells) | step_clock(Hours) | restart(Hours, is_clean: Bool)
type KeyEvents = List<KeyEvent> where it.size <= 12

test "whatever the clock says, a key is held for ten minutes of running time, and then no longer" (
  events: KeyEvents,
) {
  with_server(() => {
    start(["RETRY_KEYS=2", "WINDOW=36500d"])
    resets_at = report("ann", 100).text_at("resets_at")
    var count = 100, minutes = 0, first_sent = Map<Text, Int>()
    for event in [KeyEvent.send(:report_a)] + events + KeyedCall.all.map(it => KeyEvent.send(it)) {
      match event {
        :send(call) => {
          client = keyed(call.key)
          is_refund = call is :refund_c
          reply = if is_refund {
            refund("ann", 1, resets_at, client)
          } else {
            report("ann", 1, client)
          }

          first_sent.retain((_, sent) => minutes - sent < 10)
          if not first_sent.has(call.key) and first_sent.size < 2 {
            first_sent[call.key] = minutes
            count += if is_refund { -1 } else { 1 }
          }

          status = if not first_sent.has(call.key) { 429 } else if is_refund { 204 } else { 200 }
          expect reply.status() == status and counted("ann") == count
        }
        :run(spells) => {
          wait(3m * spells, jumps: 4 * spells)
          minutes += 3 * spells
        }
        :step_clock(hours) => move_clock(1h * hours)
        :restart(hours, is_clean) => {
          if is_clean { scenarios.send_sigterm() } else { power_loss() }
          move_clock(1h * hours)
          start([])
        }
      }
    }
  })
}
