// The whole server, against a plain model. That shares no code with it, so that one slip can't
// change both.
import json
import time
import server/scenarios { Reply, move_clock, power_loss, start }
import ./helpers {
  FewCalls, SmallLimit, Who, add_sponsor, is_allowed, maintainer, refund, remove_limit,
  remove_sponsor, report, set_limit, with_server,
}

with scenarios

table Span  | minutes: Int {
  hour      | 60
  six_hours | 360
  day       | 1440
}

// Three callers fit on the list and share no counters, so a plain record of each gives every reply.
type Step =
  | call(Who, FewCalls)
  | refund(Who, FewCalls, is_late: Bool)
  | sponsor(Who)
  | end_sponsorship(Who)
  | set_own_limit(Who, SmallLimit, lasting: Span?)
  | remove_own_limit(Who)
  | pass(Span)
  | crash
  | set_window(Span)

type Steps = List<Step> where it.size <= 24

data Record {
  tier: Text = "estimated",
  counted: Int = 0,
  calls: Int = 0,
  in_sketch: Int = 0,  // the most calls that they've had while estimated, which no refund lowers
  limit: Int = 10,
  until: Int? = none,  // in minutes from the scene's first midnight
}

fn Record.in_window_from(self, starts: Int) -> Record {
  has_lapsed = @until is some(until) and until <= starts
  if @tier == "listed" or has_lapsed {
    Record {}
  } else {
    Record { ..self, counted: 0, calls: 0, in_sketch: 0 }
  }
}

fn Record.refund(edit self, calls: Int) {
  if @tier == "estimated" { return }
  @counted = max(@counted - calls, 0)
  @calls = max(@calls - calls, 0)
}

fn Record.back_in_sketch(self) -> Record {
  calls = max(@calls, @in_sketch)
  Record { calls, in_sketch: calls }
}

fn Record.row_of_limits(self, who: Who) -> Text {
  until = if @until is some(minutes) { json.quote(time_at(minutes)) } else { "null" }
  "\{\"caller\":\"{who.name}\",\"limit\":{@limit},\"until\":{until},\"counted\":{@counted}}"
}

fn Record.is_shown_in(self, reply: Reply) -> Bool {
  reply.text_at("tier") == @tier
    and reply.int_at("counted") == @counted
    and reply.int_at("estimate") == @calls
}

const first_midnight = Moment.from_seconds(1_803_859_200)

fn time_at(minutes: Int) -> Text { time.format(first_midnight + 1m * minutes) }

// Returns one of the current window's times, in minutes from the scene's first midnight.
fn minutes_at(field: Str) -> Int {
  shown = time.parse(maintainer().get("/heaviest").text_at(field)) else panic("it isn't a time")
  (shown - first_midnight).seconds() / 60
}

test "the server agrees with a plain record of each caller" (steps: Steps) {
  with_server(() => {
    var today = List.filled(3, Record {}), previous = List<Record>(), has_saved_today = false

    // These are in minutes from the first midnight. "Today" is the current window, however long.
    move_clock(30m)
    var now = 9 * 60 + 30, length = 24 * 60, starts = 0, ends = 24 * 60, previous_ends = 0
    for step in steps {
      match step {
        :call(who, calls) => {
          edit record = today[Int(who)]
          record.calls += calls
          is_heavy = record.calls >= 8 or (previous.get(Int(who))?.calls else 0) >= 8
          if record.tier == "estimated" and is_heavy { record.tier = "listed" }
          if record.tier != "estimated" { record.counted += calls }
          if record.tier == "estimated" { record.in_sketch = record.calls }

          reply = report(who.name, calls)
          expect record.is_shown_in(reply)
          expect is_allowed(reply) == (record.tier == "sponsor" or record.counted <= record.limit)
          expect reply.int_at("free_limit") == record.limit
          has_saved_today = true
        }
        :refund(who, calls, is_late) => {
          status = refund(who.name, calls, time_at(if is_late { starts } else { ends })).status()
          expect status == if is_late { 409 } else { 204 }
          if not is_late {
            today[Int(who)].refund(calls)
            has_saved_today = true
          }
        }
        :sponsor(who) => {
          expect add_sponsor(who.name).status() == 204
          today[Int(who)] = Record { ..today[Int(who)], tier: "sponsor", limit: 10, until: none }
          has_saved_today = true
        }
        :end_sponsorship(who) => {
          was_sponsor = today[Int(who)].tier == "sponsor"
          status = remove_sponsor(who.name).status()
          expect status == if was_sponsor { 204 } else { 404 }
          if was_sponsor {
            today[Int(who)] = today[Int(who)].back_in_sketch()
            has_saved_today = true
          }
        }
        :set_own_limit(who, limit, lasting) => {
          until = lasting.map(span => now + span.minutes)
          reply = set_limit(who.name, limit, until.map(time_at))

          was_sponsor = today[Int(who)].tier == "sponsor"
          expect reply.status() == if was_sponsor { 409 } else { 204 }
          if not was_sponsor {
            today[Int(who)] = Record { ..today[Int(who)], tier: "limited", limit, until }
            has_saved_today = true
          }
        }
        :remove_own_limit(who) => {
          was_limited = today[Int(who)].tier == "limited"
          status = remove_limit(who.name).status()
          expect status == if was_limited { 204 } else { 404 }
          if was_limited {
            today[Int(who)] = today[Int(who)].back_in_sketch()
            has_saved_today = true
          }
        }
        :pass(span) => {
          move_clock(1m * span.minutes)
          now += span.minutes
        }
        :crash => {
          power_loss()
          start([])
        }
        :set_window(span) => {
          start(["WINDOW={span.minutes}m"])
          length = span.minutes
          if length < ends - starts { ends = now }
        }
      }

      if has_saved_today and now >= ends {
        previous = today
        previous_ends = ends
        has_saved_today = false
      }

      // A window's times, and so its limits, aren't fixed until something is saved in it.
      if not has_saved_today {
        starts = max(now - now % length, previous_ends)
        ends = now - now % length + length
        if not previous.is_empty() { today = previous.map(it => it.in_window_from(starts)) }
      }

      expect minutes_at("starts") == starts and minutes_at("ends") == ends
      limited = Who.all.filter(who => today[Int(who)].tier == "limited")
      rows = limited.map(who => today[Int(who)].row_of_limits(who))
      expect maintainer().get("/limits").json_at("limits") == "[{rows.join(",")}]"
      for who in Who.all {
        expect today[Int(who)].is_shown_in(maintainer().get("/callers/{who.name}"))
        earlier = maintainer().get("/callers/{who.name}?window=previous")
        if previous.get(Int(who)) is some(record) {
          expect record.is_shown_in(earlier)
        } else {
          expect earlier.status() == 404
        }
      }
    }
  })
}
