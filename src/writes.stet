// How the meter is changed. Each change is synced to disk before its response is sent.
import error
import semaphore
import settings
import tasks
import server/http { Request, Response }
import server/rules
import server/saved_state { Author }
import ./meter { Meter }
import ./old_keys
import ./plan { Plan }
import ./reply { Reply }
import ./retries
import ./sketch { HashKey }
import ./state { database }
import ./usage { Caller }

// Only one request at a time may try to begin a window, so that the memory for that is needed once.
pub locked port Beginning = semaphore.Semaphore

pub type Change = pure fn(edit Meter, Plan, Moment) -> Reply fails error.Error

// What a write may need before it can begin a new window.
type Need =
  | permit    // from `Beginning`
  | clearing  // of the window that it replaces, which has too many rows for one change

// One that needs something has saved nothing.
type Attempt = answered(Response) | needs(Need)

// Makes a route's change to the meter, in the window that has the present time, which `change` is
// given too. It's `about` one caller. A retry under the same key gets the first response, and
// changes nothing.
pub fn write(request: Request, by: any Author, about: Caller, change: Change) -> Response {
  claim before Meter.advance(_, _, used_plan, _) {
    any settings.Given<Plan>.get() returned given { given == used_plan }
  }

  claim before Meter.advance(_, _, _, used_hash_key) {
    any sketch.new_hash_key() returned made { made == used_hash_key }
  }

  retry_key = retries.key_of(request)
  if retry_key is not none and old_keys.replay(request, by) is some(first) { return first }
  until_answered(has_permit => try_write(by, retry_key, about, has_permit, change))
}

// Repeats an attempt, and gets it what it needs in between. Nearly every one is answered at once.
fn until_answered(attempt: fn(Bool) -> Attempt fails error.Error) -> Response {
  if attempt(false) is :answered(response) { return response }

  semaphore.with_permit(Beginning, () => {
    loop {
      match attempt(true) {
        :answered(response) => return response
        :needs(:clearing) => clear_previous_window()
        :needs(:permit) => panic("it has the permit")
      }
    }
  }) catch tasks.CancelReason(_) {
    fail error.unavailable("a new window is still beginning")
  }
}

fn clear_previous_window() {
  plan = settings.Given<Plan>.get()
  while database.change(rules.no_caller(), (state, tx) => state.meter.make_way(tx.now, plan)) {}
}

// It's one change to the store, so a key is held if and only if its write is saved. Every attempt
// looks the key up again, since a retry may have overtaken this request.
fn try_write(
  by: any Author,
  retry_key: retries.RetryKey?,
  about: Caller,
  has_permit: Bool,
  change: Change,
) -> Attempt {
  plan = settings.Given<Plan>.get()
  hash_key = sketch.new_hash_key()
  keyed = retry_key.map(it => retries.KeyedWrite(it))
  database.change(by, (state, tx) => {
    owner = retries.Owner(tx.caller_id, tx.role)
    if keyed is some(it) and state.keys.replay_or_admit(owner, it) is some(first) {
      return Attempt.answered(first)
    }

    if unmet_need(state.meter, tx.now, plan, has_permit) is some(need) {
      if need is :clearing { rehearse(state.meter, about, tx.now, plan, hash_key, change) }
      return :needs(need)
    }

    state.meter.advance(tx.now, plan, hash_key)
    reply = change(edit state.meter, plan, tx.now)
    if keyed is some(it) { state.keys.hold(owner, it, reply) }
    :answered(reply.response())
  })
}

// Returns none if the meter can be advanced straight away.
fn unmet_need(meter: Meter, now: Moment, plan: Plan, has_permit: Bool) -> Need? {
  if not has_permit and meter.is_due_for_new(now, plan) { return :permit }
  if meter.needs_clearing(now, plan) { :clearing } else { none }
}

// Fails if `change` would in the new window. Clearing can't be undone, so it mustn't be done for a
// request that's then refused.
fn rehearse(
  meter: Meter,
  about: Caller,
  now: Moment,
  plan: Plan,
  hash_key: HashKey,
  change: Change,
) {
  var trial = copy meter

  // allow(lost-edit): a rehearsal saves nothing
  trial.preview(about, now, plan, hash_key)
  _ = change(edit trial, plan, now)
}

// Returns whether a write would now find the caller over the limit, and saves nothing. It's a
// change and not a read, because only a change has the time that writes go by.
pub fn is_refused(caller: Caller, by: any Author) -> Bool {
  claim before Meter.refuses(_, asked, _, used_plan) {
    asked == caller and any settings.Given<Plan>.get() returned given { given == used_plan }
  }

  plan = settings.Given<Plan>.get()
  database.change(by, (state, tx) => {
    tx.rollback()
    state.meter.refuses(caller, tx.now, plan)
  })
}

// Call this as the server starts. Each write would cut a long window short anyway, but saving that
// now fixes its `ends`, which would otherwise move with every read until then.
pub fn shorten_window(plan: Plan) {
  claim before Meter.shorten(_, _, used_plan) { used_plan == plan }

  database.change(rules.no_caller(), (state, tx) => {
    if not state.meter.shorten(tx.now, plan) { tx.rollback() }
  }) catch e {
    Log.line("couldn't save the end of a window that's longer than WINDOW: {e}")
  }
}
