// The stored data. Each change is synced to disk before its response is sent.
import error
import semaphore
import settings
import tasks
import server/http { Request, Response }
import server/rules
import server/saved_state { Tx }
import server/store
import ./meter { Meter }
import ./old_keys
import ./plan { Plan }
import ./reply { Reply }
import ./retries { Keys }
import ./sketch
import ./window { Caller }

pub data State { meter: Meter = Meter(), keys: Keys = Keys() }
pub State is store.Tables

pub const database = saved_state.Database<State>.new()

pub const maintainer_role = 1

// Call this as the server starts. Each write would cut a long window short anyway, but saving that
// now fixes its `ends`, which would otherwise move with every read until then.
pub fn shorten_window(plan: Plan) {
  claim before Meter.shorten(_, _, used_plan) { used_plan == plan }

  database.change(rules.no_caller(), (state, tx) => {
    if not state.meter.shorten(tx.now, plan) { tx.rollback() }
  }) catch e {
    Log.line("couldn't save the end of a window that's longer than WINDOW: {e}")
  }
}

// Only one request at a time may try to begin a window, so that the memory for that is needed once.
pub locked port Beginning = semaphore.Semaphore

pub type Change = pure fn(edit Meter, Plan, Moment) -> Reply fails error.Error

// Makes a route's change to the meter, in the window that has the present time, which `change` is
// given too. It's `about` one caller. A retry under the same key gets the first response, and
// changes nothing.
pub fn write(
  request: Request,
  by: any saved_state.Author,
  about: Caller,
  change: Change,
) -> Response {
  claim before Meter.advance(_, _, used_plan, _) {
    any settings.Given<Plan>.get() returned given { given == used_plan }
  }

  claim before Meter.advance(_, _, _, used_key) {
    any sketch.new_key() returned made { made == used_key }
  }

  retry_key = retries.key_of(request)
  if retry_key is not none and old_keys.replay(request, by) is some(first) { return first }
  if try_write(by, retry_key, about, may_begin: false, change) is some(response) { return response }

  plan = settings.Given<Plan>.get()
  semaphore.with_permit(Beginning, () => {
    loop {
      if try_write(by, retry_key, about, may_begin: true, change) is some(response) {
        return response
      }

      while database.change(rules.no_caller(), (state, tx) => state.meter.make_way(tx.now, plan)) {}
    }
  }) catch tasks.CancelReason(_) {
    fail error.unavailable("a new window is still beginning")
  }
}

// Returns none, and saves nothing, if a new window is due that it may not begin, or has to make way
// for.
fn try_write(
  by: any saved_state.Author,
  retry_key: retries.Key?,
  about: Caller,
  may_begin: Bool,
  change: Change,
) -> Response? {
  plan = settings.Given<Plan>.get()
  hash_key = sketch.new_key()
  keyed = retry_key.map(key => retries.KeyedWrite(key))
  database.change(by, (state, tx) => {
    owner = retries.Owner(tx.caller_id, tx.role)
    if keyed is some(it) and state.keys.replay_or_admit(owner, it) is some(first) {
      return some(first)
    }

    if not may_begin and state.meter.is_due_for_new(tx.now, plan) { return none }
    if state.meter.needs_clearing(tx.now, plan) {
      var trial = copy state.meter

      // allow(lost-edit): clearing can't be undone, so a request that would be refused fails first
      trial.preview(about, tx.now, plan, hash_key)
      _ = change(edit trial, plan, tx.now)
      return none
    }

    state.meter.advance(tx.now, plan, hash_key)
    reply = change(edit state.meter, plan, tx.now)
    if keyed is some(it) { state.keys.hold(owner, it, reply) }

    some(reply.response())
  })
}

// Returns whether a write would now find the caller over the limit, and saves nothing. It's a
// change and not a read, because only a change has the time that writes go by.
pub fn is_refused(caller: Caller, by: any saved_state.Author) -> Bool {
  claim before Meter.refuses(_, asked, _, used_plan) {
    asked == caller and any settings.Given<Plan>.get() returned given { given == used_plan }
  }

  plan = settings.Given<Plan>.get()
  database.change(by, (state, tx) => {
    tx.rollback()
    state.meter.refuses(caller, tx.now, plan)
  })
}

pub proof fn new_state_is_valid() { claim State {}.meter.is_valid() }

pub State is saved_state.Stored {
  // This runs after every change, whichever route made it. If a rule is broken, nothing is saved.
  fn rules(before: State, after: State, edit tx: Tx) {
    fits = after.meter.even.is_within_size() and after.meter.odd.is_within_size()
    tx.guard_rule("anonymous callers stay within their space", fits)

    if not tx.skips_proof and not tx.saves_nothing() {
      proved require if before.meter.is_valid() { after.meter.is_valid() }

      // Sweeping keys and clearing a window are the only changes that don't advance the meter.
      spec advances = before.meter.is_valid()
        and not identical(after.meter, before.meter)
        and not after.meter.only_clears(before.meter, tx.now)
      proved require if advances { after.meter.follows(before.meter, tx.now) }
      proved require if advances { after.meter.remembers(before.meter, tx.now) }
    }
  }
}
