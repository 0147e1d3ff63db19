// The stored data. Each change is synced to disk before its response is sent.
import error
import semaphore
import settings
import system
import tasks
import server/config
import server/http { Request, Response, SignedIn }
import server/rules
import server/saved_state { Tx }
import server/store
import ./memory
import ./meter { Meter }
import ./plan { Plan }
import ./reply { Reply }
import ./retries { Keys, Uptime }
import ./sketch
import ./window { Caller }

pub data State { meter: Meter = Meter(), keys: Keys = Keys() }
pub State is store.Tables

pub const database = saved_state.Database<State>.new()

pub const maintainer_role = 1

// Earlier releases had the store keep the keys. It's given no new ones, but still looks those up.
pub const options = saved_state.Options {
  idempotency_key_ttl: retries.key_lifetime,
  max_idempotency_keys_per_caller: system.no_limit,
}

pub type KeyRules { per_owner: Int, room_in_memory: Int, uptime: Uptime, has_old_keys: Bool }

// Call this as the server starts, with the names of all the tokens. It fails if there's too little
// memory for what's stored.
pub fn key_rules(plan: Plan, per_owner: Int, names: [Text]) -> KeyRules {
  stored = database.state()
  room_in_memory = memory.room_for_keys(stored.meter, plan, stored.keys.size())
  for_front_ends = room_in_memory - memory.maintainers_keys
  if for_front_ends < per_owner {
    Log.line("WARNING: RETRY_KEYS is more than the {for_front_ends} keys that fit in STET_MEMORY")
  }

  has_old_keys = database.change(rules.no_caller(), (_, tx) => {
    tx.rollback()
    names.any(name => tx.remove_idempotency_keys(name))
  })

  KeyRules { per_owner, room_in_memory, uptime: stored.keys.resume_uptime(), has_old_keys }
}

// Returns how many keys there may be in all, once someone with this role has added theirs.
fn KeyRules.room_for(self, role: Int, is_memory_short: Bool) -> Int {
  if role == maintainer_role { return @room_in_memory }
  if is_memory_short { 0 } else { @room_in_memory - memory.maintainers_keys }
}

// Removes keys as their time is up. It also saves the uptime, so that a restart delays that little.
pub fn sweep_keys() {
  uptime = settings.Given<KeyRules>.get().uptime
  while tasks.sleep(10s) is :woke {
    var has_more = database.state().keys.size() > 0
    while has_more {
      has_more = database.change(rules.no_caller(), (state, _) => state.keys.sweep(uptime.now()))
    }
  }
}

// Call this as the server starts. Each write would cut a long window short anyway, but saving that
// now fixes its `ends`, which would otherwise move with every read until then.
pub fn shorten_window(plan: Plan) {
  claim before Meter.shorten(_, _, used_plan) { used_plan == plan }

  database.change(rules.no_caller(), (state, tx) => {
    if not state.meter.shorten(tx.now, plan) { tx.rollback() }
  }) catch e {
    Log.line("couldn't save the end of a window that's longer than WINDOW: {e}")
  }
}

// Only one request at a time may try to begin a window, so that the memory for that is needed once.
pub locked port Beginning = semaphore.Semaphore

pub type Change = pure fn(edit Meter, Plan, Moment) -> Reply fails error.Error

// Makes a route's change to the meter, in the window that has the present time, which `change` is
// given too. It's `about` one caller. A retry under the same key gets the first response, and
// changes nothing.
pub fn write(
  request: Request,
  by: any saved_state.Author,
  about: Caller,
  change: Change,
) -> Response {
  claim before Meter.advance(_, _, used_plan, _) {
    any settings.Given<Plan>.get() returned given { given == used_plan }
  }

  claim before Meter.advance(_, _, _, used_key) {
    any sketch.new_key() returned made { made == used_key }
  }

  retry_key = retries.key_of(request)
  if retry_key is not none and replay_old_key(request, by) is some(first) { return first }
  if try_write(by, retry_key, about, may_begin: false, change) is some(response) { return response }

  plan = settings.Given<Plan>.get()
  semaphore.with_permit(Beginning, () => {
    loop {
      if try_write(by, retry_key, about, may_begin: true, change) is some(response) {
        return response
      }

      while database.change(rules.no_caller(), (state, tx) => state.meter.make_way(tx.now, plan)) {}
    }
  }) catch tasks.CancelReason(_) {
    fail error.unavailable("a new window is still beginning")
  }
}

// Returns none, and saves nothing, if a new window is due that it may not begin, or has to make way
// for.
fn try_write(
  by: any saved_state.Author,
  retry_key: retries.Key?,
  about: Caller,
  may_begin: Bool,
  change: Change,
) -> Response? {
  plan = settings.Given<Plan>.get()
  key_rules = settings.Given<KeyRules>.get()
  hash_key = sketch.new_key()

  // It can be short of what was planned, as when an earlier release's keys have filled it.
  is_memory_short = retry_key is not none and not config.has_memory_for_growth()
  database.change(by, (state, tx) => {
    owner = retries.Owner(tx.caller_id, tx.role)
    if retry_key is some(key) {
      if state.keys.replay(owner, key) is some(first) { return some(first) }
      in_all = key_rules.room_for(tx.role, is_memory_short)
      if not state.keys.has_room_for(owner, key_rules.per_owner, in_all) { fail retries.no_room() }
    }

    if not may_begin and state.meter.is_due_for_new(tx.now, plan) { return none }
    if state.meter.needs_clearing(tx.now, plan) {
      var trial = copy state.meter

      // allow(lost-edit): clearing can't be undone, so a request that would be refused fails first
      trial.preview(about, tx.now, plan, hash_key)
      _ = change(edit trial, plan, tx.now)
      return none
    }

    state.meter.advance(tx.now, plan, hash_key)
    reply = change(edit state.meter, plan, tx.now)
    if retry_key is some(key) { state.keys.hold(owner, key, reply, key_rules.uptime.now()) }

    some(reply.response())
  })
}

// Returns the first response to a request that an earlier release answered just before an upgrade.
fn replay_old_key(request: Request, by: any saved_state.Author) -> Response? {
  key_rules = settings.Given<KeyRules>.get()
  if not key_rules.has_old_keys or key_rules.uptime.now() > retries.key_lifetime { return none }
  response = database.write(request, by, (_, tx) => {
    tx.rollback()
    http.empty(204)
  })

  if response.is_repeat { response } else { none }
}

// Returns whether a write would now find the caller over the limit, and saves nothing. It's a
// change and not a read, because only a change has the time that writes go by.
pub fn is_refused(caller: Caller, by: any saved_state.Author) -> Bool {
  claim before Meter.refuses(_, asked, _, used_plan) {
    asked == caller and any settings.Given<Plan>.get() returned given { given == used_plan }
  }

  plan = settings.Given<Plan>.get()
  database.change(by, (state, tx) => {
    tx.rollback()
    state.meter.refuses(caller, tx.now, plan)
  })
}

pub proof fn new_state_is_valid() { claim State {}.meter.is_valid() }

pub State is saved_state.Stored {
  // This runs after every change, whichever route made it. If a rule is broken, nothing is saved.
  fn rules(before: State, after: State, edit tx: Tx) {
    fits = after.meter.even.is_within_size() and after.meter.odd.is_within_size()
    tx.guard_rule("anonymous callers stay within their space", fits)

    if not tx.skips_proof and not tx.saves_nothing() {
      proved require if before.meter.is_valid() { after.meter.is_valid() }

      // Sweeping keys and clearing a window are the only changes that don't advance the meter.
      spec advances = before.meter.is_valid()
        and not identical(after.meter, before.meter)
        and not after.meter.only_clears(before.meter, tx.now)
      proved require if advances { after.meter.follows(before.meter, tx.now) }
      proved require if advances { after.meter.remembers(before.meter, tx.now) }
    }
  }
}
