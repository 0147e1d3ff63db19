// The idempotency keys of recent writes, so that a retry isn't applied twice.
//
// The store's own keys expire by the machine's clock, which may be wrong. These go by how long the
// server has run, which can't pass faster than real time.
import error
import settings
import sha256
import tasks
import server/config
import server/http { Request, Response }
import server/rules
import server/store
import ./memory
import ./plan { Plan }
import ./reply { Reply }
import ./state { database, maintainer_role }

// It's long enough to retry after a restart or a disk fault.
pub const key_lifetime = 10m

// A stopwatch for the server's running time, over all of its starts.
pub type Uptime { at_start: Duration, started: MonotonicTime }

// Call this as the server starts.
pub fn resume_uptime() -> Uptime {
  Uptime { at_start: Duration.from_ms(database.state().keys.uptime_ms), started: Clock.monotonic() }
}

pub fn Uptime.now(self) -> Duration { @at_start + (Clock.monotonic() - @started) }

// How many keys may be held: by one owner, and by all of them together.
pub type Quota { per_owner: Int, in_memory: Int }

// Call this as the server starts. It fails if there's too little memory for what's stored.
pub fn quota(plan: Plan, per_owner: Int) -> Quota {
  stored = database.state()
  in_memory = memory.room_for_keys(stored.meter, plan, stored.keys.held.size())
  quota = Quota { per_owner, in_memory }
  for_front_ends = quota.for_front_ends()
  if for_front_ends < per_owner {
    Log.line("WARNING: RETRY_KEYS is more than the {for_front_ends} keys that fit in STET_MEMORY")
  }

  quota
}

fn Quota.for_front_ends(self) -> Int { @in_memory - memory.maintainers_keys }

// Only hashes are stored, so that a key's size is fixed, and no caller's name is kept with it.
type Digest = [u8; 12]

fn digest(parts: [[u8]]) -> Digest {
  var hash = sha256.Sha256.new()
  for part in parts {
    hash.add(u64(part.size).be_bytes())
    hash.add(part)
  }

  whole = hash.digest()
  var short: Digest = [0; 12]
  for at in 0..short.size { short[at] = whole[at] }
  short
}

// Whose a key is: the tokens that have one name and one role. Another owner may use the same text.
pub type Owner { digest: Digest, is_maintainer: Bool }

pub fn Owner.new(name: Str, role: Int) -> Owner {
  Owner { digest: digest([name, "{role}"]), is_maintainer: role == maintainer_role }
}

// A request's key, and what the request asks for.
pub type RetryKey { text: Digest, request: Digest }

// Returns none if the request has no key.
pub fn key_of(request: Request) -> RetryKey? {
  text = try (request.header("idempotency-key") catch _ { fail odd_key() })
  if text.is_empty() { fail odd_key() }
  RetryKey {
    text: digest([text]),
    request: digest([text, request.method, request.target(), request.any_sent().body()]),
  }
}

fn odd_key() -> error.Error {
  refusal = error.bad_request("must be sent once, and can't be empty", code: "odd_key")
  error.with_field(refusal, "idempotency-key")
}

// A write that has a key, and all else that its change to the store needs to know about keys, since
// a change can't ask for settings or about memory.
pub type KeyedWrite { key: RetryKey, quota: Quota, uptime: Uptime, is_memory_short: Bool }

pub fn KeyedWrite.new(key: RetryKey) -> KeyedWrite {
  KeyedWrite {
    key,
    quota: settings.Given<Quota>.get(),
    uptime: settings.Given<Uptime>.get(),
    is_memory_short: not config.has_memory_for_growth(),  // The quota is only a forecast.
  }
}

// Returns how many keys there may be in all, once this owner has added theirs.
fn KeyedWrite.room_in_all(self, owner: Owner) -> Int {
  if owner.is_maintainer { return @quota.in_memory }
  if @is_memory_short { 0 } else { @quota.for_front_ends() }
}

data Held { request: Digest, since_ms: Int, reply: Reply }

data ByAge { since_ms: store.Index<Int> }

ByAge is store.Indexes<(Digest, Digest), Held> {
  fn add_keys(edit self, _id: (Digest, Digest), held: Held) { @since_ms.add(held.since_ms) }
}

pub type Keys {
  uptime_ms: Int = 0,  // when this last changed, which is where the next start carries on from
  held: store.Table<(Digest, Digest), Held, store.InMemory, ByAge> = store.Table(),
}

pub Keys is store.Tables

pub fn Keys.new() -> Keys { Keys {} }

// Returns the first response under the write's key. If the key is new, it returns none, or fails if
// there's no room for it.
pub fn Keys.replay_or_admit(self, owner: Owner, write: KeyedWrite) -> Response? {
  if @held.get((owner.digest, write.key.text)) is some(held) { return held.replay(write.key) }
  if not @has_room_for(owner, write) { fail no_room() }
  none
}

fn Held.replay(self, key: RetryKey) -> Response {
  if @request != key.request {
    reason: error.Sentence = "this key was already used for a different request"
    fail error.new_with_cause(409, reason, :key_conflict, code: "key_reused")
  }

  @reply.response().as_repeat()
}

fn Keys.has_room_for(self, owner: Owner, write: KeyedWrite) -> Bool {
  @held.count_under(owner.digest) < write.quota.per_owner
    and @held.size() < write.room_in_all(owner)
}

pub fn no_room() -> error.Error {
  refusal = error.with_server_kind(error.new(429, code: "too_many"), :too_many_keys)
  error.with_retry_after(refusal, key_lifetime)
}

// Returns whether a write changed nothing because its key couldn't be stored, whatever ran out.
pub fn had_no_room(request: Request, failure: error.Error) -> Bool {
  is_full = failure.status == 507 and failure.had_no_effect()
  failure.server_kind() is :too_many_keys or (is_full and key_of(request) is not none)
}

pub fn Keys.hold(edit self, owner: Owner, write: KeyedWrite, reply: Reply) {
  @uptime_ms = write.uptime.now().ms()
  held = Held { request: write.key.request, since_ms: @uptime_ms, reply }
  @held.insert((owner.digest, write.key.text), held)
}

// Removes keys as their time is up. It also saves the uptime, so that a restart delays that little.
pub fn sweep_keys() {
  uptime = settings.Given<Uptime>.get()
  while tasks.sleep(10s) is :woke {
    var has_more = database.state().keys.held.size() > 0
    while has_more {
      has_more = database.change(rules.no_caller(), (state, _) => state.keys.sweep(uptime.now()))
    }
  }
}

// This keeps each change short, and its memory small.
const keys_per_sweep = 500

// Removes some of the keys whose time is up, and returns whether there may be more.
fn Keys.sweep(edit self, uptime: Duration) -> Bool {
  @uptime_ms = uptime.ms()
  expired = @held.remove_range_by(
    it => it.since_ms,
    :before(@uptime_ms - key_lifetime.ms()),
    limit: keys_per_sweep,
  )

  expired.size == keys_per_sweep
}
