// The idempotency keys of recent writes, so that a retry isn't applied twice.
//
// The store's own keys expire by the machine's clock, which may be wrong. These go by how long the
// server has run, which can't pass faster than real time.
import error
import sha256
import server/http { Request, Response }
import server/store
import ./reply { Reply }

// It's long enough to retry after a restart or a disk fault.
pub const key_lifetime = 10m

// A stopwatch for the server's running time, over all of its starts.
pub data Uptime { at_start: Duration, started: MonotonicTime }

pub fn Uptime.now(self) -> Duration { @at_start + (Clock.monotonic() - @started) }

// Only hashes are stored, so that a key's size is fixed, and no caller's name is kept with it.
type Digest = [u8; 12]

fn digest(parts: [[u8]]) -> Digest {
  var hash = sha256.Sha256.new()
  for part in parts {
    hash.add(u64(part.size).be_bytes())
    hash.add(part)
  }

  whole = hash.digest()
  var short: Digest = [0; 12]
  for at in 0..short.size { short[at] = whole[at] }
  short
}

// Whose a key is: the tokens that have one name and one role. Another owner may use the same text.
pub type Owner { digest: Digest }

pub fn Owner.new(name: Str, role: Int) -> Owner { Owner { digest: digest([name, "{role}"]) } }

// A request's key, and what the request asks for.
pub type Key { text: Digest, request: Digest }

// Returns none if the request has no key.
pub fn key_of(request: Request) -> Key? {
  text = try (request.header("idempotency-key") catch _ { fail odd_key() })
  if text.is_empty() { fail odd_key() }
  Key {
    text: digest([text]),
    request: digest([text, request.method, request.target(), request.any_sent().body()]),
  }
}

fn odd_key() -> error.Error {
  refusal = error.bad_request("must be sent once, and can't be empty", code: "odd_key")
  error.with_field(refusal, "idempotency-key")
}

data Held { request: Digest, since_ms: Int, reply: Reply }

data ByAge { since_ms: store.Index<Int> }

ByAge is store.Indexes<(Digest, Digest), Held> {
  fn add_keys(edit self, _id: (Digest, Digest), held: Held) { @since_ms.add(held.since_ms) }
}

pub type Keys {
  uptime_ms: Int = 0,  // when this last changed, which is where the next start carries on from
  held: store.Table<(Digest, Digest), Held, store.InMemory, ByAge> = store.Table(),
}

pub Keys is store.Tables

pub fn Keys.new() -> Keys { Keys {} }

pub fn Keys.size(self) -> Size { @held.size() }

pub fn Keys.resume_uptime(self) -> Uptime {
  Uptime { at_start: Duration.from_ms(@uptime_ms), started: Clock.monotonic() }
}

// Returns the first response under this key, or none if the key is new.
pub fn Keys.replay(self, owner: Owner, key: Key) -> Response? {
  held = try @held.get((owner.digest, key.text))
  if held.request != key.request {
    reason: error.Sentence = "this key was already used for a different request"
    fail error.new_with_cause(409, reason, :key_conflict, code: "key_reused")
  }

  held.reply.response().as_repeat()
}

pub fn Keys.has_room_for(self, owner: Owner, per_owner: Int, in_all: Int) -> Bool {
  @held.count_under(owner.digest) < per_owner and @held.size() < in_all
}

pub fn no_room() -> error.Error {
  refusal = error.with_server_kind(error.new(429, code: "too_many"), :too_many_keys)
  error.with_retry_after(refusal, key_lifetime)
}

// Returns whether a write changed nothing because its key couldn't be stored, whatever ran out.
pub fn had_no_room(request: Request, failure: error.Error) -> Bool {
  is_full = failure.status == 507 and failure.had_no_effect()
  failure.server_kind() is :too_many_keys or (is_full and key_of(request) is not none)
}

pub fn Keys.hold(edit self, owner: Owner, key: Key, reply: Reply, uptime: Duration) {
  @uptime_ms = uptime.ms()
  @held.insert((owner.digest, key.text), Held { request: key.request, since_ms: @uptime_ms, reply })
}

// This keeps each change short, and its memory small.
const keys_per_sweep = 500

// Removes some of the keys whose time is up, and returns whether there may be more.
pub fn Keys.sweep(edit self, uptime: Duration) -> Bool {
  @uptime_ms = uptime.ms()
  expired = @held.remove_range_by(
    it => it.since_ms,
    :before(@uptime_ms - key_lifetime.ms()),
    limit: keys_per_sweep,
  )

  expired.size == keys_per_sweep
}
