// A free-tier meter that counts any number of anonymous callers in a fixed amount of space.
// NOTES.md lists what must always hold, and README.md says what checks each of those rules.

import cores
import semaphore
import settings
import system
import server/auth
import server/config
import server/http
import server/saved_state
import ./calls
import ./limits
import ./memory
import ./old_keys
import ./overview
import ./plan
import ./refunds
import ./retries
import ./sponsors
import ./state { database, maintainer_role }
import ./writes

fn add_routes(edit router: http.Router<Text>) {
  calls.add_routes(edit router)
  limits.add_routes(edit router)
  refunds.add_routes(edit router)
  overview.add_routes(edit router)
  sponsors.add_routes(edit router)
  router.health("/healthz", () => true)
  router.background(() => retries.sweep_keys())
}

fn sign_in(
  request: http.SignInRequest,
  maintainers: config.Tokens,
  front_ends: config.Tokens,
) -> auth.SignIn<Text> {
  if auth.verify_token(request.bearer(), maintainers) is some(proof) {
    return auth.by_proof(proof, maintainer_role)
  }

  auth.by_token(request.bearer(), front_ends)
}

fn main() {
  system.private_file_modes()  // so that this machine's other users can't read what it saves
  host = settings.host("HOST") else "127.0.0.1"
  port = settings.port("PORT") else 8080
  maintainers = config.tokens_from_env("MAINTAINER_TOKENS")
  front_ends = config.tokens_from_env("FRONT_END_TOKENS")
  if front_ends.overlaps(maintainers) {
    fail settings.invalid("FRONT_END_TOKENS", "has a token that's also in MAINTAINER_TOKENS")
  }

  free_tier = plan.from_settings()
  keys_per_owner = settings.int("RETRY_KEYS", 1) else 20_000

  http_config = http.Config {
    max_body: 4096,
    staff_role: maintainer_role,
    audit_before_write: false,  // A line for each report would make the log grow with the calls.
    cpu: 1s,  // At the largest sizes, the write that begins a window takes most of the default.
  }

  // Check the settings first, since opening the data may upgrade it, and that can't be undone.
  http_config.validate(host)
  memory.check_plan(free_tier)
  with saved_state.Store = database.open(old_keys.store_options),
      writes.Beginning = semaphore.Semaphore.new(1) {
    key_quota = retries.quota(free_tier, keys_per_owner)
    earlier_keys = old_keys.find(maintainers.names() + front_ends.names())
    uptime = retries.resume_uptime()
    writes.shorten_window(free_tier)
    with settings.Given = settings.give(free_tier),
        settings.Given = settings.give(key_quota),
        settings.Given = settings.give(earlier_keys),
        settings.Given = settings.give(uptime) {
      cores.each(config.core_count(port), _ => {
        http.serve(
          host,
          port,
          http_config,
          request => sign_in(request, maintainers, front_ends),
          http.coded_errors,
          add_routes,
          store: database.upkeep(),
        )
      })
    }
  }
}
