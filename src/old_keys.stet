// All of the support for retry keys that an earlier release saved.
//
// Those releases had the store keep the keys. It's given no new ones, but a request that was
// answered just before an upgrade may be retried just after, and mustn't be applied again.
import settings
import system
import server/http { Request, Response }
import server/rules
import server/saved_state
import ./retries { Uptime }
import ./state { database }

// The store is opened with these. It has no limit of its own, which could fail a lookup with 429.
pub const store_options = saved_state.Options {
  idempotency_key_ttl: retries.key_lifetime,
  max_idempotency_keys_per_caller: system.no_limit,
}

// Whether the store had any as the server started. If not, a write needn't ask it.
pub type OldKeys { were_found: Bool }

// Call this as the server starts, with the names of all the tokens.
pub fn find(token_names: [Text]) -> OldKeys {
  // The store only says whether a name has keys on removing them, so this undoes the removal.
  were_found = database.change(rules.no_caller(), (_, tx) => {
    tx.rollback()
    token_names.any(name => tx.remove_idempotency_keys(name))
  })

  OldKeys { were_found }
}

// Returns the response that an earlier release gave under this request's key, if it gave one.
pub fn replay(request: Request, by: any saved_state.Author) -> Response? {
  if not settings.Given<OldKeys>.get().were_found { return none }

  // Earlier releases kept no uptime, so it's counted from the upgrade.
  if settings.Given<Uptime>.get().now() > retries.key_lifetime { return none }

  // The store only looks up a key for a write, which it runs if the key is new. This one's 204 is a
  // stand-in that's never sent, and the rollback keeps the store from saving it under the key.
  response = database.write(request, by, (_, tx) => {
    tx.rollback()
    http.empty(204)
  })

  if response.is_repeat { response } else { none }
}
