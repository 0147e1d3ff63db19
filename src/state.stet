// The stored data, and the rules that every change to it has to keep. Routes reach it through
// src/reads.stet and src/writes.stet.
import server/saved_state { Tx }
import server/store
import ./meter { Meter }
import ./retries { Keys }

pub data State { meter: Meter = Meter(), keys: Keys = Keys() }
pub State is store.Tables

pub const database = saved_state.Database<State>.new()

// Stored retry keys are filed under a hash of their token's name and role, so this can't change.
pub const maintainer_role = 1

pub proof fn new_state_is_valid() { claim State {}.meter.is_valid() }

pub State is saved_state.Stored {
  // This runs after every change, whichever route made it. If a rule is broken, nothing is saved.
  fn rules(before: State, after: State, edit tx: Tx) {
    fits = after.meter.even.is_within_size() and after.meter.odd.is_within_size()
    tx.guard_rule("anonymous callers stay within their space", fits)

    if not tx.skips_proof and not tx.saves_nothing() {
      proved require if before.meter.is_valid() { after.meter.is_valid() }

      // Sweeping keys and clearing a window are the only changes that don't advance the meter.
      spec advances = before.meter.is_valid()
        and not identical(after.meter, before.meter)
        and not after.meter.only_clears(before.meter, tx.now)
      proved require if advances { after.meter.follows(before.meter, tx.now) }
      proved require if advances { after.meter.remembers(before.meter, tx.now) }
    }
  }
}
