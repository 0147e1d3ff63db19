stet 55 sha384:26ddffcae810c9e652173bd82c143449b901fbec22662ef3d37be99e9c436ea6b13803723d2f2c6d0cbd96cded67af8a

// All that this program may access. If its code needs more, stet check says what to add.
limits src/main.stet
  may listen on ($HOST or 127.0.0.1):($PORT or 8080)
  may read $BACKUP_SENT
  // `including` lets an operator link a subfolder to another disk, which they name in MORE_DATA.
  may edit ($DATA or data) including $MORE_DATA
  // The proofs in src/history.stet cover these calls of the meter, so a new one belongs there too.
  only src/writes, src/history may use src/meter.Meter.advance, src/meter.Meter.shorten
  only src/writes, src/history may use src/meter.Meter.make_way
  only src/writes, src/reads, src/history may use src/meter.Meter.preview
  only src/calls, src/history may use src/meter.Meter.record
  only src/refunds, src/history may use src/meter.Meter.refund
  only src/sponsors, src/history may use src/meter.Meter.add_sponsor, src/meter.Meter.remove_sponsor
  only src/limits, src/history may use src/meter.Meter.set_limit, src/meter.Meter.remove_limit
  only src/writes, src/retries, src/old_keys may use saved_state.Database.change
  only src/old_keys may use saved_state.Database.write
  only src/reads, src/retries may use saved_state.Database.read, saved_state.Database.state
  nobody may use saved_state.Tx.skip_proof
