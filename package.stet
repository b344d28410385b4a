stet 55 sha384:26ddffcae810c9e652173bd82c143449b901fbec22662ef3d37be99e9c436ea6b13803723d2f2c6d0cbd96cded67af8a

// All that this program may access. If its code needs more, stet check says what to add.
limits src/main.stet
  may listen on 127.0.0.1:($PORT or 8080)
  may read $BACKUP_SENT
  // `including` lets an operator link a subfolder to another disk, which they name in MORE_DATA.
  may edit ($DATA or data) including $MORE_DATA
  // A secret is decrypted only for a loan.
  only src/loans may use src/secrets.open
  only src/secrets may use Keys.get
  // Every route takes a Developer, a Helper or a Tool.
  only src/callers may use http.SignedIn.admit, http.Anyone.admit
  // A route takes all of its readings together, so that it can't forget one.
  only src/readings may use src/idleness.read_clock, src/screen.has_unsaved_lock
  // No change is let off the proofs of the store's rules.
  nobody may use saved_state.Tx.skip_proof
