stet 55 sha384:26ddffcae810c9e652173bd82c143449b901fbec22662ef3d37be99e9c436ea6b13803723d2f2c6d0cbd96cded67af8a

// All that this program may access. If its code needs more, stet check says what to add.
limits src/main.stet
  may listen on ($HOST or 127.0.0.1):($PORT or 8080)
  may read $BACKUP_SENT
  // `including` lets an operator link a subfolder to another disk, which they name in MORE_DATA.
  may edit ($DATA or data) including $MORE_DATA
  // Only the move of old tastes, before the server starts, acts for a listener who isn't asking.
  only src/main may use saved_state.OpenStore.operator
  only src/rekeying may use saved_state.Tx.act_for, src/state.State.mark_as_move
  // This gives an Operator to the job that deletes the rows of a listener who has left.
  only src/accounts may use saved_state.Database.background
  nobody may use saved_state.Tx.skip_proof
