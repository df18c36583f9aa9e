stet 55 sha384:26ddffcae810c9e652173bd82c143449b901fbec22662ef3d37be99e9c436ea6b13803723d2f2c6d0cbd96cded67af8a

// All that this program may access. If its code needs more, stet check says what to add.
limits src/main.stet
  may listen on ($HOST or 127.0.0.1):($PORT or 8080)
  may read $BACKUP_SENT
  // `including` lets an operator link a subfolder to another disk, which they name in MORE_DATA.
  may edit ($DATA or data) including $MORE_DATA
  nobody may use saved_state.Tx.skip_proof
  nobody may use members.set_role, members.set_password, members.remove_account
  // Code that could seal a guess could compare it with a stored amount.
  only src/listing may use src/sealed.Sealed.new
  // So an opened amount reaches no route but the supervisors'.
  only src/closed_round may use src/findings.finding, src/findings.through_round
  only src/supervising, src/sampling may use src/closed_round.find
  // Whether a case is settled can tell what it was paid.
  only src/sampling, src/state may use src/findings.is_unsettled, src/findings.unsettled_cases
