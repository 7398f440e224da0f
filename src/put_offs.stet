// Putting off a call, and bringing it back. worth_a_call.stet finds which calls are put off.
import calls
import server/backend { Staff, Tx }
import ../share/delays
import ./access
import ./rounds
import ./state { PutOff, State }
import ./worth_a_call

export mutation put_off(manager: Staff, edit db: State, edit tx: Tx, client_id: Text, days: Int) {
  claim only_this_call_differs(old db, db, client_id)
  claim if succeeds {
    days is 7 | 30 | 90
      and not (old db).is_put_off(tx.now, client_id)
      and db.put_offs.row(client_id) is some(saved)
      and saved.manager_id == manager.id
      and saved.made_at == tx.now
      and saved.until.micros() == tx.now.micros() + days * 24 * 60 * 60 * 1_000_000
  }

  if not delays.allowed_days.has(days) {
    fail calls.invalid("A call can only be put off for 7, 30 or 90 days.")
  }

  member = access.member(tx.members, manager, client_id)
  follow_up = worth_a_call.follow_up_for(db, manager, rounds.oldest_first(db, tx.now), member)
    else fail calls.invalid("They aren't on the list, so there's no call to put off.")

  if not follow_up.may_put_off {
    fail calls.invalid("A critic in the open round can't be put off.")
  }

  if access.running_put_off(db, manager, tx.now, client_id) is not none {
    fail calls.invalid("That call has already been put off.")
  }

  until = tx.now + 24h * days
  db.put_offs.put(client_id, PutOff { manager_id: manager.id, until, made_at: tx.now })
}

export mutation bring_back(manager: Staff, edit db: State, edit tx: Tx, client_id: Text) {
  claim only_this_call_differs(old db, db, client_id)
  claim succeeds and not db.is_put_off(tx.now, client_id)
  claim (old db).is_put_off(tx.now, client_id) or identical(db, old db)

  if access.running_put_off(db, manager, tx.now, client_id) is not none {
    db.put_offs.remove(client_id)
  }
}

// So every answer, round and note is as it was.
spec fn only_this_call_differs(before: State, after: State, client_id: Text) -> Bool {
  identical(after, State { ..before, put_offs: after.put_offs }) and every id: Text {
    id == client_id or after.put_offs.row(id) == before.put_offs.row(id)
  }
}
