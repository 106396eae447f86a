// Ending the requests that are waiting for a quality lead.
import calls { Seen }
import server/backend { ServerZone, Tx, User }
import ./dates
import ./events { Named }
import ./rows { Note, Reason }
import ./shown { Test, unchanged_id }
import ./state { State }

// What a lead agrees to. Other tests may be quarantined while a request waits, so its cost can
// grow.
pub data Approval { test: Test, would_unguard: List<Named> }

export mutation approve(
  user: User,
  edit db: State,
  edit tx: Tx,
  zone: ServerZone,
  seen: Seen<Approval>,
  note: Note,
) {
  state.check_lead(user, "approve a request")
  id = seen.value.test.id
  saved = db.register(user).test(id)
  seen.check_unchanged(Approval(db.register(user), id, saved))
  if saved.request()?.removal is some(:quarantine(due))
      and dates.is_overdue(due, dates.today(tx.now, zone)) {
    fail calls.invalid("Its return date has passed. Decline it, and ask for a new one.")
  }

  db.approve(edit tx, id, note)
}

fn Approval.new(register: state.Register, id: Text, saved: rows.Test) -> Approval {
  Approval { test: Test(register, id, saved), would_unguard: register.would_unguard(saved) }
}

export mutation decline(user: User, edit db: State, edit tx: Tx, seen: Seen<Test>, reason: Reason) {
  state.check_lead(user, "decline a request")
  id = unchanged_id(db.register(user), seen)
  db.decline(edit tx, id, reason)
}

export mutation withdraw(user: User, edit db: State, edit tx: Tx, seen: Seen<Test>) {
  id = unchanged_id(db.register(user), seen)
  state.check_may_withdraw(user, db.register(user).test(id))
  db.withdraw(edit tx, id)
}
