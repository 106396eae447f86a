// Ending the requests that are waiting for a quality lead.
import calls { Seen }
import server/backend { ServerZone, Tx, User }
import ./dates
import ./events { Named }
import ./rows { Note, Reason }
import ./shown { Test, unchanged_id }
import ./state { State }

// What a lead agrees to. Other tests may be quarantined while a request waits, so its cost can
// grow.
pub data Approval { test: Test, would_unguard: List<Named> }

export mutation approve(
  user: User,
  edit db: State,
  edit tx: Tx,
  zone: ServerZone,
  seen: Seen<Approval>,
  note: Note,
) {
  spec sent = seen.value

  // Each behavior that this leaves unguarded is in the list that the lead sent.
  claim every behavior_id: Text {
    if (old db).saved_behavior(behavior_id) is some(behavior)
        and (old db).has_guard(behavior_id)
        and not db.has_guard(behavior_id) {
      sent.would_unguard.has(Named { id: behavior_id, name: behavior.name })
    }
  }

  // What's carried out is the request that they sent, and not one that has taken its place.
  claim if succeeds {
    (old db).saved_test(sent.test.id) is some(test)
      and test.standing is :waiting(asked)
      and sent.test.request is some(agreed)
      and (agreed.removal, agreed.reason, agreed.asked_at)
        == (asked.removal, asked.reason, asked.asked_at)
      and db.saved_test(sent.test.id) == test.after(asked, old tx.now)
  }

  // No other request goes through with it.
  claim every other: Text {
    if other != sent.test.id { db.saved_test(other) == (old db).saved_test(other) }
  }

  spec has_lapsed = sent.test.request?.removal is some(:quarantine(promised))
    and promised.day_number() < dates.today((old tx).now, zone).day_number()

  // A lead whose screen is up to date can always approve a request, unless its date has passed.
  claim succeeds
    == (state.is_lead(user)
      and (old db).saved_test(sent.test.id) is some(test)
      and test.standing is :waiting(_)
      and sent == Approval((old db).register(user), sent.test.id, test)
      and not has_lapsed)

  state.check_lead(user, "approve a request")
  id = seen.value.test.id
  saved = db.register(user).test(id)
  seen.check_unchanged(Approval(db.register(user), id, saved))
  if saved.request()?.removal is some(:quarantine(due))
      and dates.is_overdue(due, dates.today(tx.now, zone)) {
    fail calls.invalid("Its return date has passed. Decline it, and ask for a new one.")
  }

  db.approve(edit tx, id, note)
}

fn Approval.new(register: state.Register, id: Text, saved: rows.Test) -> Approval {
  Approval { test: Test(register, id, saved), would_unguard: register.would_unguard(saved) }
}

export mutation decline(user: User, edit db: State, edit tx: Tx, seen: Seen<Test>, reason: Reason) {
  state.check_lead(user, "decline a request")
  id = unchanged_id(db.register(user), seen)
  db.decline(edit tx, id, reason)
}

export mutation withdraw(user: User, edit db: State, edit tx: Tx, seen: Seen<Test>) {
  id = unchanged_id(db.register(user), seen)
  state.check_may_withdraw(user, db.register(user).test(id))
  db.withdraw(edit tx, id)
}
