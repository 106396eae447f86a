// Taking a test off guard, and bringing it back. Quarantining, unlinking and deleting each become a
// request if the test is a behavior's last guard.
import calls { Seen }
import time { Date }
import server/backend { ServerZone, Tx, User }
import ./dates
import ./rows { Note, Reason }
import ./shown { Test, unchanged_id }
import ./state { Outcome, State }

export mutation quarantine(
  user: User,
  edit db: State,
  edit tx: Tx,
  zone: ServerZone,
  id: Text,
  reason: Reason,
  due: Date,
) -> Outcome {
  claim if succeeds {
    0 <= time.days_between(dates.today(old tx.now, zone), due) <= 90
  }

  state.check_on_team(user)
  dates.check_return_date(due, dates.today(tx.now, zone))
  db.ask(edit tx, id, :quarantine(due), reason)
}

export mutation unlink(
  user: User,
  edit db: State,
  edit tx: Tx,
  seen: Seen<Test>,
  behavior_id: Text,
  reason: Reason,
) -> Outcome {
  id = unchanged_id(db.register(user), seen)
  db.ask(edit tx, id, :unlink(behavior_id), reason)
}

export mutation delete(
  user: User,
  edit db: State,
  edit tx: Tx,
  seen: Seen<Test>,
  reason: Reason,
) -> Outcome {
  id = unchanged_id(db.register(user), seen)
  db.ask(edit tx, id, :delete, reason)
}

export mutation restore(user: User, edit db: State, edit tx: Tx, seen: Seen<Test>, note: Note) {
  id = unchanged_id(db.register(user), seen)
  db.restore(edit tx, id, note)
}

export mutation reschedule(
  user: User,
  edit db: State,
  edit tx: Tx,
  zone: ServerZone,
  seen: Seen<Test>,
  due: Date,
  reason: Reason,
) {
  claim if succeeds {
    0 <= time.days_between(dates.today(old tx.now, zone), due) <= 90
  }

  id = unchanged_id(db.register(user), seen)
  db.register(user).check_may_reschedule(user, id, due)
  dates.check_return_date(due, dates.today(tx.now, zone))
  db.reschedule(edit tx, id, due, reason)
}
