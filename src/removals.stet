// Taking a test off guard, and bringing it back. Quarantining, unlinking and deleting each become a
// request if the test is a behavior's last guard.
import calls { Seen }
import time { Date }
import server/backend { ServerZone, Tx, User }
import ./dates
import ./roles
import ./rows { Note, Reason }
import ./shown { Test, unchanged_id }
import ./state { Outcome, State }

export mutation quarantine(
  user: User,
  edit db: State,
  edit tx: Tx,
  zone: ServerZone,
  id: Text,
  reason: Reason,
  due: Date,
) -> Outcome {
  // Anyone on the team can put a working test up for quarantine, for up to 90 days.
  claim succeeds
    == (roles.is_on_team(user.role)
      and (old db).saved_test(id)?.standing == :working
      and 0 <= time.days_between(dates.today(old tx.now, zone), due) <= 90)

  // The answer is true, since they go by it to switch the test off. What's saved is what they sent.
  claim if succeeds {
    db.saved_test(id) is some(test) and match test.standing {
      :working => false
      :waiting(asked) =>
        result == :sent_to_lead and asked.removal == :quarantine(due) and asked.reason == reason
      :quarantined(made) => result == :done and made.due == due and made.reason == reason
    }
  }

  state.check_on_team(user)
  dates.check_return_date(due, dates.today(tx.now, zone))
  db.ask(edit tx, id, :quarantine(due), reason)
}

export mutation unlink(
  user: User,
  edit db: State,
  edit tx: Tx,
  seen: Seen<Test>,
  behavior_id: Text,
  reason: Reason,
) -> Outcome {
  // The answer is true, as it is for a quarantine.
  claim if succeeds {
    db.saved_test(seen.value.id) is some(test) and match result {
      :done => not test.behavior_ids.has(behavior_id)
      :sent_to_lead => test.standing is :waiting(asked) and asked.removal == :unlink(behavior_id)
    }
  }

  id = unchanged_id(db.register(user), seen)
  db.ask(edit tx, id, :unlink(behavior_id), reason)
}

export mutation delete(
  user: User,
  edit db: State,
  edit tx: Tx,
  seen: Seen<Test>,
  reason: Reason,
) -> Outcome {
  // The answer is true, since they go by it to delete the test's code.
  claim if succeeds {
    match db.saved_test(seen.value.id) {
      none => result == :done
      some(test) =>
        result == :sent_to_lead and test.standing is :waiting(asked) and asked.removal is :delete
    }
  }

  id = unchanged_id(db.register(user), seen)
  db.ask(edit tx, id, :delete, reason)
}

export mutation restore(user: User, edit db: State, edit tx: Tx, seen: Seen<Test>, note: Note) {
  spec test_id = seen.value.id

  // Anyone on the team whose screen is up to date can restore a test, however overdue it is.
  claim succeeds
    == (roles.is_on_team(user.role)
      and (old db).saved_test(test_id) is some(test)
      and test.standing is :quarantined(_)
      and seen.value == Test((old db).register(user), test_id, test))

  // It then works, and guards all its behaviors again.
  claim if succeeds and (old db).saved_test(test_id) is some(test) {
    db.saved_test(test_id) == rows.Test { ..test, standing: :working }
      and every behavior_id in test.behavior_ids { db.has_guard(behavior_id) }
  }

  // No other test leaves quarantine with it.
  claim every other: Text {
    if other != test_id { db.saved_test(other) == (old db).saved_test(other) }
  }

  // No behavior is worse off for it.
  claim every behavior_id: Text {
    if (old db).has_guard(behavior_id) { db.has_guard(behavior_id) }
  }

  id = unchanged_id(db.register(user), seen)
  db.restore(edit tx, id, note)
}

export mutation reschedule(
  user: User,
  edit db: State,
  edit tx: Tx,
  zone: ServerZone,
  seen: Seen<Test>,
  due: Date,
  reason: Reason,
) {
  claim if succeeds {
    0 <= time.days_between(dates.today(old tx.now, zone), due) <= 90
      and db.saved_test(seen.value.id)?.standing is some(:quarantined(moved))
      and moved.due == due
  }

  spec test_id = seen.value.id
  spec this_day = dates.today((old tx).now, zone)

  // Whatever a developer sends, each test that was overdue is left as it was.
  claim every other: Text {
    if not roles.is_lead(user.role)
        and (old db).saved_test(other) is some(test)
        and shown.status_of(test, this_day) is :overdue {
      db.saved_test(other) == test
    }
  }

  // A lead can move any date. A developer can move one that hasn't passed: forward, or, while its
  // behaviors are guarded, to at most 90 days after the day that the quarantine began.
  claim succeeds
    == (roles.is_on_team(user.role)
      and (old db).saved_test(test_id) is some(test)
      and test.standing is :quarantined(was)
      and seen.value == Test((old db).register(user), test_id, test)
      and due != was.due
      and 0 <= time.days_between(this_day, due) <= 90
      and (roles.is_lead(user.role)
        or (time.days_between(this_day, was.due) >= 0
          and (due < was.due
            or (time.days_between(dates.today(was.started_at, zone), due) <= 90
              and every behavior_id in test.behavior_ids { (old db).has_guard(behavior_id) })))))

  id = unchanged_id(db.register(user), seen)
  today = dates.today(tx.now, zone)
  db.register(user).check_leeway(user, id, due, today, zone)
  dates.check_return_date(due, today)
  db.reschedule(edit tx, id, due, reason)
}
