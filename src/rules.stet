// The rules that every change has to follow, whichever mutation made it. If one is broken, nothing
// is saved. Each `proved require` also proves that no mutation tries to, and state.tests breaks
// each rule on purpose.
part of state

pub State is saved_state.Stored {
  keeps_members = true
  keeps_jobs = true
  staff_role = Role.lead.rank()  // The lowest rank for an export that takes `Staff`.

  fn rules(before: State, after: State, edit tx: Tx) {
    State { names, behaviors, tests, history } = after
    by_lead = roles.is_lead(tx.role)

    only_own_name = names.all_changes(before.names, (member_id, _, _) => member_id == tx.user_id)
    tx.guard_rule("only a lead can set someone else's name", only_own_name or by_lead)

    is_unchanged = behaviors.all_changes(before.behaviors, (_, _, _) => false)
      and tests.all_changes(before.tests, (_, _, _) => false)
      and history.all_changes(before.history, (_, _, _) => false)
    kept_team = tx.keeps_rule(
      "only the team can change the register",
      is_unchanged or roles.is_on_team(tx.role),
    )
    proved require kept_team

    guards_are_left = tests.all_changes(before.tests, (_, old_test, new_test) => {
      previous = old_test else return true
      leaves_guards(previous, new_test, after)
        or (by_lead and is_as_asked(previous, new_test, tx.now))
    })

    kept_guards =
      tx.keeps_rule("a last guard only goes by a request that a lead approves", guards_are_left)
    proved require kept_guards

    quarantines_hold = tests.all_changes(before.tests, (_, old_test, new_test) => {
      previous = old_test else return true
      not previous.is_quarantined() or keeps_links(previous, new_test)
    })

    kept_quarantines =
      tx.keeps_rule("a test in quarantine isn't deleted or unlinked", quarantines_hold)
    proved require kept_quarantines

    gaps_dont_grow = by_lead or tests.all_changes(before.tests, (_, old_test, new_test) => {
      (some(previous), some(current)) = (old_test, new_test) else return true
      not is_put_off(previous, current) or current.behavior_ids.all(id => after.is_guarded(id))
    })

    kept_dates =
      tx.keeps_rule("only a lead can keep a behavior unguarded for longer", gaps_dont_grow)
    proved require kept_dates

    dates_are_ahead = tests.all_new_values(
      before.tests,
      test => test.quarantine()?.due,
      due => {
        due is not some(day) or tx.now < day.start_of_day() + until_day_ends_everywhere
      },
    )
    tx.guard_rule("a new return date hasn't passed", dates_are_ahead)

    requests_are_own = tests.all_changes(before.tests, (_, old_test, new_test) => {
      (ended, begun) = (request_of(old_test), request_of(new_test))
      ended == begun or (is_own(begun, tx.user_id) and (by_lead or is_own(ended, tx.user_id)))
    })

    kept_requests = tx.keeps_rule(
      "a request is made by its author, and ended by them or a lead",
      requests_are_own,
    )
    proved require kept_requests

    promises_are_own = tests.all_changes(before.tests, (_, old_test, new_test) => {
      owner_id = owner_of(new_test) else return true
      owner_id == tx.user_id
        or owner_of(old_test) == owner_id
        or request_of(old_test)?.author_id == owner_id
    })

    kept_promises = tx.keeps_rule("nobody promises a date in someone else's name", promises_are_own)
    proved require kept_promises

    behaviors_stay = behaviors.all_changes(before.behaviors, (_, _, kept) => kept is not none)
    kept_behaviors = tx.keeps_rule("only a lead can delete a behavior", behaviors_stay or by_lead)
    proved require kept_behaviors

    is_recorded = tests.all_changes(before.tests, (id, _, _) => has_new_event(before, after, id))
      and behaviors.all_changes(before.behaviors, (id, _, _) => has_new_event(before, after, id))
    kept_record = tx.keeps_rule("every change goes in the history", is_recorded)
    proved require kept_record

    only_by_restoring = tests.all_changes(before.tests, (id, old_test, new_test) => {
      old_test?.is_quarantined() != true
        or new_test?.is_quarantined() == true
        or adds_event(before, after, event => event.subject.id == id and event.action is :restored)
    })

    kept_restoring =
      tx.keeps_rule("a test only leaves quarantine when someone restores it", only_by_restoring)
    proved require kept_restoring

    history_is_true = history.all_changes(before.history, (_, old_event, new_event) => {
      old_event is none and new_event?.actor_id == tx.user_id and new_event?.at == tx.now
    })

    kept_history = tx.keeps_rule("the history is never rewritten or forged", history_is_true)
    proved require kept_history
  }

  fn invariants(before: State, after: State, edit checks: saved_state.Checks) {
    State { behaviors, tests, .. } = after

    links_are_good = tests.all_changes(before.tests, (_, old_test, new_test) => {
      current = new_test else return true
      current.behavior_ids.all(id => behaviors.has(id) or old_test?.behavior_ids.has(id) == true)
    })

    kept_links = checks.keeps_rule("a test is only linked to behaviors that exist", links_are_good)
    proved require kept_links

    no_tests_left = behaviors.all_changes(before.behaviors, (id, _, kept) => {
      kept is not none or tests.count_by(it => it.linked, id) == 0
    })

    kept_tested = checks.keeps_rule("a behavior that has tests isn't deleted", no_tests_left)
    proved require kept_tested
  }
}

// A rule can't see the server's time zone, so it allows for any. The mutations know the exact day.
const until_day_ends_everywhere = 36h

// Whether each behavior that the test has stopped guarding still has another guard.
fn leaves_guards(previous: Test, current: Test?, after: State) -> Bool {
  previous.is_quarantined()
    or previous.behavior_ids.all(id => current?.guards(id) == true or after.is_guarded(id))
}

// Whether a request was waiting, and just what it asked for has been done.
fn is_as_asked(previous: Test, current: Test?, now: Moment) -> Bool {
  previous.standing is :waiting(request) and current == previous.after(request, now)
}

fn keeps_links(previous: Test, current: Test?) -> Bool {
  current is some(test) and previous.behavior_ids.all(id => test.behavior_ids.has(id))
}

fn is_put_off(previous: Test, current: Test) -> Bool {
  previous.standing is :quarantined(was)
    and current.standing is :quarantined(now)
    and now.due > was.due
}

fn request_of(test: Test?) -> Request? { (try test).request() }

fn owner_of(test: Test?) -> Text? { (try test).quarantine()?.owner_id }

fn is_own(request: Request?, user_id: Str) -> Bool {
  request is none or request?.author_id == user_id
}

fn has_new_event(before: State, after: State, id: Text) -> Bool {
  adds_event(before, after, event => event.subject.id == id)
}

fn adds_event(before: State, after: State, is_wanted: fn(Event) -> Bool) -> Bool {
  not after.history.all_changes(before.history, (_, _, added) => {
    not (added is some(event) and is_wanted(event))
  })
}
