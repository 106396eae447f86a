// What each rule in rules.stet asks of a change, which took the State from `before` to `after`.
// They come in the same order as there.
part of state

// ## Invariants

fn links_only_to_behaviors(before: State, after: State) -> Bool {
  after.tests.all_changes(before.tests, (_, old_test, new_test) => {
    current = new_test else return true
    current.behavior_ids.all(
      id => after.behaviors.has(id) or old_test?.behavior_ids.has(id) == true
    )
  })
}

fn keeps_tested_behaviors(before: State, after: State) -> Bool {
  after.behaviors.all_changes(before.behaviors, (id, _, kept) => {
    kept is not none or after.tests.count_by(it => it.linked, id) == 0
  })
}

// ## Who may see and do what

fn only_team_changes_register(before: State, after: State, tx: Tx) -> Bool {
  is_register_unchanged(before, after) or roles.is_on_team(tx.role)
}

fn only_lead_deletes_behaviors(before: State, after: State, tx: Tx) -> Bool {
  roles.is_lead(tx.role)
    or after.behaviors.all_changes(before.behaviors, (_, _, kept) => kept is not none)
}

// ## Names

fn only_lead_changes_names(before: State, after: State, tx: Tx) -> Bool {
  roles.is_lead(tx.role) or after.names.all_changes(before.names, (id, old_name, _) => {
    old_name is none and id == tx.user_id
  })
}

// A rule can't see the role that someone had before, so people.set_role has the claim about letting
// them in.
fn gives_no_taken_name(before: State, after: State, tx: Tx) -> Bool {
  after.names.all_changes(before.names, (id, _, new_name) => {
    name = new_name else return true
    not is_team_member(tx.members, id) or not after.is_name_taken(tx.members, id, name)
  })
}

fn gives_only_visible_names(before: State, after: State) -> Bool {
  after.names.all_new_values(before.names, name => name, name => is_visible(name))
    and after.behaviors.all_new_values(before.behaviors, it => it.name, name => is_visible(name))
    and after.tests.all_new_values(before.tests, it => it.name, name => is_visible(name))
}

// ## Guards

fn keeps_last_guards(before: State, after: State, tx: Tx) -> Bool {
  after.tests.all_changes(before.tests, (_, old_test, new_test) => {
    previous = old_test else return true
    leaves_guards(previous, new_test, after)
      or (roles.is_lead(tx.role) and is_as_asked(previous, new_test, tx.now))
  })
}

// ## Quarantines

// A rule can't see the server's time zone, so those that count days allow for any. The mutations
// know the exact day, and have claims about that.

fn keeps_quarantined_tests(before: State, after: State) -> Bool {
  after.tests.all_changes(before.tests, (_, old_test, new_test) => {
    previous = old_test else return true
    not previous.is_quarantined() or keeps_links(previous, new_test)
  })
}

fn only_restoring_ends_quarantine(before: State, after: State) -> Bool {
  after.tests.all_changes(before.tests, (id, old_test, new_test) => {
    old_test?.is_quarantined() != true
      or new_test?.is_quarantined() == true
      or adds_event(before, after, event => event.subject.id == id and event.action is :restored)
  })
}

fn only_lead_moves_passed_dates(before: State, after: State, tx: Tx) -> Bool {
  earliest_today = time.date(tx.now - 12h)
  roles.is_lead(tx.role) or after.tests.all_changes(before.tests, (_, old_test, new_test) => {
    (some(was), some(now)) = (quarantine_of(old_test), quarantine_of(new_test)) else return true
    now.due == was.due or time.days_between(earliest_today, was.due) >= 0
  })
}

// An approval sets a quarantine's date, so that's tested again.
fn sets_no_past_date(before: State, after: State, tx: Tx) -> Bool {
  earliest_today = time.date(tx.now - 12h)
  after.tests.all_changes(before.tests, (_, old_test, new_test) => {
    due = return_date_of(new_test) else return true
    is_as_it_was =
      return_date_of(old_test) == due and old_test?.is_quarantined() == new_test?.is_quarantined()
    is_as_it_was or time.days_between(earliest_today, due) >= 0
  })
}

fn sets_no_distant_date(before: State, after: State, tx: Tx) -> Bool {
  latest_today = time.date(tx.now + 14h)
  after.tests.all_changes(before.tests, (_, old_test, new_test) => {
    due = return_date_of(new_test) else return true
    return_date_of(old_test) == due or time.days_between(latest_today, due) <= 90
  })
}

fn only_lead_prolongs_gaps(before: State, after: State, tx: Tx) -> Bool {
  roles.is_lead(tx.role) or after.tests.all_changes(before.tests, (_, old_test, new_test) => {
    (some(previous), some(current)) = (old_test, new_test) else return true
    not is_put_off(previous, current) or current.behavior_ids.all(id => after.is_guarded(id))
  })
}

fn only_lead_prolongs_past_limit(before: State, after: State, tx: Tx) -> Bool {
  roles.is_lead(tx.role) or after.tests.all_changes(before.tests, (_, old_test, new_test) => {
    (some(was), some(now)) = (quarantine_of(old_test), quarantine_of(new_test)) else return true
    latest_first_day = time.date(was.started_at + 14h)
    now.due <= was.due or time.days_between(latest_first_day, now.due) <= 90
  })
}

fn respects_owners(before: State, after: State, tx: Tx) -> Bool {
  after.tests.all_changes(before.tests, (_, old_test, new_test) => {
    owner_id = quarantine_of(new_test)?.owner_id else return true
    previous = old_test else return owner_id == tx.user_id
    match previous.standing {
      :working => owner_id == tx.user_id
      :waiting(request) => owner_id == request.author_id and is_as_asked(previous, new_test, tx.now)
      :quarantined(running) => owner_id == running.owner_id
    }
  })
}

fn keeps_quarantine_terms(before: State, after: State) -> Bool {
  after.tests.all_changes(before.tests, (_, old_test, new_test) => {
    (some(was), some(now)) = (quarantine_of(old_test), quarantine_of(new_test)) else return true
    now == Quarantine { ..was, due: now.due }
  })
}

fn begins_with_true_dates(before: State, after: State, tx: Tx) -> Bool {
  after.tests.all_changes(before.tests, (_, old_test, new_test) => {
    current = new_test else return true
    match current.standing {
      :working => true
      :waiting(request) => request_of(old_test) == request or request.asked_at == tx.now
      :quarantined(quarantine) => old_test?.is_quarantined() == true
        or (quarantine.started_at == tx.now and quarantine.first_due == quarantine.due)
    }
  })
}

// ## Requests

fn respects_authors(before: State, after: State, tx: Tx) -> Bool {
  after.tests.all_changes(before.tests, (_, old_test, new_test) => {
    (ended, begun) = (request_of(old_test), request_of(new_test))
    ended == begun
      or (is_own(begun, tx.user_id) and (roles.is_lead(tx.role) or is_own(ended, tx.user_id)))
  })
}

fn keeps_waiting_tests(before: State, after: State, tx: Tx) -> Bool {
  after.tests.all_changes(before.tests, (_, old_test, new_test) => {
    previous = old_test else return true
    previous.request() is none
      or (keeps_links(previous, new_test) and quarantine_of(new_test) is none)
      or (roles.is_lead(tx.role) and is_as_asked(previous, new_test, tx.now))
  })
}

// ## The history

fn records_each_change(before: State, after: State) -> Bool {
  after.tests.all_changes(before.tests, (id, _, _) => has_new_event(before, after, :a_test, id))
    and after.behaviors.all_changes(
      before.behaviors,
      (id, _, _) => has_new_event(before, after, :a_behavior, id),
    )
}

fn records_each_renaming(before: State, after: State) -> Bool {
  after.names.all_changes(before.names, (id, old_name, new_name) => {
    old_name is none or new_name is none or has_new_event(before, after, :a_name, id)
  })
}

fn only_adds_true_events(before: State, after: State, tx: Tx) -> Bool {
  after.history.all_changes(before.history, (_, _, added) => {
    added is not some(event) or is_true(event, before, after, tx)
  })
}

// A behavior's own history has just the events that list it.
fn records_each_loss(before: State, after: State) -> Bool {
  after.history.all_changes(before.history, (_, _, added) => {
    added is not some(event)
      or changed_by(event.action) is not :a_test
      or tells_of_losses(event, before, after)
  })
}

fn only_adds_own_events(before: State, after: State, tx: Tx) -> Bool {
  after.history.all_changes(before.history, (_, old_event, new_event) => {
    old_event is none and new_event?.actor_id == tx.user_id and new_event?.at == tx.now
  })
}

// ## Reports

fn reports_leave_register(before: State, after: State) -> Bool {
  not adds_report(before, after) or is_register_unchanged(before, after)
}

fn keeps_accepted_reports(before: State, after: State) -> Bool {
  after.reports.all_old_rows(before.reports, _ => false)
}

fn only_reports_give_results(before: State, after: State) -> Bool {
  is_reporting = adds_report(before, after)
  after.results.all_changes(before.results, (id, _, kept) => {
    if kept is none { not after.tests.has(id) } else { is_reporting }
  })
}

// ## Helpers

fn is_register_unchanged(before: State, after: State) -> Bool {
  after.behaviors.all_changes(before.behaviors, (_, _, _) => false)
    and after.tests.all_changes(before.tests, (_, _, _) => false)
    and after.history.all_changes(before.history, (_, _, _) => false)
}

fn adds_report(before: State, after: State) -> Bool {
  not after.reports.all_changes(before.reports, (_, old_report, _) => old_report is not none)
}

// Whether each behavior that the test has stopped guarding still has another guard.
fn leaves_guards(previous: Test, current: Test?, after: State) -> Bool {
  previous.is_quarantined()
    or previous.behavior_ids.all(id => current?.guards(id) == true or after.is_guarded(id))
}

// Whether a request was waiting, and just what it asked for has been done.
fn is_as_asked(previous: Test, current: Test?, now: Moment) -> Bool {
  previous.standing is :waiting(request) and current == previous.after(request, now)
}

fn keeps_links(previous: Test, current: Test?) -> Bool {
  current is some(test) and previous.behavior_ids.all(id => test.behavior_ids.has(id))
}

fn is_put_off(previous: Test, current: Test) -> Bool {
  previous.standing is :quarantined(was)
    and current.standing is :quarantined(now)
    and now.due > was.due
}

fn request_of(test: Test?) -> Request? { (try test).request() }

fn quarantine_of(test: Test?) -> Quarantine? { (try test).quarantine() }

// The date that a test is due back, or that its request promises.
fn return_date_of(test: Test?) -> Date? {
  match (try test).standing {
    :waiting(Request { removal: :quarantine(due), .. }) => due
    :quarantined(quarantine) => quarantine.due
    else => none
  }
}

fn is_own(request: Request?, user_id: Str) -> Bool {
  request is none or request?.author_id == user_id
}

// This goes by the index, since a change that adds thousands of tests asks it about each.
fn has_new_event(before: State, after: State, changed: Changed, id: Text) -> Bool {
  after.history.all_with_key(it => it.concerns, id).keys().any(key => {
    not before.history.has(key)
      and after.history.get(key) is some(event)
      and event.subject.id == id
      and changed_by(event.action) == changed
  })
}

fn adds_event(before: State, after: State, is_wanted: fn(Event) -> Bool) -> Bool {
  not after.history.all_changes(before.history, (_, _, added) => {
    not (added is some(event) and is_wanted(event))
  })
}
