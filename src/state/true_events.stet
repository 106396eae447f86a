// What an event has to agree with, to be a true account of the change that added it.
part of state

// What an action changes. A note changes nothing, so it can't stand for a change.
type Changed = a_behavior | a_test | a_name | a_key | nothing

fn changed_by(action: Action) -> Changed {
  match action {
    :behavior_added | :behavior_edited(_) | :behavior_deleted => :a_behavior
    :person_renamed(_) => :a_name
    :key_created | :key_revoked => :a_key
    :noted => :nothing
    else => :a_test
  }
}

fn is_true(event: Event, before: State, after: State, tx: Tx) -> Bool {
  id = event.subject.id
  match changed_by(event.action) {
    :a_behavior => tells_of_behavior(event, before.behaviors.get(id), after.behaviors.get(id))
    :a_test => tells_of_test(event, before.tests.get(id), after.tests.get(id), tx)
    :a_name => tells_of_name(event, before.names.get(id), after.names.get(id))
    :a_key => roles.is_lead(tx.role)  // A rule can't see which keys there were before.
    :nothing => true
  }
}

fn tells_of_name(event: Event, previous: UserName?, current: UserName?) -> Bool {
  (some(was), some(now)) = (previous, current) else return false
  event.action == :person_renamed(was) and event.subject.name == now and now != was
}

fn tells_of_behavior(event: Event, previous: Behavior?, current: Behavior?) -> Bool {
  match (previous, current) {
    (none, some(added)) => event.action is :behavior_added and event.subject.name == added.name
    (some(was), some(edited)) => event.action == :behavior_edited(was.name)
      and event.subject.name == edited.name
      and edited != was
    (some(gone), none) => event.action is :behavior_deleted and event.subject.name == gone.name
    (none, none) => false
  }
}

// Each action accounts for the whole of the new row, so that no other edit can hide behind it.
fn tells_of_test(event: Event, old_test: Test?, current: Test?, tx: Tx) -> Bool {
  if current == old_test or (current?.name else old_test?.name) != event.subject.name {
    return false
  }

  previous = old_test else return event.action is :test_added and current?.standing == :working
  match event.action {
    :test_edited(old_name) => old_name == previous.name
      and current is some(edited)
      and edited == Test { ..previous, name: edited.name, suite: edited.suite }
    :linked => keeps_links(previous, current)
      and current is some(linked)
      and linked == Test { ..previous, behavior_ids: linked.behavior_ids }
    :removed(removal) => previous.standing is :working
      and request_in(event, removal) is some(request)
      and current == previous.after(request, tx.now)
    :requested(removal) => previous.standing is :working
      and request_in(event, removal) is some(request)
      and current == Test { ..previous, standing: :waiting(request) }
    :approved(removal, _) => roles.is_lead(tx.role)
      and previous.request()?.removal == removal
      and is_as_asked(previous, current, tx.now)
    :declined(removal) => roles.is_lead(tx.role) and drops_request(previous, current, removal)
    :withdrawn(removal) =>
      previous.request()?.author_id == tx.user_id and drops_request(previous, current, removal)
    :rescheduled(due) => previous.standing is :quarantined(was)
      and current == Test { ..previous, standing: :quarantined(Quarantine { ..was, due }) }
    :restored => previous.is_quarantined() and current == Test { ..previous, standing: :working }
    :test_added
      | :noted
      | :behavior_added
      | :behavior_edited(_)
      | :behavior_deleted
      | :person_renamed(_)
      | :key_created
      | :key_revoked => false
  }
}

// The request that the event says was made. Its note is the reason, so that can't be blank.
fn request_in(event: Event, removal: Removal) -> Request? {
  reason = try Reason.of(event.note)
  Request { removal, reason, author_id: event.actor_id, asked_at: event.at }
}

fn drops_request(previous: Test, current: Test?, removal: Removal) -> Bool {
  previous.request()?.removal == removal and current == Test { ..previous, standing: :working }
}

// Whether the event lists each behavior that its test has stopped guarding, and an approval names
// each of those that's now unguarded.
fn tells_of_losses(event: Event, before: State, after: State) -> Bool {
  previous = before.tests.get(event.subject.id) else return true
  current = after.tests.get(event.subject.id)
  previous.is_quarantined() or previous.behavior_ids.all(id => {
    if current?.guards(id) == true { return true }
    behavior = after.behaviors.get(id) else return true
    event.behaviors.has(Named { id, name: behavior.name })
      and (after.is_guarded(id)
        or (event.action is :approved(_, names) and names.has(behavior.name)))
  })
}
