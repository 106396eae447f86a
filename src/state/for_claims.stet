// What claims in other files say things with. No code can call these.
part of state

// These let a mutation's claims speak of the private rows.
pub spec fn State.saved_test(self, id: Text) -> Test? { @tests.row(id) }

pub spec fn State.saved_behavior(self, id: Text) -> Behavior? { @behaviors.row(id) }

pub spec fn State.has_guard(self, behavior_id: Text) -> Bool { @is_guarded(behavior_id) }

pub spec fn Register.has_all_in_quarantine(self, behavior_id: Text) -> Bool {
  @db.has_all_in_quarantine(behavior_id)
}

spec fn has_each_once(ids: [Text]) -> Bool {
  every i in 0..ids.size {
    every j in 0..i { ids[i] != ids[j] }
  }
}

spec fn State.has_gained_event(self, before: State, subject_id: Text, action: Action) -> Bool {
  any key: Text {
    before.history.row(key) is none
      and @history.row(key) is some(event)
      and event.subject.id == subject_id
      and event.action == action
  }
}

// The rule about the history looks for an event by an index.
proof fn event_is_found(before: State, after: State, subject_id: Text, action: Action) {
  require after.has_gained_event(before, subject_id, action)
  claim has_new_event(before, after, changed_by(action), subject_id)
}
