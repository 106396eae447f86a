// The history's rows. An event keeps the names that things had at the time, so that it still makes
// sense after they're renamed or deleted.
import time { Date }
import server/store
import ./rows { Removal }

// A test, a behavior, a person or a key.
pub data Named { key id: Text, name: Text }

pub type Action =
  | behavior_added
  | behavior_edited(old_name: Text)
  | behavior_deleted
  | test_added
  | test_edited(old_name: Text)
  | linked
  | removed(Removal)  // This needed no approval.
  | requested(Removal)
  | approved(removal: Removal, left_unguarded: List<Text>)
  | declined(Removal)
  | withdrawn(Removal)
  | rescheduled(due: Date)
  | restored
  | noted
  | person_renamed(old_name: Text)
  | key_created
  | key_revoked

// What's done to a test concerns all its behaviors, unless that's unlinking it from one.
pub fn Action.concerns(self, behavior_id: Text) -> Bool {
  match self {
    :removed(removal)
      | :requested(removal)
      | :approved(removal, _)
      | :declined(removal)
      | :withdrawn(removal) => removal.affects(behavior_id)
    else => true
  }
}

// If the subject is a test, `behaviors` has those that the event concerns.
pub data Event {
  at: Moment,
  actor_id: Text,
  action: Action,
  subject: Named,
  behaviors: List<Named> = [],
  note: Text = "",
}

// All but `is_decision` go by the id of a subject or a behavior.
pub data EventIndexes {
  concerns: store.Index<Text>,
  quarantined: store.Index<Text>,
  // A test begins a spell each time that it's added, quarantined or restored.
  began_spell: store.Index<Text>,
  is_decision: store.Index<Bool>,
}

pub EventIndexes is store.Indexes<Text, Event> {
  fn add_keys(edit self, _id: Text, event: Event) {
    // An event is listed under its subject, and under each behavior that it names.
    claim @concerns.has(event.subject.id)
    claim every behavior in event.behaviors { @concerns.has(behavior.id) }

    @concerns.add(event.subject.id)
    for behavior in event.behaviors { @concerns.add(behavior.id) }
    if event.action is :removed(:quarantine(_)) | :approved(:quarantine(_), _) {
      @quarantined.add(event.subject.id)
      @began_spell.add(event.subject.id)
    }

    if event.action is :test_added | :restored { @began_spell.add(event.subject.id) }
    if event.action is :approved(_, _) | :declined(_) { @is_decision.add(true) }
  }
}
