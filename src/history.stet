// What has happened to the register, newest first.
import server/backend { Tx, User }
import ./events { Action, Named }
import ./rows { Reason }
import ./state { Register, State }

pub type Topic = everything | decisions | about(id: Text)

// An event's subject, under the name that it had. `id` is none if it has no screen, since it's a
// person or a key, or has been deleted.
pub data Mention { id: Text?, name: Text }

pub data Event {
  key id: Text,
  at: Moment,
  actor: Text,
  action: Action,
  subject: Mention,
  behaviors: List<Text>,
  note: Text,
}

// `next` is the cursor for the page of older events, if there is one.
pub data EventPage { events: List<Event>, next: Text? }

const page_size = 20

export query page(user: User, db: State, topic: Topic, cursor: Text) -> EventPage {
  register = db.register(user)
  found = match topic {
    :everything => register.all_events(cursor, page_size)
    :decisions => register.decisions(cursor, page_size)
    :about(id) => register.events_about(id, cursor, page_size)
  }

  EventPage {
    events: found.items.map(((id, saved)) => shown(register, id, saved)),
    next: found.next,
  }
}

fn shown(register: Register, id: Text, saved: events.Event) -> Event {
  Event {
    id,
    at: saved.at,
    actor: register.name_of(saved.actor_id),
    action: saved.action,
    subject: mention(register, saved.subject),
    behaviors: saved.behaviors.map(behavior => behavior.name),
    note: saved.note,
  }
}

fn mention(register: Register, named: Named) -> Mention {
  Mention { id: if register.has(named.id) { named.id } else { none }, name: named.name }
}

export mutation add_note(user: User, edit db: State, edit tx: Tx, test_id: Text, note: Reason) {
  state.check_on_team(user)
  db.add_note(edit tx, test_id, note)
}
