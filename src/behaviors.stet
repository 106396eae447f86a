// The product's important behaviors, and how well each is guarded.
import calls { Edit, Seen }
import time { Date }
import server/backend { Now, ServerZone, Tx, User }
import ./dates
import ./events { Named }
import ./rows { Group, Name, Note }
import ./shown { Status, status_of }
import ./state { Register, State }

pub data BehaviorDetails { name: Name, area: Group = "", description: Note = "" }

// The most pressing comes first.
pub type Cover = unguarded | one_guard | guarded

pub data LinkedTest { key id: Text, name: Text, status: Status, is_not_running: Bool }

pub data Behavior {
  key id: Text,
  details: BehaviorDetails,
  cover: Cover,
  guard_count: Int,
  is_idle: Bool,  // It has guards, and none of them is running.
  tests: List<LinkedTest>,
  next_return: Date?,  // the earliest return date that hasn't passed
  may_delete: Bool,
}

// `quarantined` includes those that are overdue.
pub data Totals {
  unguarded: Int,
  one_guard: Int,
  idle: Int,
  quarantined: Int,
  overdue: Int,
  waiting: Int,
}

fn cover_of(register: Register, id: Text) -> Cover {
  claim (result == :unguarded) == register.has_all_in_quarantine(id)
  claim (result == :one_guard) == (register.guard_count(id) == 1)

  match register.guard_count(id) {
    0 => :unguarded
    1 => :one_guard
    else => :guarded
  }
}

fn Behavior.new(
  user: User,
  register: Register,
  id: Text,
  saved: rows.Behavior,
  now: Moment,
  today: Date,
) -> Behavior {
  linked = register.tests_of(id)
  return_dates = linked.filter_map(((_, test)) => test.quarantine()?.due)
  Behavior {
    id,
    details: details_of(saved),
    cover: cover_of(register, id),
    guard_count: register.guard_count(id),
    is_idle: register.has_idle_guards(id, now),
    tests: linked.map(((test_id, test)) => LinkedTest {
      id: test_id,
      name: test.name,
      status: status_of(test, today),
      is_not_running: register.is_not_running(test_id, test, now),
    }),
    next_return: return_dates.filter(due => not dates.is_overdue(due, today)).min(),
    may_delete: state.is_lead(user) and linked.is_empty(),
  }
}

fn details_of(saved: rows.Behavior) -> BehaviorDetails {
  BehaviorDetails { name: saved.name, area: saved.area, description: saved.description }
}

fn row_for(details: BehaviorDetails) -> rows.Behavior {
  rows.Behavior { name: details.name, area: details.area, description: details.description }
}

export query list(user: User, db: State, now: Now, zone: ServerZone) -> List<Behavior> {
  register = db.register(user)
  today = dates.today(now, zone)
  register.behaviors().map(((id, saved)) => Behavior(user, register, id, saved, now, today))
}

export query one(user: User, db: State, now: Now, zone: ServerZone, id: Text) -> Behavior {
  register = db.register(user)
  Behavior(user, register, id, register.behavior(id), now, dates.today(now, zone))
}

export query totals(user: User, db: State, now: Now, zone: ServerZone) -> Totals {
  register = db.register(user)
  today = dates.today(now, zone)
  ids = register.behaviors().map(((id, _)) => id)
  covers = ids.map(id => cover_of(register, id))
  statuses = register.tests().map(((_, test)) => status_of(test, today))
  Totals {
    unguarded: covers.count(cover => cover is :unguarded),
    one_guard: covers.count(cover => cover is :one_guard),
    idle: ids.count(id => register.has_idle_guards(id, now)),
    quarantined: statuses.count(status => status is :quarantined | :overdue),
    overdue: statuses.count(status => status is :overdue),
    waiting: statuses.count(status => status is :waiting),
  }
}

export mutation add(user: User, edit db: State, edit tx: Tx, details: BehaviorDetails) -> Text {
  state.check_on_team(user)
  db.add_behavior(edit tx, row_for(details))
}

export mutation update(
  user: User,
  edit db: State,
  edit tx: Tx,
  id: Text,
  change: Edit<BehaviorDetails>,
) -> BehaviorDetails {
  details = change.over(details_of(db.register(user).behavior(id)))
  db.update_behavior(edit tx, id, row_for(details))
  details
}

export mutation delete(user: User, edit db: State, edit tx: Tx, seen: Seen<Named>) {
  state.check_lead(user, "delete a behavior")
  id = seen.value.id
  seen.check_unchanged(Named { id, name: db.register(user).behavior(id).name })
  db.delete_behavior(edit tx, id)
}
