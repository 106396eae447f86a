// Tests as the page shows them. These are kept apart from the saved rows, and have names in place
// of ids.
import calls { Seen }
import time { Date }
import server/backend { ServerZone, User }
import ./dates
import ./events { Named }
import ./marks { Mark }
import ./rows { Group, Name, Removal }
import ./state { Register }

pub data TestDetails { name: Name, suite: Group = "" }

pub data Request { removal: Removal, reason: Text, author: Text, asked_at: Moment }

pub data Quarantine { reason: Text, owner: Text, started_at: Moment, first_due: Date, due: Date }

// What a decision about a test depends on. The page sends this back in place of an id, and the
// mutation refuses if any of it has changed.
pub data Test {
  id: Text,
  details: TestDetails,
  behaviors: List<Named>,
  request: Request?,
  quarantine: Quarantine?,
}

// The most pressing comes first.
pub type Status = overdue | quarantined | waiting | working

// A test, with the facts that follow from the date, its results, the other tests, and who is
// looking.
pub data ListedTest {
  key id: Text,
  test: Test,
  status: Status,
  marks: List<Mark>,
  today: Date,
  last_guard_of: List<Named>,
  unguarded: List<Named>,
  would_unguard: List<Named>,  // if its request were approved
  times_quarantined: Int,
  may_decide: Bool,
  may_withdraw: Bool,
  may_reschedule: Bool,
  may_put_off: Bool,
  last_day: Date?,  // to which a developer can put off its return
}

pub fn details_of(saved: rows.Test) -> TestDetails {
  TestDetails { name: saved.name, suite: saved.suite }
}

pub fn status_of(saved: rows.Test, today: Date) -> Status {
  claim (result == :overdue)
    == (saved.standing is :quarantined(it) and it.due.day_number() < today.day_number())

  match saved.standing {
    :working => :working
    :waiting(_) => :waiting
    :quarantined(quarantine) if dates.is_overdue(quarantine.due, today) => :overdue
    :quarantined(_) => :quarantined
  }
}

pub fn Test.new(register: Register, id: Text, saved: rows.Test) -> Test {
  Test {
    id,
    details: details_of(saved),
    behaviors: register.named(saved.behavior_ids),
    request: saved.request().map(request => Request(register, request)),
    quarantine: saved.quarantine().map(quarantine => Quarantine(register, quarantine)),
  }
}

fn Request.new(register: Register, saved: rows.Request) -> Request {
  rows.Request { removal, reason, author_id, asked_at } = saved
  Request { removal, reason, author: register.name_of(author_id), asked_at }
}

fn Quarantine.new(register: Register, saved: rows.Quarantine) -> Quarantine {
  rows.Quarantine { reason, owner_id, started_at, first_due, due } = saved
  Quarantine { reason, owner: register.name_of(owner_id), started_at, first_due, due }
}

pub fn ListedTest.new(
  user: User,
  register: Register,
  id: Text,
  saved: rows.Test,
  now: Moment,
  today: Date,
  zone: ServerZone,
) -> ListedTest {
  leeway = register.leeway(user, saved, today, zone)
  ListedTest {
    id,
    test: Test(register, id, saved),
    status: status_of(saved, today),
    marks: register.marks_of(id, saved, now),
    today,
    last_guard_of: register.last_guard_of(saved),
    unguarded: register.named(saved.behavior_ids.filter(it => register.guard_count(it) == 0)),
    would_unguard: register.would_unguard(saved),
    times_quarantined: register.times_quarantined(id),
    may_decide: state.is_lead(user),
    may_withdraw: state.may_withdraw(user, saved),
    may_reschedule: leeway.may_move,
    may_put_off: leeway.may_put_off,
    last_day: leeway.last_day,
  }
}

// Returns the id of the test that someone has acted on, if it's still as they saw it.
pub fn unchanged_id(register: Register, seen: Seen<Test>) -> Text {
  id = seen.value.id
  seen.check_unchanged(Test(register, id, register.test(id)))
  id
}
