// These tests break each rule in state/rules.stet on purpose. The mutations never do, so nothing
// else would notice if a rule were weakened or removed.
import time { Date }
import ./rows { Quarantine, Removal, Request, Standing }

const now = Moment.epoch()
const sample_behaviors: List<Text> = ["pay", "search", "sign in", "discount", "refund", "share"]
const until_day_5 = Removal.quarantine(day(5))

fn day(number: Int) -> Date { Date.from_day_number(number) }

fn quarantined(due: Int, owner_id: Str = "ann") -> Standing {
  :quarantined(Quarantine {
    reason: "Flaky",
    owner_id,
    started_at: now,
    first_due: day(5),
    due: day(due),
  })
}

fn asked_by(author_id: Str, removal: Removal = until_day_5) -> Standing {
  :waiting(Request { removal, reason: "Flaky", author_id, asked_at: now })
}

// Paying has two guards. Searching has one, and so has signing in, which Ann has asked to
// quarantine. Discounts has gained a second since she asked to delete its first. Refunds is
// unguarded, and sharing has no tests.
fn sample_state() -> State {
  var db = State {}
  db.names.insert("ann", "Ann")
  for id in sample_behaviors { db.behaviors.insert(id, Behavior { name: id }) }

  put_test(edit db, "card", "pay", :working)
  put_test(edit db, "cash", "pay", :working)
  put_test(edit db, "words", "search", :working)
  put_test(edit db, "typos", "search", quarantined(5))
  put_test(edit db, "password", "sign in", asked_by("ann"))
  put_test(edit db, "coupon", "discount", asked_by("ann", :delete))
  put_test(edit db, "voucher", "discount", :working)
  put_test(edit db, "partial", "refund", quarantined(5))
  db.history.insert("first", event_by("ann", "card"))
  db
}

fn put_test(edit db: State, id: Str, behavior_id: Str, standing: Standing) {
  db.tests.put(id, Test { name: id, behavior_ids: [behavior_id], standing })
}

table role_of(user_id: Str) -> Role {
  "lead" => :lead
  "mal"  => :newcomer
  else   => :developer
}

// Returns the name of the first rule that the edit breaks, if any.
fn broken_unrecorded(user_id: Str, make_edit: fn(edit State), at: Moment = now) -> Text? {
  before = sample_state()
  var after = copy before, tx = saved_state.fake_tx(user_id, at, role_of(user_id).rank())
  make_edit(edit after)
  saved_state.run_rules(before, after, edit tx)
  tx.broken_rule.map(rule => "{rule.text()}")
}

// The same, for an edit that's put in the history, as `told` of each row that it changes.
fn broken_by(user_id: Str, make_edit: fn(edit State), told: Action = :noted) -> Text? {
  broken_unrecorded(user_id, db => {
    was = copy db
    old_ids = db.tests.all().keys() + db.behaviors.all().keys()
    make_edit(edit db)
    for id in old_ids + db.tests.all().keys() + db.behaviors.all().keys() {
      if db.tests.get(id) != was.tests.get(id) or db.behaviors.get(id) != was.behaviors.get(id) {
        db.history.put(id, event_by(user_id, id, told))
      }
    }
  })
}

fn event_by(actor_id: Str, id: Str, action: Action = :noted) -> Event {
  behaviors = sample_behaviors.map(it => Named { id: it, name: it })
  Event { at: now, actor_id, action, subject: Named { id, name: id }, behaviors, note: "Flaky" }
}

fn broken_by_setting(
  user_id: Str,
  test_id: Str,
  standing: Standing,
  told: Action = :noted,
) -> Text? {
  broken_by(user_id, db => set_standing(edit db, test_id, standing), told: told)
}

fn set_standing(edit db: State, test_id: Str, standing: Standing) {
  _ = db.tests.update(test_id, test => { test.standing = standing })
}

// ## Invariants

test "a test is only linked to behaviors that exist" {
  expect broken_by("ann", db => put_test(edit db, "links", "share", :working), told: :test_added)
    is none
  expect broken_by("ann", db => put_test(edit db, "links", "fly", :working), told: :test_added)
    == "a test is only linked to behaviors that exist"
}

// ## Who may see and do what

test "only the team can change the register" {
  rule = "only the team can change the register"
  expect broken_by(
    "ann",
    db => db.behaviors.put("print", Behavior { name: "print" }),
    told: :behavior_added,
  ) is none
  expect broken_by("mal", db => db.behaviors.put("print", Behavior { name: "Printing" })) == rule
  expect broken_by("mal", db => put_test(edit db, "links", "share", :working)) == rule
  expect broken_unrecorded("mal", db => db.history.put("next", event_by("mal", "card"))) == rule
}

test "only a lead can delete a behavior, and only one that has no tests" {
  expect broken_by("lead", db => db.behaviors.remove("share"), told: :behavior_deleted) is none
  expect broken_by("ann", db => db.behaviors.remove("share")) == "only a lead can delete a behavior"
  expect broken_by("lead", db => db.behaviors.remove("refund"), told: :behavior_deleted)
    == "a behavior that has tests isn't deleted"
}

// ## Names

test "people choose a name on joining, and then only a lead can change it" {
  rule = "only a lead can change a name"
  expect broken_by(each("mal", "lead"), db => db.names.put("mal", "Mal")) is none
  expect broken_by("bo", db => db.names.put("mal", "Mal")) == rule
  who = each("ann", "bo")
  expect broken_by(who, db => db.names.put("ann", "Annie")) == rule
  expect broken_by(who, db => db.names.remove("ann")) == rule
}

test "nobody on the team is given a teammate's name" {
  held = [Role.all[each(0..3)], Role.all[each(0..3)]]
  var tx = saved_state.fake_tx("lead", now, Role.lead.rank()), ids = List<Text>()
  for i, role in held {
    member = members.add_account(edit tx, "user{i}", members.no_password(), database)
    members.set_role(edit tx, member.id, role.rank(), members.allowed_by_app(), database)
    ids.push(member.id)
  }

  var before = State {}
  before.names.insert(ids[0], "Ann")
  var after = copy before
  after.names.insert(ids[1], " aNN ")
  saved_state.run_rules(before, after, edit tx)
  broken = tx.broken_rule.map(rule => Text("{rule.text()}"))
  expect if held.has(:newcomer) {
    broken is none
  } else {
    broken == "nobody on the team is given a teammate's name"
  }
}

test "a new name is visible" {
  (rule, name) = ("a new name is visible", "\u{3164}")
  expect broken_by("lead", db => db.names.put("ann", name)) == rule
  expect broken_by("lead", db => db.behaviors.put("pay", Behavior { name })) == rule
  expect broken_by("lead", db => db.tests.put("links", Test { name })) == rule
}

// ## Guards

const last_guard_rule = "a last guard only goes by a request that a lead approves"

test "a guard that isn't the last can go without a request" {
  expect broken_by_setting("ann", "card", quarantined(5), told: :removed(until_day_5)) is none
  expect broken_by("ann", db => db.tests.remove("card"), told: :removed(:delete)) is none
}

test "nobody can take a last guard without a request, by any means" {
  who = each("ann", "lead")
  expect broken_by_setting(who, "words", quarantined(5)) == last_guard_rule
  expect broken_by(who, db => db.tests.remove("words")) == last_guard_rule
  expect broken_by(who, db => put_test(edit db, "words", "pay", :working)) == last_guard_rule
  expect broken_by(who, db => {
    for id in ["card", "cash"] { db.tests.remove(id) }
  }) == last_guard_rule
}

test "only a lead can carry out a request, and only as it was asked" {
  approved = Action.approved(until_day_5, ["sign in"])
  expect broken_by_setting("lead", "password", quarantined(5), told: approved) is none
  expect broken_by_setting("ann", "password", quarantined(5)) == last_guard_rule
  expect broken_by_setting("lead", "password", quarantined(6)) == last_guard_rule
  expect broken_by("lead", db => db.tests.remove("password")) == last_guard_rule
}

// ## Quarantines

test "a test in quarantine isn't deleted or unlinked" {
  rule = "a test in quarantine isn't deleted or unlinked"
  expect broken_by("lead", db => db.tests.remove("typos")) == rule
  expect broken_by("lead", db => put_test(edit db, "typos", "pay", quarantined(5))) == rule
}

test "a test only leaves quarantine when someone restores it" {
  expect broken_by_setting("lead", "typos", :working)
    == "a test only leaves quarantine when someone restores it"
  restoring = broken_unrecorded("bo", db => {
    put_test(edit db, "typos", "search", :working)
    db.history.put("next", event_by("bo", "typos", :restored))
  })

  expect restoring is none
}

// Returns the rule that's broken by moving a date. The quarantine began on day 0, until day 5.
fn broken_by_moving(user_id: Str, due: Int, at: Moment) -> Text? {
  broken_at(at, user_id, "typos", quarantined(due), :rescheduled(day(due)))
}

fn broken_at(at: Moment, user_id: Str, id: Str, standing: Standing, action: Action) -> Text? {
  broken_unrecorded(user_id, at: at, db => {
    set_standing(edit db, id, standing)
    db.history.put("next", Event { ..event_by(user_id, id, action), at })
  })
}

test "only a lead can move a date that has ended everywhere" {
  late = day(5).start_of_day() + 36h
  expect broken_by_moving("ann", 9, late - 1ms) is none
  expect broken_by_moving("ann", 9, late) == "only a lead can move an overdue test's date"
  expect broken_by_moving("lead", 9, late) is none
}

test "a new return date hasn't passed" {
  expect broken_by_setting("ann", each("card", "typos"), quarantined(-2))
    == "a new return date hasn't passed"
}

type Promising = at_once | by_request | by_moving

// Returns the rule that's broken by promising a test back on day `due`. The lead does the moving,
// since a developer has a tighter limit.
fn broken_by_promising(how: Promising, due: Int, at: Moment) -> Text? {
  removal = Removal.quarantine(day(due))
  (id, standing, action): (Str, Standing, Action) = match how {
    :at_once => ("card", begun(at, due), :removed(removal))
    :by_request => (
      "words",
      :waiting(Request { removal, reason: "Flaky", author_id: "ann", asked_at: at }),
      :requested(removal),
    )
    :by_moving => ("typos", quarantined(due), :rescheduled(day(due)))
  }

  broken_at(at, if how is :by_moving { "lead" } else { "ann" }, id, standing, action)
}

fn begun(at: Moment, due: Int) -> Standing {
  altered(it => {
    it = Quarantine { ..it, started_at: at, first_due: day(due), due: day(due) }
  })
}

test "a day can be promised until it has ended everywhere" {
  how = each(Promising.at_once, :by_request, :by_moving)
  expect broken_by_promising(how, 0, now + 36h - 1ms) is none
  expect broken_by_promising(how, 0, now + 36h) == "a new return date hasn't passed"
}

test "a day can be promised once it's 90 days off somewhere" {
  how = each(Promising.at_once, :by_request, :by_moving)
  expect broken_by_promising(how, 91, now + 10h) is none
  expect broken_by_promising(how, each(91, 2_000_000), now + 10h - 1ms)
    == "a new return date is within 90 days"
}

test "a request whose date has passed can be ended, but not approved" {
  (just_in_time, late) = (day(5).start_of_day() + 36h - 1ms, day(5).start_of_day() + 36h)
  approved = Action.approved(until_day_5, ["sign in"])
  expect broken_at(just_in_time, "lead", "password", begun(just_in_time, 5), approved) is none
  expect broken_at(late, "lead", "password", begun(late, 5), approved)
    == "a new return date hasn't passed"
  expect broken_at(late, "lead", "password", :working, :declined(until_day_5)) is none
}

test "a test whose date has passed can still be edited" {
  (id, at) = (each("typos", "password"), day(20).start_of_day())
  broken = broken_unrecorded("bo", at: at, db => {
    _ = db.tests.update(id, test => { test.suite = "e2e" })
    db.history.put("next", Event { ..event_by("bo", id, :test_edited(id)), at })
  })

  expect broken is none
}

test "only a lead can keep a behavior unguarded for longer" {
  expect broken_by_setting("ann", "partial", quarantined(6))
    == "only a lead can keep a behavior unguarded for longer"
  expect broken_by_setting("lead", "partial", quarantined(6), told: :rescheduled(day(6))) is none
  expect broken_by_setting("ann", "partial", quarantined(4), told: :rescheduled(day(4))) is none
  expect broken_by_setting("ann", "typos", quarantined(6), told: :rescheduled(day(6))) is none
}

test "only a lead can stretch a quarantine past 90 days" {
  at = day(4).start_of_day()
  expect broken_by_moving("ann", 90, at) is none
  expect broken_by_moving("ann", 91, at) == "only a lead can stretch a quarantine past 90 days"
  expect broken_by_moving("lead", 91, at) is none
}

test "nobody promises a date in someone else's name" {
  rule = "nobody promises a date in someone else's name"
  expect broken_by_setting("bo", "card", quarantined(5, owner_id: "ann")) == rule
  expect broken_by_setting("ann", "typos", quarantined(5, owner_id: "bo")) == rule
  expect broken_by("bo", db => put_test(edit db, "links", "share", quarantined(5))) == rule
}

test "nobody takes over a quarantine, or starts one that its owner didn't ask for" {
  rule = "nobody promises a date in someone else's name"
  who = each("bo", "lead")
  expect broken_by_setting(who, "typos", quarantined(5, owner_id: who)) == rule
  expect broken_by_setting("lead", "coupon", quarantined(5, owner_id: each("ann", "lead"))) == rule
}

// Ann's quarantine until day 5, with one of its terms altered.
fn altered(alter: fn(edit Quarantine)) -> Standing {
  :quarantined(usual) = quarantined(5) else never
  var quarantine = copy usual
  alter(edit quarantine)
  :quarantined(quarantine)
}

test "a running quarantine only has its return date moved" {
  standing = each(
    altered(it => { it.reason = "Slow" }),
    altered(it => { it.started_at = now + 1h }),
    altered(it => { it.first_due = day(6) }),
  )
  expect broken_by_setting(each("ann", "lead"), "typos", standing)
    == "a running quarantine only has its return date moved"
}

test "a request or a quarantine begins with its true dates" {
  standing = each(
    altered(it => { it.started_at = now - 1h }),
    altered(it => { it.first_due = day(6) }),
    :waiting(Request { removal: :delete, reason: "Old", author_id: "ann", asked_at: now - 1h }),
  )
  expect broken_by_setting("ann", "card", standing)
    == "a request or a quarantine begins with its true dates"
}

// ## Requests

test "a request is made by its author, and ended by them or a lead" {
  rule = "a request is made by its author, and ended by them or a lead"
  expect broken_by_setting("bo", "words", asked_by("bo"), told: :requested(until_day_5)) is none
  expect broken_by_setting(each("bo", "lead"), "words", asked_by("ann")) == rule
  expect broken_by_setting("ann", "password", :working, told: :withdrawn(until_day_5)) is none
  expect broken_by_setting("lead", "password", :working, told: :declined(until_day_5)) is none
  expect broken_by_setting("bo", "password", each(Standing.working, asked_by("bo"))) == rule
  expect broken_by_setting("lead", "password", asked_by("ann", :delete)) == rule
}

test "a waiting test keeps guarding until a lead approves, even if it's no longer the last guard" {
  rule = "a waiting test keeps guarding until a lead approves"
  expect broken_by("lead", db => db.tests.remove("coupon"), told: :approved(:delete, [])) is none
  expect broken_by("ann", db => db.tests.remove("coupon")) == rule
  expect broken_by(each("ann", "bo", "lead"), db => {
    put_test(edit db, "coupon", "share", asked_by("ann", :delete))
  }) == rule
}

// ## The history

test "every change goes in the history" {
  rule = "every change goes in the history"
  expect broken_unrecorded("ann", db => db.tests.remove("card")) == rule
  expect broken_unrecorded("ann", db => db.behaviors.put("pay", Behavior { name: "Buying" }))
    == rule
}

const truth_rule = "an event says just what happened"

test "neither a note nor an event of the wrong kind can stand for a change" {
  rule = "every change goes in the history"
  expect broken_by_setting("ann", "card", quarantined(5), told: :noted) == rule
  expect broken_by_setting("lead", "password", quarantined(5), told: :noted) == rule
  expect broken_by("lead", db => db.behaviors.remove("share"), told: :noted) == rule
  expect broken_by("lead", db => db.tests.remove("card"), told: :behavior_deleted) == rule
}

// Every kind of action, with right and wrong details for the sample's rows.
fn sample_actions() -> List<Action> {
  var actions: List<Action> = [
    :behavior_added, :behavior_deleted, :test_added, :linked, :restored, :noted,
  ]
  for name in ["pay", "card"] {
    actions += [:behavior_edited(name), :test_edited(name), :person_renamed(name)]
  }

  for due in [day(5), day(6)] { actions.push(:rescheduled(due)) }
  removals: List<Removal> = [
    until_day_5,
    :quarantine(day(6)),
    :unlink("pay"),
    :unlink("search"),
    :delete,
  ]
  for it in removals {
    actions += [:removed(it), :requested(it), :approved(it, []), :declined(it), :withdrawn(it)]
  }

  actions
}

// Returns the actions that the rules would let the history give for an edit.
fn ways_to_tell(user_id: Str, make_edit: fn(edit State)) -> List<Action> {
  sample_actions().filter(action => broken_by(user_id, make_edit, told: action) is none)
}

test "each change to a test's standing can be told in just one way" {
  expect ways_to_tell("ann", db => set_standing(edit db, "card", quarantined(5)))
    == [:removed(until_day_5)]
  expect ways_to_tell("ann", db => set_standing(edit db, "words", asked_by("ann")))
    == [:requested(until_day_5)]
  expect ways_to_tell("ann", db => set_standing(edit db, "coupon", :working))
    == [:withdrawn(:delete)]
  expect ways_to_tell("lead", db => set_standing(edit db, "coupon", :working))
    == [:declined(:delete)]
  expect ways_to_tell("lead", db => db.tests.remove("coupon")) == [:approved(:delete, [])]
  expect ways_to_tell("lead", db => db.tests.remove("card")) == [:removed(:delete)]
  expect ways_to_tell("bo", db => set_standing(edit db, "typos", quarantined(6)))
    == [:rescheduled(day(6))]
  expect ways_to_tell("bo", db => set_standing(edit db, "typos", :working)) == [:restored]
}

fn ways_to_tell_saving(id: Str, test: Test) -> List<Action> {
  ways_to_tell("ann", db => db.tests.put(id, test))
}

test "each addition or edit can be told in just one way" {
  card = Test { name: "card", behavior_ids: ["pay"] }
  expect ways_to_tell_saving("links", Test { name: "links" }) == [:test_added]
  expect ways_to_tell_saving("card", Test { ..card, suite: "e2e" }) == [:test_edited("card")]
  expect ways_to_tell_saving("card", Test { ..card, behavior_ids: ["pay", "share"] }) == [:linked]
  expect ways_to_tell_saving("card", Test { ..card, behavior_ids: [] })
    == [:removed(:unlink("pay"))]
  expect ways_to_tell("ann", db => db.behaviors.put("fax", Behavior { name: "fax" }))
    == [:behavior_added]
  expect ways_to_tell("ann", db => db.behaviors.put("pay", Behavior { name: "pay", area: "Shop" }))
    == [:behavior_edited("pay")]
  expect ways_to_tell("lead", db => db.behaviors.remove("share")) == [:behavior_deleted]
}

test "no change can hide behind the event for another" {
  test = each(
    Test { name: "links", standing: quarantined(5) },
    Test { name: "card", suite: "e2e", behavior_ids: ["pay"], standing: quarantined(5) },
    Test { name: "card", behavior_ids: ["pay", "share"], standing: quarantined(5) },
    Test { name: "card", behavior_ids: ["share"] },
    Test { name: "typos", behavior_ids: ["search", "share"] },
    Test { name: "typos", suite: "e2e", behavior_ids: ["search"], standing: quarantined(6) },
    Test { name: "coupon", suite: "e2e", behavior_ids: ["discount"] },
    Test { name: "coupon", behavior_ids: ["discount"], standing: asked_by("ann") },
  )
  expect ways_to_tell_saving(test.name, test).is_empty()
}

test "nothing but a note is told of a row that hasn't changed" {
  (who, id) = (each("ann", "lead"), each("card", "password", "typos", "pay", "unheard of"))
  for action in sample_actions() {
    broken = broken_unrecorded(who, db => db.history.put("next", event_by(who, id, action)))
    expect if action is :noted { broken is none } else { broken == truth_rule }
  }
}

test "an event gives a test its true name, and the true reason" {
  event = event_by("ann", "card", :removed(until_day_5))
  untrue = each(
    Event { ..event, note: "Slow" },
    Event { ..event, subject: Named { id: "card", name: "cash" } },
  )
  broken = broken_unrecorded("ann", db => {
    set_standing(edit db, "card", quarantined(5))
    db.history.put("next", untrue)
  })

  expect broken == truth_rule
}

test "a renaming goes in the history, with the true old name and new one" {
  expect broken_by("lead", db => db.names.put("ann", "Annie"))
    == "every renaming goes in the history"
  (old_name, name) = (each("Ann", "Bo"), each("Annie", "Bo"))
  broken = broken_unrecorded("lead", db => {
    db.names.put("ann", "Annie")
    event = event_by("lead", "ann", :person_renamed(old_name))
    db.history.put("next", Event { ..event, subject: Named { id: "ann", name } })
  })

  expect if old_name == "Ann" and name == "Annie" { broken is none } else { broken == truth_rule }
}

test "only a lead is said to have created or revoked a key" {
  (who, action) = (each("ann", "lead"), each(Action.key_created, Action.key_revoked))
  broken = broken_unrecorded(who, db => db.history.put("next", event_by(who, "nightly", action)))
  expect if who == "lead" { broken is none } else { broken == truth_rule }
}

test "an event gives a behavior its true name" {
  for id in ["pay", "fax"] {
    expect ways_to_tell("ann", db => db.behaviors.put(id, Behavior { name: "Buying" })).is_empty()
  }

  misnamed = broken_unrecorded("lead", db => {
    db.behaviors.remove("share")
    subject = Named { id: "share", name: "fax" }
    db.history.put("next", Event { ..event_by("lead", "share", :behavior_deleted), subject })
  })

  expect misnamed == truth_rule
}

test "an event names each behavior that it costs a guard" {
  rule = "an event names each behavior that it costs a guard"
  unlisted = broken_unrecorded("ann", db => {
    db.tests.remove("card")
    db.history.put("next", Event { ..event_by("ann", "card", :removed(:delete)), behaviors: [] })
  })

  expect unlisted == rule
  names: List<Text> = if each(false, true) { ["pay"] } else { [] }
  expect broken_by_setting("lead", "password", quarantined(5), told: :approved(until_day_5, names))
    == rule
}

test "the history is never rewritten or forged" {
  rule = "the history is never rewritten or forged"
  backdated = Event { ..event_by("lead", "card"), at: now - 1h }
  expect broken_by("lead", db => db.history.remove("first")) == rule
  expect broken_by("lead", db => db.history.put("first", event_by("lead", "card"))) == rule
  expect broken_by("lead", db => db.history.put("next", event_by("ann", "card"))) == rule
  expect broken_by("lead", db => db.history.put("next", backdated)) == rule
}

// ## Reports

const passed_once: List<Result> = [Result { report: 0, at: now, verdict: :passed, spell: 1 }]

fn put_report(edit db: State, run: Str) {
  counts = Counts { matched: 1, unlisted: 0 }
  db.reports.put(run, Report { number: db.reports.size(), at: now, digest: [0; 32], counts })
  db.results.put("card", passed_once)
}

// As `broken_unrecorded`, once the sample has had a report.
fn broken_after_report(make_edit: fn(edit State)) -> Text? {
  var before = sample_state(), tx = saved_state.fake_tx("key:1", now)
  put_report(edit before, "build-1")
  var after = copy before
  make_edit(edit after)
  saved_state.run_rules(before, after, edit tx)
  tx.broken_rule.map(rule => "{rule.text()}")
}

test "a report changes nothing in the register, even if a lead sends it" {
  broken = broken_by("lead", told: :restored, db => {
    put_report(edit db, "build-1")
    set_standing(edit db, "typos", :working)
  })

  expect broken == "a report changes nothing in the register"
}

test "an accepted report is never replaced or forgotten" {
  rule = "an accepted report is never replaced or forgotten"
  expect broken_after_report(db => put_report(edit db, "build-2")) is none
  expect broken_after_report(db => put_report(edit db, "build-1")) == rule
  expect broken_after_report(db => db.reports.remove("build-1")) == rule
}

test "results only come with a new report, and only go with their test" {
  rule = "results only come with a new report, and only go with their test"
  expect broken_after_report(db => db.results.put(each("card", "cash"), passed_once + passed_once))
    == rule
  expect broken_after_report(db => db.results.remove("card")) == rule
}

test "two tests that share a line in older data both get its result, and count as one" {
  var db = State {}
  db.tests.put("whole", Test { name: "pay > card" })
  db.tests.put("split", Test { name: "card", suite: "pay" })
  tests = Map.of([Text("pay > card")], key => (key, Reported { verdict: :failed }))
  expect db.accept_report(Runner {}, now, "build-1", [0; 32], tests).counts.matched == 1
  for id in ["whole", "split"] { expect db.results_of(id).map(it => it.verdict) == [:failed] }
}
