// Who may see and do what. Queries and mutations get their rows from here, and don't test the
// caller themselves.
part of state

pub fn check_on_team(user: User) {
  if not roles.is_on_team(user.role) {
    fail calls.forbidden("A quality lead has to let you in first.").with_code("newcomer")
  }
}

pub fn is_lead(user: User) -> Bool { roles.is_lead(user.role) }

pub fn check_lead(user: User, deed: Str) {
  if not is_lead(user) { fail calls.forbidden("Only a quality lead can {deed}.") }
}

pub fn may_withdraw(user: User, test: Test) -> Bool { test.request()?.author_id == user.id }

pub fn check_may_withdraw(user: User, test: Test) {
  if not may_withdraw(user, test) {
    fail calls.forbidden("You can only withdraw a request of your own.")
  }
}

pub fn may_reschedule(user: User, test: Test, today: Date) -> Bool {
  test.standing is :quarantined(quarantine)
    and (is_lead(user) or not dates.is_overdue(quarantine.due, today))
}

// The last day to which they can put off a test's return. A lead has no such day.
pub fn last_day_for(user: User, test: Test, zone: ServerZone) -> Date? {
  if is_lead(user) { return none }
  dates.last_day((try test.quarantine()).started_at, zone)
}

// ## The test runner

// The owner of the test runner's keys, for server/api_keys.
pub const runner_team = "runner"

// The right to read the skip list and to send a report. Only `admit_runner` makes one.
pub check Runner {}

pub fn admit_runner(accounts: Members, caller: http.SignedIn<Text>) -> Runner {
  if api_keys.team_of(accounts, caller) != runner_team { fail error.new(401) }
  Runner {}
}

pub fn State.skip_list(self, _: Runner) -> List<Text> {
  @tests.all_by(it => it.due).values().map(test => full_name(test.suite, test.name)).sorted()
}

// ## Behaviors and tests

// The right to read the register. Only `State.register` makes one, so no query can skip its test.
pub check Register { db: read State }

pub fn State.register(self, user: User) -> Register {
  from self
  claim succeeds == roles.is_on_team(user.role)

  check_on_team(user)
  Register { db: self }
}

// They come in the order of their names.
pub fn Register.behaviors(self) -> List<(Text, Behavior)> {
  @db.behaviors.all_by(it => it.name).to_list()
}

pub fn Register.behavior(self, id: Text) -> Behavior { @db.behavior(id) }

pub fn Register.named(self, behavior_ids: [Text]) -> List<Named> { @db.named(behavior_ids) }

pub fn Register.guard_count(self, behavior_id: Text) -> Int { @db.guard_count(behavior_id) }

pub spec fn Register.has_all_in_quarantine(self, behavior_id: Text) -> Bool {
  @db.has_all_in_quarantine(behavior_id)
}

pub fn Register.tests(self) -> List<(Text, Test)> { @db.tests.all().to_list() }

pub fn Register.tests_of(self, behavior_id: Text) -> List<(Text, Test)> {
  @db.tests.all_with_key(it => it.linked, behavior_id).to_list()
}

// The oldest request comes first.
pub fn Register.waiting_tests(self) -> List<(Text, Test)> {
  @db.tests.all_by(it => it.asked_at).to_list()
}

pub fn Register.quarantined_tests(self) -> List<(Text, Test)> {
  @db.tests.all_by(it => it.due).to_list()
}

pub fn Register.test(self, id: Text) -> Test { @db.test(id) }

pub fn Register.pair_to_merge(self, duplicate_id: Text, kept_id: Text) -> (Test, Test) {
  @db.pair_to_merge(duplicate_id, kept_id)
}

pub fn Register.last_guard_of(self, test: Test) -> List<Named> { @named(@db.last_guard_of(test)) }

// The behaviors that would be left unguarded if this test's request were approved now.
pub fn Register.would_unguard(self, test: Test) -> List<Named> {
  request = test.request() else return []
  @named(@db.would_unguard(test, request.removal))
}

pub fn Register.may_put_off(self, user: User, test: Test) -> Bool {
  is_lead(user) or test.behavior_ids.all(id => @db.is_guarded(id))
}

// Anyone on the team may bring forward a return date that hasn't passed.
pub fn Register.check_may_reschedule(
  self,
  user: User,
  id: Text,
  due: Date,
  today: Date,
  zone: ServerZone,
) {
  saved = @test(id)
  quarantine = saved.quarantine() else return
  if not may_reschedule(user, saved, today) {
    fail calls.forbidden("This test is overdue, so only a quality lead can move its return date.")
  }

  if due <= quarantine.due { return }
  if not @may_put_off(user, saved) {
    fail calls.forbidden(
      "One of this test's behaviors is unguarded, so only a quality lead can put off its return."
    )
  }

  if last_day_for(user, saved, zone) is some(last_day) and time.days_between(last_day, due) > 0 {
    fail calls.invalid(
      "Only a quality lead can put this off beyond {dates.in_words(last_day)}.",
      field: "due",
    )
  }
}

pub fn Register.has(self, id: Text) -> Bool { @db.behaviors.has(id) or @db.tests.has(id) }

pub fn Register.name_of(self, user_id: Str) -> Text { account.name_of(@db, user_id) }

// ## What the test runner has reported

// With its RUN.
pub fn Register.latest_report(self) -> (Text, Report)? {
  @db.reports.find(it => it.number, @db.reports.size() - 1)
}

// They come in the order of their line keys.
pub fn Register.unlisted(self, now: Moment) -> List<(Text, Unlisted)> {
  var found = @db.unlisted.all().to_list()
  found.retain(((line, test)) => now - test.reported_at <= offered_for and not @db.is_listed(line))
  found
}

pub fn Register.results_of(self, test_id: Text) -> List<Result> { @db.results_of(test_id) }

pub fn Register.marks_of(self, id: Text, test: Test, now: Moment) -> List<Mark> {
  @db.marks_of(id, test, now)
}

pub fn Register.is_not_running(self, id: Text, test: Test, now: Moment) -> Bool {
  @db.is_not_running(id, test, now)
}

pub fn Register.has_idle_guards(self, behavior_id: Text, now: Moment) -> Bool {
  @db.has_idle_guards(behavior_id, now)
}

pub fn Register.run_of(self, result: Result) -> Text {
  (@db.reports.find(it => it.number, result.report) else panic("a report is never removed")).0
}

// ## For claims

// These let a mutation's claims speak of the private rows. No code can call them.
pub spec fn State.saved_test(self, id: Text) -> Test? { @tests.row(id) }

pub spec fn State.saved_behavior(self, id: Text) -> Behavior? { @behaviors.row(id) }

pub spec fn State.has_guard(self, behavior_id: Text) -> Bool { @is_guarded(behavior_id) }

// ## The history, newest first

pub type Events = store.Page<(Text, Event)>

pub fn Register.all_events(self, cursor: Str, limit: Int) -> Events {
  @db.history.all().reversed().page(cursor, limit, (id, event) => some((copy id, copy event)))
}

pub fn Register.events_about(self, subject_id: Text, cursor: Str, limit: Int) -> Events {
  found = @db.history.all_with_key(it => it.concerns, subject_id)
  found.reversed().page(cursor, limit, (id, event) => some((copy id, copy event)))
}

pub fn Register.decisions(self, cursor: Str, limit: Int) -> Events {
  found = @db.history.all_with_key(it => it.is_decision, true)
  found.reversed().page(cursor, limit, (id, event) => some((copy id, copy event)))
}

pub fn Register.times_quarantined(self, test_id: Text) -> Int {
  @db.history.count_by(it => it.quarantined, test_id)
}
