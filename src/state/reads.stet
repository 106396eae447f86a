// Reading the private tables. Each of these takes a Register or a Runner, which only access.stet
// gives out, so none of them tests who is asking.
part of state

// ## Behaviors and tests

// They come in the order of their names.
pub fn Register.behaviors(self) -> List<(Text, Behavior)> {
  @db.behaviors.all_by(it => it.name).to_list()
}

pub fn Register.behavior(self, id: Text) -> Behavior { @db.behavior(id) }

pub fn Register.named(self, behavior_ids: [Text]) -> List<Named> { @db.named(behavior_ids) }

pub fn Register.guard_count(self, behavior_id: Text) -> Int { @db.guard_count(behavior_id) }

pub fn Register.tests(self) -> List<(Text, Test)> { @db.tests.all().to_list() }

pub fn Register.tests_of(self, behavior_id: Text) -> List<(Text, Test)> {
  @db.tests.all_with_key(it => it.linked, behavior_id).to_list()
}

// The oldest request comes first.
pub fn Register.waiting_tests(self) -> List<(Text, Test)> {
  @db.tests.all_by(it => it.asked_at).to_list()
}

pub fn Register.quarantined_tests(self) -> List<(Text, Test)> {
  @db.tests.all_by(it => it.due).to_list()
}

pub fn Register.test(self, id: Text) -> Test { @db.test(id) }

pub fn Register.pair_to_merge(self, duplicate_id: Text, kept_id: Text) -> (Test, Test) {
  @db.pair_to_merge(duplicate_id, kept_id)
}

pub fn Register.last_guard_of(self, test: Test) -> List<Named> { @named(@db.last_guard_of(test)) }

// The behaviors that would be left unguarded if this test's request were approved now.
pub fn Register.would_unguard(self, test: Test) -> List<Named> {
  request = test.request() else return []
  @named(@db.would_unguard(test, request.removal))
}

pub fn Register.has(self, id: Text) -> Bool { @db.behaviors.has(id) or @db.tests.has(id) }

pub fn Register.name_of(self, user_id: Str) -> Text { account.name_of(@db, user_id) }

// ## What the test runner has reported

// With its RUN.
pub fn Register.latest_report(self) -> (Text, Report)? {
  @db.reports.find(it => it.number, @db.reports.size() - 1)
}

// They come in the order of their match keys.
pub fn Register.unlisted(self, now: Moment) -> List<(Text, Unlisted)> {
  var found = @db.unlisted.all().to_list()
  found.retain(((key, test)) => now - test.reported_at <= offered_for and not @db.is_listed(key))
  found
}

pub fn Register.results_of(self, test_id: Text) -> List<Result> { @db.results_of(test_id) }

pub fn Register.marks_of(self, id: Text, test: Test, now: Moment) -> List<Mark> {
  @db.marks_of(id, test, now)
}

pub fn Register.is_not_running(self, id: Text, test: Test, now: Moment) -> Bool {
  @db.is_not_running(id, test, now)
}

pub fn Register.has_idle_guards(self, behavior_id: Text, now: Moment) -> Bool {
  @db.has_idle_guards(behavior_id, now)
}

pub fn Register.run_of(self, result: Result) -> Text {
  (@db.reports.find(it => it.number, result.report) else panic("a report is never removed")).0
}

// ## The history, newest first

pub type Events = store.Page<(Text, Event)>

pub fn Register.all_events(self, cursor: Str, limit: Int) -> Events {
  @db.history.all().reversed().page(cursor, limit, (id, event) => some((copy id, copy event)))
}

pub fn Register.events_about(self, subject_id: Text, cursor: Str, limit: Int) -> Events {
  found = @db.history.all_with_key(it => it.concerns, subject_id)
  found.reversed().page(cursor, limit, (id, event) => some((copy id, copy event)))
}

pub fn Register.decisions(self, cursor: Str, limit: Int) -> Events {
  found = @db.history.all_with_key(it => it.is_decision, true)
  found.reversed().page(cursor, limit, (id, event) => some((copy id, copy event)))
}

pub fn Register.times_quarantined(self, test_id: Text) -> Int {
  @db.history.count_by(it => it.quarantined, test_id)
}

// ## For the test runner

pub fn State.skip_list(self, _: Runner) -> List<Text> {
  @tests.all_by(it => it.due).values().map(test => full_name(test.suite, test.name)).sorted()
}
