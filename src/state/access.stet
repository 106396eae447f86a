// Who may see and do what. Queries and mutations ask here, and don't test the caller themselves.
// reads.stet has what a Register or a Runner can then read.
part of state

pub fn check_on_team(user: User) {
  if not roles.is_on_team(user.role) {
    fail calls.forbidden("A quality lead has to let you in first.").with_code("newcomer")
  }
}

pub fn is_lead(user: User) -> Bool { roles.is_lead(user.role) }

pub fn check_lead(user: User, deed: Str) {
  if not is_lead(user) { fail calls.forbidden("Only a quality lead can {deed}.") }
}

pub fn may_withdraw(user: User, test: Test) -> Bool { test.request()?.author_id == user.id }

pub fn check_may_withdraw(user: User, test: Test) {
  if not may_withdraw(user, test) {
    fail calls.forbidden("You can only withdraw a request of your own.")
  }
}

// ## The test runner

// The owner of the test runner's keys, for server/api_keys.
pub const runner_team = "runner"

// The right to read the skip list and to send a report. Only `admit_runner` makes one.
pub check Runner {}

pub fn admit_runner(accounts: Members, caller: http.SignedIn<Text>) -> Runner {
  if api_keys.team_of(accounts, caller) != runner_team { fail error.new(401) }
  Runner {}
}

// ## Reading the register

// The right to read the register. Only `State.register` makes one, so no query can skip its test.
pub check Register { db: read State }

pub fn State.register(self, user: User) -> Register {
  from self
  claim succeeds == roles.is_on_team(user.role)

  check_on_team(user)
  Register { db: self }
}

// ## Moving a return date

pub fn may_reschedule(user: User, test: Test, today: Date) -> Bool {
  test.standing is :quarantined(quarantine)
    and (is_lead(user) or not dates.is_overdue(quarantine.due, today))
}

// The last day to which they can put off a test's return. A lead has no such day.
pub fn last_day_for(user: User, test: Test, zone: ServerZone) -> Date? {
  if is_lead(user) { return none }
  dates.last_day((try test.quarantine()).started_at, zone)
}

pub fn Register.may_put_off(self, user: User, test: Test) -> Bool {
  is_lead(user) or test.behavior_ids.all(id => @db.is_guarded(id))
}

// Anyone on the team may bring forward a return date that hasn't passed.
pub fn Register.check_may_reschedule(
  self,
  user: User,
  id: Text,
  due: Date,
  today: Date,
  zone: ServerZone,
) {
  saved = @test(id)
  quarantine = saved.quarantine() else return
  if not may_reschedule(user, saved, today) {
    fail calls.forbidden("This test is overdue, so only a quality lead can move its return date.")
  }

  if due <= quarantine.due { return }
  if not @may_put_off(user, saved) {
    fail calls.forbidden(
      "One of this test's behaviors is unguarded, so only a quality lead can put off its return."
    )
  }

  if last_day_for(user, saved, zone) is some(last_day) and time.days_between(last_day, due) > 0 {
    fail calls.invalid(
      "Only a quality lead can put this off beyond {dates.in_words(last_day)}.",
      field: "due",
    )
  }
}
