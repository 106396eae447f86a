// Who may see and do what. Queries and mutations ask here, and don't test the caller themselves.
// reads.stet has what a Register or a Runner can then read.
part of state

pub fn check_on_team(user: User) {
  if not roles.is_on_team(user.role) {
    fail calls.forbidden("A quality lead has to let you in first.").with_code("newcomer")
  }
}

pub fn is_lead(user: User) -> Bool { roles.is_lead(user.role) }

pub fn check_lead(user: User, deed: Str) {
  if not is_lead(user) { fail calls.forbidden("Only a quality lead can {deed}.") }
}

pub fn may_withdraw(user: User, test: Test) -> Bool { test.request()?.author_id == user.id }

pub fn check_may_withdraw(user: User, test: Test) {
  if not may_withdraw(user, test) {
    fail calls.forbidden("You can only withdraw a request of your own.")
  }
}

// ## The test runner

// The owner of the test runner's keys, for server/api_keys.
pub const runner_team = "runner"

// The right to read the skip list and to send a report. Only `admit_runner` makes one.
pub check Runner {}

pub fn admit_runner(accounts: Members, caller: http.SignedIn<Text>) -> Runner {
  if api_keys.team_of(accounts, caller) != runner_team { fail error.new(401) }
  Runner {}
}

// ## Reading the register

// The right to read the register. Only `State.register` makes one, so no query can skip its test.
pub check Register { db: read State }

pub fn State.register(self, user: User) -> Register {
  from self
  claim succeeds == roles.is_on_team(user.role)

  check_on_team(user)
  Register { db: self }
}

// ## Moving a return date

// How far someone may move a test's return date. The page shows this, and the mutation enforces it.
// If they may move it at all, they may bring it forward.
pub data Leeway {
  may_move: Bool,
  may_put_off: Bool,
  last_day: Date?,  // to which they may put it off. A lead has no such day.
}

pub fn Register.leeway(self, user: User, test: Test, today: Date, zone: ServerZone) -> Leeway {
  if is_lead(user) {
    return Leeway { may_move: test.is_quarantined(), may_put_off: true, last_day: none }
  }

  Leeway {
    may_move: test.standing is :quarantined(running) and not dates.is_overdue(running.due, today),
    may_put_off: test.behavior_ids.all(id => @db.is_guarded(id)),
    last_day: test.quarantine().map(quarantine => dates.last_day(quarantine.started_at, zone)),
  }
}

// Refuses a new date that's outside their leeway, saying why.
pub fn Register.check_leeway(self, user: User, id: Text, due: Date, today: Date, zone: ServerZone) {
  // The proofs of the two rules about putting off a return rest on this.
  claim if succeeds
      and not is_lead(user)
      and @db.tests.row(id) is some(test)
      and test.standing is :quarantined(was)
      and due > was.due {
    time.days_between(time.date(was.started_at + 14h), due) <= 90
      and every behavior_id in test.behavior_ids { @db.is_guarded(behavior_id) }
  }

  saved = @test(id)
  quarantine = saved.quarantine() else return
  leeway = @leeway(user, saved, today, zone)
  if not leeway.may_move {
    fail calls.forbidden("This test is overdue, so only a quality lead can move its return date.")
  }

  if due <= quarantine.due { return }
  if not leeway.may_put_off {
    fail calls.forbidden(
      "One of this test's behaviors is unguarded, so only a quality lead can put off its return."
    )
  }

  if leeway.last_day is some(last_day) and time.days_between(last_day, due) > 0 {
    fail calls.invalid(
      "Only a quality lead can put this off beyond {dates.in_words(last_day)}.",
      field: "due",
    )
  }
}
