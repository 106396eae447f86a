// Who may see and do what. Queries and mutations get their rows from here, and don't test the
// caller themselves.
part of state

pub fn check_on_team(user: User) {
  if not roles.is_on_team(user.role) {
    fail calls.forbidden("A quality lead has to let you in first.").with_code("newcomer")
  }
}

// The right to read the register. Only `State.register` makes one, so no query can skip its test.
pub check Register { db: read State }

pub fn State.register(self, user: User) -> Register {
  from self
  claim succeeds == roles.is_on_team(user.role)

  check_on_team(user)
  Register { db: self }
}

pub fn Register.behaviors(self) -> List<(Text, Behavior)> { @db.behaviors.all().to_list() }
