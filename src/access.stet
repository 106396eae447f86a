// Who may see and do what. Queries and mutations get their rows from here, and don't test the
// caller themselves.
part of state

// The right to read the register. Only `State.register` makes one, so no query can skip its test.
pub check Register { db: read State }

pub fn State.register(self, _user: User) -> Register {
  from self

  Register { db: self }
}

pub fn Register.behaviors(self) -> List<(Text, Behavior)> { @db.behaviors.all().to_list() }
