// People's names. The screens show those in place of accounts, so each has to mean one person.
part of state

// Someone who is invited or disabled counts, and a newcomer doesn't.
fn is_on_team(accounts: Members, id: Str) -> Bool {
  accounts.get(id) is some(member) and roles.is_on_team(member.role)
}

// Whether anyone on the team has this name, apart from the person with this id.
fn State.is_name_taken(self, accounts: Members, id: Text, name: Str) -> Bool {
  // The rules and the mutations both ask this, so only a claim would notice a mistake in it.
  claim result == any other: Text {
    other != id
      and is_on_team(accounts, other)
      and @names.row(other) is some(theirs)
      and unicode.name_key(theirs) == unicode.name_key(name)
  }

  namesakes = @names.all_with_key(it => it.name, unicode.name_key(name)).keys()
  namesakes.any(other => other != id and is_on_team(accounts, other))
}

// Whether someone else on the team has this person's name.
pub spec fn State.has_namesake(self, accounts: Members, id: Text) -> Bool {
  @names.row(id) is some(name) and @is_name_taken(accounts, id, name)
}
