// People's names. The screens show those in place of accounts, so each has to mean one person.
part of state

type NewName = UserName where is_visible(it)

// Someone who is invited or disabled counts, and a newcomer doesn't.
fn is_team_member(accounts: Members, id: Str) -> Bool {
  accounts.get(id) is some(member) and roles.is_on_team(member.role)
}

// Whether anyone on the team has this name, apart from the person with this id.
fn State.is_name_taken(self, accounts: Members, id: Text, name: Str) -> Bool {
  // The rules and the mutations both ask this, so only a claim would notice a mistake in it.
  claim result == any other: Text {
    other != id
      and is_team_member(accounts, other)
      and @names.row(other) is some(theirs)
      and unicode.name_key(theirs) == unicode.name_key(name)
  }

  namesakes = @names.all_with_key(it => it.name, unicode.name_key(name)).keys()
  namesakes.any(other => other != id and is_team_member(accounts, other))
}

// Whether this person is on the team, along with someone else who has their name.
pub spec fn State.has_namesake(self, accounts: Members, id: Text) -> Bool {
  is_team_member(accounts, id)
    and @names.row(id) is some(name)
    and @is_name_taken(accounts, id, name)
}

pub fn State.check_no_namesake(self, accounts: Members, id: Text) {
  name = @names.get(id) else return
  if is_team_member(accounts, id) and @is_name_taken(accounts, id, name) {
    fail calls.invalid(
      "Someone on the team is already called “{unicode.trim(name)}”, so one of them needs another name.",
      field: "name",
    )
  }
}

// This also serves an invitation, which renames someone if it's sent again under another name.
pub fn State.set_name(edit self, edit tx: Tx, id: Text, name: UserName) {
  was = @names.get(id)
  if was == name { return }
  check_visible(name)
  @names.put(id, name)
  if was is some(old_name) {
    @record(edit tx, :person_renamed(old_name), Named { id, name })
  }

  @check_no_namesake(tx.members, id)
}

// A newcomer may have any name, so that joining tells them nothing about the team's.
pub fn State.name_newcomer(edit self, accounts: Members, id: Text, name: NewName) {
  require not is_team_member(accounts, id)

  @names.insert(id, name)
}

// Gives them the first free name of "Quality Lead", "Quality Lead 2" and so on.
pub fn State.name_new_lead(edit self, accounts: Members, id: Text) {
  var name: NewName = "Quality Lead", number = 1
  while @is_name_taken(accounts, id, name) {
    number += 1
    name = "Quality Lead {number}"
  }

  @names.insert(id, name)
}
