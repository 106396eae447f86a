// The keys that the test runner signs in with. They belong to the team, and not to the lead who
// created one, so they work until they're revoked. A key is looked up by its hash.
import calls
import system
import client/new_token { NewToken }
import server/api_keys
import server/auth
import server/backend { After, ShownOnce, Staff, Tx, User }
import ./account
import ./events { Named }
import ./rows { Name }
import ./state { database, State, runner_team }

pub data Key { key id: Text, label: Text, creator: Text, created_at: Moment }

// The oldest comes first.
export query list(_: Staff) -> List<Key> {
  api_keys.list(database.members(), :team(runner_team)).map(saved => Key {
    id: saved.id,
    label: saved.label,
    creator: account.name_of(database.state(), saved.creator else ""),
    created_at: saved.created_at,
  })
}

// Returns the key's secret.
export mutation create(_: Staff, name: Name) -> After<NewKey, ShownOnce> {
  state.check_visible(name)
  After(NewKey { label: name, token: auth.new_prefixed_token("ftq_") })
}

data NewKey { label: Name, token: NewToken }

NewKey is backend.Change {
  fn save(self, lead: Staff, edit db: State, edit tx: Tx) -> ShownOnce {
    added = api_keys.add(
      edit tx,
      User.of_staff(lead).http_caller(),
      @label,
      @token,
      rights: :team(runner_team),
      max_keys: system.no_limit,
    )
    db.record_key(edit tx, :key_created, Named { id: added.id, name: @label })
    backend.show_once(@token)
  }
}

export mutation revoke(_: Staff, edit db: State, edit tx: Tx, id: Text) {
  saved = api_keys.list(tx.members, :team(runner_team)).first_where(it => it.id == id)
    else fail calls.not_found("That key has already been revoked.")
  api_keys.revoke(edit tx, :team(runner_team), id)
  db.record_key(edit tx, :key_revoked, Named { id, name: saved.label })
}
