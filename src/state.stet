// What the server saves. The register's tables are private to this module and its parts, so that
// no query can read them without asking access.stet.
part access
part changes
part rules

import calls
import unicode
import server/backend { User }
import server/members
import server/saved_state { Tx }
import server/store
import ./roles { Role }
import ./rows { Behavior, UserName }

pub type State {
  // By user id. Show these to others, and not email addresses.
  pub names: store.Table<Text, UserName> = store.Table(),
  behaviors: store.Table<Text, Behavior, store.InMemory, BehaviorIndexes> = store.Table(),
}

pub State is store.Tables

pub data BehaviorIndexes { name: store.Index<Text> }

pub BehaviorIndexes is store.Indexes<Text, Behavior> {
  fn add_keys(edit self, _id: Text, behavior: Behavior) {
    @name.add_unique(unicode.name_key(behavior.name))
  }
}

pub const database = saved_state.Database<State>.new()

// Users sign in with an email address that they've shown is theirs. Their session is in a cookie.
pub const store_options: saved_state.Options = saved_state.Options {
  members: members.Options {
    token_transport: :cookie,
    names: :confirmed_emails,
    top_role: Role.lead.rank(),  // A lead who leaves can then be removed by another.
  },
}
