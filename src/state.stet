// What the server saves. The register's tables are private to this module, so that no query can
// read them without asking state/access.stet. The files in state/ are its parts, and have no
// routes.
part state/accepting_reports
part state/access
part state/changes
part state/conditions
part state/for_claims
part state/guards
part state/listing
part state/marking
part state/merging
part state/reads
part state/rules
part state/team
part state/transitions
part state/true_events

import calls
import error
import time { Date }
import unicode
import server/api_keys
import server/backend { ServerZone, User }
import server/http
import server/members { Members }
import server/saved_state { Tx }
import server/store
import ../share/test_names { full_name }
import ../share/visibility { is_visible }
import ./account
import ./dates
import ./events { Action, Event, EventIndexes, Named }
import ./marks { Mark, longest_silence, marks_for }
import ./results {
  Counts, Report, ReportIndexes, Reported, Result, Run, Unlisted, UnlistedIndexes, Verdict,
  offered_for, with_result,
}
import ./roles { Role }
import ./rows { Behavior, Group, Name, Note, Quarantine, Reason, Removal, Request, Test, UserName }

pub type State {
  // By user id. Show these to others, and not email addresses.
  pub names: store.Table<Text, UserName, store.InMemory, NameIndexes> = store.Table(),
  behaviors: store.Table<Text, Behavior, store.InMemory, BehaviorIndexes> = store.Table(),
  tests: store.Table<Text, Test, store.InMemory, TestIndexes> = store.Table(),
  history: store.Table<Text, Event, store.InMemory, EventIndexes> = store.Table(),
  reports: store.Table<Text, Report, store.InMemory, ReportIndexes> = store.Table(),  // by RUN
  results: store.Table<Text, List<Result>> = store.Table(),  // by the test's id
  // by match key
  unlisted: store.Table<Text, Unlisted, store.InMemory, UnlistedIndexes> = store.Table(),
}

pub State is store.Tables

// This isn't a unique index, since a newcomer may have any name, and older data may have a clash.
pub data NameIndexes { name: store.Index<Text> }

pub NameIndexes is store.Indexes<Text, UserName> {
  fn add_keys(edit self, _id: Text, name: UserName) { @name.add(unicode.name_key(name)) }
}

pub data BehaviorIndexes { name: store.Index<Text> }

pub BehaviorIndexes is store.Indexes<Text, Behavior> {
  fn add_keys(edit self, _id: Text, behavior: Behavior) {
    @name.add_unique(unicode.name_key(behavior.name))
  }
}

// `linked` finds all of a behavior's tests, and `guarding` finds those that are switched on.
pub data TestIndexes {
  name: store.Index<(Text, Text)>,
  // This isn't a unique index, since older data may have a clash, which would stop a start.
  match_key: store.Index<Text>,
  linked: store.Index<Text>,
  guarding: store.Index<Text>,
  asked_at: store.Index<Moment>,
  due: store.Index<Date>,
}

pub TestIndexes is store.Indexes<Text, Test> {
  fn add_keys(edit self, _id: Text, test: Test) {
    claim every id: Text {
      @linked.has(id) == ((old @linked).has(id) or test.behavior_ids.has(id))
    }

    claim every id: Text {
      @guarding.has(id) == ((old @guarding).has(id) or test.guards(id))
    }

    claim every key: Text {
      @match_key.has(key) == ((old @match_key).has(key) or key == test.match_key())
    }

    @name.add_unique((unicode.name_key(test.suite), unicode.name_key(test.name)))
    @match_key.add(test.match_key())
    if test.standing is :waiting(request) { @asked_at.add(request.asked_at) }
    if test.standing is :quarantined(quarantine) { @due.add(quarantine.due) }
    for behavior_id in test.behavior_ids {
      @linked.add(behavior_id)
      if not test.is_quarantined() { @guarding.add(behavior_id) }
    }
  }
}

pub const database = saved_state.Database<State>.new()

// Users sign in with an email address that they've shown is theirs. Their session is in a cookie.
pub const store_options: saved_state.Options = saved_state.Options {
  members: members.Options {
    token_transport: :cookie,
    names: :confirmed_emails,
    top_role: Role.lead.rank(),  // A lead who leaves can then be removed by another.
  },
}
