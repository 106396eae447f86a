// The page's routes for what the test runner has reported. Reports come in at runner.stet.
import fields
import text_search
import extra/data_table { Query, ServerPage }
import server/backend { Now, Tx, User }
import ./results { Verdict }
import ./state { State }

pub data Arrival { run: Text, at: Moment, matched: Int, unlisted: Int }

export query latest(user: User, db: State) -> Arrival? {
  (run, report) = try db.register(user).latest_report()
  Arrival { run, at: report.at, matched: report.counts.matched, unlisted: report.counts.unlisted }
}

pub data RunResult { key run: Text, at: Moment, verdict: Verdict }

// The oldest comes first.
export query results_of(user: User, db: State, test_id: Text) -> List<RunResult> {
  register = db.register(user)
  register.results_of(test_id)
    .map(saved => RunResult { run: register.run_of(saved), at: saved.at, verdict: saved.verdict })
}

// `line` is its match key, and not its line in the skip list. Callers know the field by that name.
pub data UnlistedTest { key line: Text, name: Text, suite: Text, reported_at: Moment }

pub UnlistedTest is fields.Fields

// One report can have hundreds of thousands, so the server searches them, and sends a page.
export query unlisted(user: User, db: State, now: Now, query: Query) -> ServerPage<UnlistedTest> {
  var found = db.register(user).unlisted(now)
  words = query.search_words()
  found.retain(((key, _)) => words.all(word => text_search.contains(key, word)))
  order = query.order("name")
  if order.field == "reported_at" { found.sort_by(((_, test)) => test.reported_at) }
  if order.is_descending { found.reverse() }

  ServerPage { rows, total, .. } = query.page_of(found)
  ServerPage {
    rows: rows.map(((key, saved)) => UnlistedTest {
      line: key,
      name: saved.spelling.name,
      suite: saved.spelling.suite,
      reported_at: saved.reported_at,
    }),
    total,
    query,
  }
}

// `lines` has the `line` of each UnlistedTest to add, which is its match key.
// Returns how many were added. One that has been listed meanwhile is left as it is.
export mutation add_unlisted(
  user: User,
  edit db: State,
  edit tx: Tx,
  lines: List<Text>,
  behavior_ids: List<Text>,
) -> Int {
  state.check_on_team(user)
  db.add_unlisted(edit tx, lines, behavior_ids)
}
