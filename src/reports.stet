// What the test runner has reported, as the page shows it.
import server/backend { User }
import ./results { Verdict }
import ./state { State }

pub data Arrival { run: Text, at: Moment, matched: Int, unlisted: Int }

export query latest(user: User, db: State) -> Arrival? {
  (run, report) = try db.register(user).latest_report()
  Arrival { run, at: report.at, matched: report.counts.matched, unlisted: report.counts.unlisted }
}

pub data RunResult { key run: Text, at: Moment, verdict: Verdict }

// The oldest comes first.
export query results_of(user: User, db: State, test_id: Text) -> List<RunResult> {
  register = db.register(user)
  register.results_of(test_id)
    .map(saved => RunResult { run: register.run_of(saved), at: saved.at, verdict: saved.verdict })
}
