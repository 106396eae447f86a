// What the test runner has reported, as the page shows it.
import server/backend { User }
import ./results { Verdict }
import ./state { State }

pub data RunResult { key run: Text, at: Moment, verdict: Verdict }

// The oldest comes first.
export query results_of(user: User, db: State, test_id: Text) -> List<RunResult> {
  register = db.register(user)
  register.results_of(test_id)
    .map(saved => RunResult { run: register.run_of(saved), at: saved.at, verdict: saved.verdict })
}
