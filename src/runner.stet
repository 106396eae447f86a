// The routes that a build job calls, with a key as its bearer token.
import error
import json
import sha256
import server/backend
import server/http { Request, Response, SignedIn }
import server/rules
import server/verbs { Verbs }
import ./junit
import ./results { Counts, Report, Reported, Run }
import ./state { database }

const report_limits = http.Options { max_body: 10_000_000 }

// No other route accepts a key, and these accept nothing else.
pub fn add_routes(edit router: backend.Router) {
  router.with(http.Options { caller_kinds: ["team_key"] }, group => {
    group.read("GET /runner/skip-list", skip_list)
    group.with(report_limits, it => it.write("PUT /runner/runs/*", take_report))
  })
}

fn skip_list(caller: SignedIn<Text>, request: Request) -> Response {
  runner = state.admit_runner(database.members(), caller)
  lines = database.read(request, db => db.skip_list(runner))
  http.text(200, lines.map(line => "{line}\n").join(""))
}

// The path ends in `*`, so that a RUN that's empty or has a slash is told why it's refused.
pub fn take_report(
  caller: SignedIn<Text>,
  request: Request,
  rest: http.Rest,
  body: http.Body,
) -> Response {
  runner = state.admit_runner(database.members(), caller)
  run = Run.of(rest.text)
    else fail error.bad_request("RUN is 1 to 100 ASCII letters, digits, hyphens or underscores.")
  digest = request.compute(() => sha256.sha256(body.bytes))
  if database.state().accepted(runner, run) is some(earlier) { return reply(earlier, digest) }

  match request.compute(() => read_report(body.bytes)) {
    :unreadable(reason) => http.json(400, json.fill(`{"error":?}`, reason))
    // Its RUN tells a repeat, so an idempotency key has nothing to add.
    :tests(tests) => database.write(
      request,
      rules.caller(caller).ignore_idempotency_key(),
      (db, tx) => reply(db.accept_report(runner, tx.now, run, digest, tests), digest),
    )
  }
}

type Reading = tests(Map<Text, Reported>) | unreadable(Text)

fn read_report(bytes: [u8]) -> Reading {
  entries = junit.entries(bytes) catch e { return :unreadable(e.reason) }
  :tests(results.by_match_key(entries))
}

// `accepted` is the report that has the RUN, and `digest` is that of the one that was just sent.
fn reply(accepted: Report, digest: [u8; 32]) -> Response {
  if accepted.digest != digest {
    fail error.conflict("Another report has already been accepted under this RUN.")
  }

  Counts { matched, unlisted } = accepted.counts
  http.json(200, json.fill(`{"matched":?,"unlisted":?}`, matched, unlisted))
}
