// The routes that a build job calls, with a key as its bearer token.
import server/backend
import server/http { Request, Response, SignedIn }
import server/verbs { Verbs }
import ./state { database }

// No other route accepts a key, and these accept nothing else.
pub fn add_routes(edit router: backend.Router) {
  router.with(http.Options { caller_kinds: ["team_key"] }, group => {
    group.read("GET /runner/skip-list", skip_list)
  })
}

fn skip_list(caller: SignedIn<Text>, request: Request) -> Response {
  runner = state.admit_runner(database.members(), caller)
  lines = database.read(request, db => db.skip_list(runner))
  http.text(200, lines.map(line => "{line}\n").join(""))
}
