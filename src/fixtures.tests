// Short ways for a scene to set up the register, and to read it back. Its people come from
// people_fixtures.tests.
import calls { Edit, ExportCall, Seen }
import test_tabs { BrowserTab, css }
import time { Date }
import extra/data_table { Query }
import server/scenarios { Reply, TestClient, as_user }
import ./behaviors { BehaviorDetails }
import ./catalog
import ./junit { Ending }
import ./keys
import ./merges { Merge, Side }
import ./people_fixtures { developer, signed_in }
import ./removals
import ./reports
import ./requests { Approval }
import ./results { Verdict }
import ./shown { ListedTest, Status, Test, TestDetails }
import ./state { Outcome }

// ## Registers to start from

// Ann and Bo are developers, and Paying has the tests "card" and "wallet", in the suite "pay".
pub data Team {
  ann: TestClient,
  bo: TestClient,
  lead: TestClient,
  runner: TestClient,
  paying: Text,
  card: Text,
  wallet: Text,
}

pub fn Team.new() -> Team {
  (ann, bo, lead) = (developer("Ann"), developer("Bo"), signed_in("lead"))
  paying = add_behavior(ann, "Paying")
  card = add_test(ann, "card", [copy paying], "pay")
  wallet = add_test(ann, "wallet", [copy paying], "pay")
  Team { ann, bo, runner: new_runner(lead), lead, paying, card, wallet }
}

// The team's register once it has grown. All its tests are in the suite "pay", and they guard:
//
//   amex     nothing
//   card     Paying and Refunds
//   visa     Paying and Saving cards
//   wallet   Paying
pub data Pay { team: Team, refunds: Text, saving: Text, amex: Text, visa: Text }

pub fn Pay.new() -> Pay {
  team = Team()
  (refunds, saving) = (add_behavior(team.ann, "Refunds"), add_behavior(team.ann, "Saving cards"))
  team.ann.send(Server.catalog.link(team.card, [copy refunds]))
  amex = add_test(team.ann, "amex", [], "pay")
  visa = add_test(team.ann, "visa", [copy team.paying, copy saving], "pay")
  Pay { team, refunds, saving, amex, visa }
}

// ## Changing the register

pub fn add_behavior(client: TestClient, name: Str, area: Str = "") -> Text {
  client.send(Server.behaviors.add(BehaviorDetails { name, area }))
}

pub fn add_test(client: TestClient, name: Str, behavior_ids: List<Text>, suite: Str = "") -> Text {
  client.send(Server.catalog.add(TestDetails { name, suite }, behavior_ids))
}

// Lists tests of these names in the suite "pay", with no behaviors. It's quick even for thousands.
pub fn add_many(team: Team, names: [Text]) {
  report(team.runner, names.map(name => (name[..], :passed)))
  match_keys = names.map(name => Text("pay > {name}"))
  expect team.ann.send(Server.reports.add_unlisted(match_keys, [])) == names.size
}

// The call that edits a test, as the client sees it now. What isn't given stays as it is.
pub fn editing(
  client: TestClient,
  id: Str,
  name: Str? = none,
  suite: Str? = none,
) -> ExportCall<TestDetails> {
  was = listed(client, id).test.details
  edited = TestDetails { name: name else was.name, suite: suite else was.suite }
  Server.catalog.update(id, Edit.of(was, edited))
}

pub fn edit_test(client: TestClient, id: Str, name: Str? = none, suite: Str? = none) {
  _ = client.send(editing(client, id, name: name, suite: suite))
}

// A scene starts on March 1, 2027. The day may run on into another month.
pub fn march(day: Int) -> Date {
  Date { year: 2027, month: 3, day: 1 }.plus_days(day - 1) else panic("that's too far off")
}

// `until` is a day in March.
pub fn switch_off(
  client: TestClient,
  id: Str,
  until: Int = 8,
  reason: Str = "Times out",
) -> Outcome {
  client.send(Server.removals.quarantine(id, reason, march(until)))
}

// The call that approves a test's request, as the client sees it now.
pub fn approving(client: TestClient, id: Str, note: Str = "") -> ExportCall<()> {
  ListedTest { test, would_unguard, .. } = listed(client, id)
  Server.requests.approve(Seen.of(Approval { test, would_unguard }), note)
}

// The call that merges two tests, as the client sees them now.
pub fn merging(client: TestClient, duplicate_id: Str, kept_id: Str) -> ExportCall<()> {
  (duplicate, kept) =
    (side_of(listed(client, duplicate_id).test), side_of(listed(client, kept_id).test))
  Server.merges.merge(Seen.of(Merge { duplicate, kept }))
}

pub fn side_of(test: Test) -> Side {
  Side { id: test.id, details: test.details, behaviors: test.behaviors }
}

// ## Reading it back

pub fn listed(client: TestClient, id: Str) -> ListedTest { client.send(Server.catalog.one(id)) }

pub fn status(client: TestClient, id: Str) -> Status { listed(client, id).status }

pub fn seen(client: TestClient, id: Str) -> Seen<Test> { Seen.of(listed(client, id).test) }

// The names of a test's behaviors, in order.
pub fn links_of(client: TestClient, id: Str) -> List<Text> {
  listed(client, id).test.behaviors.map(it => it.name).sorted()
}

pub fn verdicts(client: TestClient, test_id: Str) -> List<Verdict> {
  client.send(Server.reports.results_of(test_id)).map(result => result.verdict)
}

// The names of the unlisted tests that the Runner screen would offer.
pub fn offered(client: TestClient, query: Query = Query {}) -> List<Text> {
  client.send(Server.reports.unlisted(query)).rows.map(test => test.name)
}

// ## Reading a screen

// The history's lines, newest first.
pub fn sentences(tab: BrowserTab) -> List<Text> { tab.texts(css(".timeline .sentence")) }

// The names of the tests in a table.
pub fn names_in(tab: BrowserTab) -> List<Text> { tab.texts(css("td .test-name")) }

// ## The test runner

// Returns a client that has nothing but a new key.
pub fn new_runner(lead: TestClient, label: Str = "CI") -> TestClient {
  as_user("runner").with_header("authorization", "Bearer {lead.send(Server.keys.create(label))}")
}

pub fn skip_list_for(runner: TestClient) -> Text {
  reply = runner.get("/runner/skip-list")
  expect reply.status() == 200

  // Stet's server gives an empty body no type.
  expect reply.body.is_empty() or reply.header("content-type") == "text/plain; charset=utf-8"
  reply.body
}

pub fn put_report(runner: TestClient, run: Str, report: Str) -> Reply {
  runner.with_header("content-type", "application/xml")
    .call_with_bytes("PUT", "/runner/runs/{run}", report)
}

// Sends a report under a new RUN.
pub fn report(runner: TestClient, entries: [(Str, Ending)]) {
  expect put_report(runner, "build-{Random.below(1 << 50)}", report_of(entries)).status() == 200
}

// Each entry is a name in the suite "pay".
pub fn report_of(entries: [(Str, Ending)]) -> Text {
  cases = entries.map(((name, ending)) => {
    "<testcase classname='pay' name='{name}'>{child_for(ending)}</testcase>"
  })

  "<testsuite>{cases.join("")}</testsuite>"
}

table child_for(ending: Ending) -> Str {
  :passed  => ""
  :skipped => "<skipped/>"
  :flaky   => "<flakyFailure/>"
  :failed  => "<failure/>"
}

pub const mixed_report = """
  <testsuites><testsuite name="all">
    <testcase classname="PAY" name=" Card "><failure message="timed out"/></testcase>
    <testcase classname="pay" name="card"><system-out>ok</system-out></testcase>
    <testcase name="pay &gt; wallet"><error/></testcase>
    <testcase classname="pay" name="wallet"><skipped/></testcase>
    <testsuite name="inner"><testcase classname="pay" name="cash"/></testsuite>
    <testcase classname="pay" name="gift"><skipped/></testcase>
    <testcase classname="pay" name=" "/>
  </testsuite></testsuites>
  """
