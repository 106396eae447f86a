import test_tabs { css, role }
import server/scenarios { becomes_true, kill, start }
import ./fixtures {
  Team, add_behavior, add_test, edit_test, editing, listed, put_report, report, sentences,
  skip_list_for, switch_off, verdicts,
}
import ./main { play }
import ./people_fixtures { developer }
import ./shop { open_shop }

with scenarios

test "a test is linked to each behavior once, and only to those that exist" {
  play(() => {
    ann = developer("Ann")
    (pay, search) = (add_behavior(ann, "Paying"), add_behavior(ann, "Searching"))
    card = add_test(ann, "pays by card", [copy pay, copy pay])
    ann.send(Server.catalog.link(card, [copy search, copy pay, copy search]))
    expect listed(ann, card).test.behaviors.map(it => it.name) == ["Paying", "Searching"]
    expect ann.send(Server.catalog.link(card, ["gone"])) fails e and e.kind is :not_found
    expect ann.send(Server.catalog.link(card, [pay])) fails e and e.kind is :invalid
    expect add_test(ann, "pays in cash", ["gone"]) fails e and e.kind is :not_found
  })
}

test "two tests can only share a name in different suites" {
  play(() => {
    ann = developer("Ann")
    _ = add_test(ann, "loads", [], "cart")
    expect add_test(ann, "Loads ", [], "Cart") fails e and e.field == "name"
    other = add_test(ann, "loads", [], "search")
    expect edit_test(ann, other, suite: "cart") fails e and e.field == "name"
  })
}

test "an edit from a screen that's out of date doesn't undo someone else's" {
  play(() => {
    (ann, bo) = (developer("Ann"), developer("Bo"))
    id = add_test(ann, "loads", [])
    late = editing(bo, id, name: "starts")
    edit_test(ann, id, name: "opens")
    expect bo.send(late) fails e and e.code == "changed_elsewhere"
    expect listed(bo, id).test.details.name == "opens"
  })
}

test "a test is added once, even if it's sent again after the server is killed" {
  play(() => {
    ann = developer("Ann")
    same_call = ann.with_header("idempotency-key", "k1")
    id = add_test(same_call, "loads", [])
    kill()
    start([])
    expect add_test(same_call, "loads", []) == id
    expect ann.send(Server.catalog.list(:all)).size == 1
  })
}

// ## Through the page

test "a developer adds a test, links it to a second behavior, and renames it" with test_tabs {
  play(() => {
    ann = developer("Ann")
    _ = add_behavior(ann, "Paying")
    _ = add_test(ann, "finds shoes", [add_behavior(ann, "Searching")])
    tab = ann.open_tab("/tests")
    tab.click("Add a test")
    tab.type("Name", "buys a hat")
    tab.type("Suite or file (optional)", "shop.spec")
    tab.type("Behaviors that it guards", "pay")
    tab.click(role(:option, "Paying"))
    tab.click("Add test")
    expect tab.texts(css("td .test-name")) == ["buys a hat", "finds shoes"]
    expect tab.texts(css("td .badge")) == ["Paying", "Searching"]
    tab.type("Search", "shop.spec")
    expect becomes_true(2s, () => tab.texts(css("td .test-name")) == ["buys a hat"])

    tab.click("buys a hat")
    tab.click("Link a behavior")
    tab.type("Behaviors that it guards", "ing")
    expect tab.texts(role(:option)) == ["Searching"]
    tab.click(role(:option, "Searching"))
    tab.click("Link")
    expect tab.texts(css(".links a, .links .badge")) == ["Paying", "Last guard", "Searching"]

    tab.click("Edit")
    tab.type("Name", "buys a cap")
    tab.click("Save")
    expect sentences(tab) == [
      "Ann edited the test buys a cap, which was called “buys a hat”",
      "Ann linked buys a hat to Searching",
      "Ann added the test buys a hat",
    ]
  })
}

test "a test that's moved to another suite keeps its results, and goes by its new line"
    with test_tabs {
  play(() => {
    Team { ann, runner, card, .. } = Team()
    report(runner, [("card", :passed)])
    tab = ann.open_tab("/tests/{card}")
    tab.click("Edit")
    tab.click("Save")
    expect tab.count(css("dialog")) == 0 and sentences(tab) == ["Ann added the test card"]
    tab.click("Edit")
    tab.type("Suite or file (optional)", "Shop")
    tab.click("Save")
    expect sentences(tab) == ["Ann edited the test card", "Ann added the test card"]

    expect switch_off(ann, card) is :done and skip_list_for(runner) == "Shop > card\n"
    second = """
      <testsuite>
        <testcase classname="shop" name="CARD"><failure/></testcase>
        <testcase classname="pay" name="card"/>
      </testsuite>
      """
    expect put_report(runner, "second", second).body == `{"matched":1,"unlisted":1}`
    expect verdicts(ann, card) == [:passed, :failed]
  })
}

test "the list gives each test's status, and how often it has been quarantined" with test_tabs {
  play(() => {
    tab = open_shop().tomas.open_tab("/tests")
    cells = tab.texts(css("td .test-name, td .status, td:nth-of-type(4)"))
    expect cells.chunks(3).map(row => row.join(" | ")) == [
      "pays with a saved card | Overdue | 2",
      "refunds part of an order | Overdue | 1",
      "applies a coupon | In quarantine | 1",
      "forgives a typo | In quarantine | 1",
      "refunds a whole order | In quarantine | 1",
      "buys from search to receipt | Waiting for the lead | 0",
      "filters by size and color | Working | 0",
      "signs in by a mailed link | Working | 0",
      "signs in with a password | Working | 0",
    ]
  })
}
