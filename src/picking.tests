// Picking behaviors, in each form that has "Behaviors that it guards".
import test_tabs { BrowserTab, css, role }
import server/scenarios { TestClient }
import ./behaviors
import ./catalog
import ./fixtures { add_test, listed }
import ./main { play }
import ./marks { report }
import ./runner { FourTests }

with scenarios

const field = "Behaviors that it guards"
const plea = "Pick a behavior from the list, or clear the text."

fn pick(tab: BrowserTab, name: Str) {
  tab.type(field, name)
  tab.click(role(:option, name))
}

// Returns none if there's no such test.
fn links_of(client: TestClient, name: Str) -> List<Text>? {
  found = try client.send(Server.catalog.list(:all)).first_where(it => it.test.details.name == name)
  found.test.behaviors.map(it => it.name).sorted()
}

test "ticked tests aren't added while a behavior is typed but not picked" with test_tabs {
  play(() => {
    FourTests { team, refunds, .. } = FourTests()
    report(team.runner, [("cash", :passed), ("gift", :passed)])
    tab = team.ann.open_tab("/runner")
    for label in ["pay > cash", "pay > gift", "Add the ticked tests"] { tab.click(label) }
    tab.type(field, "Refunds")
    if each(false, true) { tab.press("tab") }
    tab.click("Add")
    expect team.ann.send(Server.catalog.list(:all)).size == 4
    expect tab.has_text(css("dialog"), plea) and tab.value(field) == "Refunds"

    tab.click(field)
    tab.click(role(:option, "Refunds"))
    tab.click("Add")
    expect team.ann.send(Server.behaviors.one(refunds)).guard_count == 3
  })
}

test "nor is a test added or linked then, even if other behaviors are picked" with test_tabs {
  play(() => {
    ann = FourTests().team.ann
    tab = ann.open_tab("/tests")
    tab.click("Add a test")
    tab.type("Name", "bank")
    pick(tab, "Paying")
    tab.type(field, "Ref")
    tab.click("Add test")
    expect links_of(ann, "bank") is none
    expect tab.has_text(css("dialog"), plea)
    expect tab.value("Name") == "bank" and tab.is_visible("Remove: Paying")
    tab.type(field, "")
    tab.click("Add test")
    expect links_of(ann, "bank") == ["Paying"]

    tab.click("bank")
    tab.click("Link a behavior")
    pick(tab, "Refunds")
    tab.type(field, "x")
    tab.click("Link")
    expect links_of(ann, "bank") == ["Paying"] and tab.has_text(css("dialog"), plea)
  })
}
