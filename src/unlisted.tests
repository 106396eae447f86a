// The tests that a report has and the register doesn't.
import tasks
import test_tabs { css }
import extra/data_table { Query }
import server/scenarios { move_clock, stored_rows, wait }
import ./behaviors
import ./catalog
import ./fixtures {
  Team, add_test, listed, mixed_report, names_in, offered, put_report, report, seen, sentences,
  verdicts,
}
import ./main { play }
import ./removals
import ./reports

with scenarios

test "ticked tests are added at once, but one that was listed meanwhile is left as it is"
    with test_tabs {
  play(() => {
    Team { ann, bo, runner, paying, .. } = Team()
    _ = put_report(runner, "build-7", mixed_report)
    tab = ann.open_tab("/runner")
    expect names_in(tab) == ["cash", "gift"]
    expect tab.is_disabled("Add the ticked tests")
    tab.click("pay > cash")
    tab.click("pay > gift")
    tab.click("Add the ticked tests")
    tab.type("Behaviors that it guards", "pay")
    tab.click(css("[role=option]", text: "Paying"))
    gift = add_test(bo, "gift", [], "pay")
    wait(3s)
    tab.click("Add")

    expect tab.is_visible("Added 1 test. 1 was no longer on offer.")
    expect tab.is_visible("There are none to add.") and tab.is_disabled("Add the ticked tests")
    behavior = ann.send(Server.behaviors.one(paying))
    expect behavior.guard_count == 3 and behavior.tests[2].name == "cash"
    expect listed(ann, behavior.tests[2].id).test.details.suite == "pay"
    expect verdicts(ann, behavior.tests[2].id) == []
    expect listed(ann, gift).test.behaviors == []
    tab.visit("/history")
    expect sentences(tab)[..3]
      == ["Ann added the test cash", "Bo added the test gift", "Quality Lead created the key CI"]
  })
}

test "ticks are kept from one page or search to the next" with test_tabs {
  play(() => {
    Team { bo, runner, .. } = Team()
    names = List.filled_by(30, i => Text("Coupon {i.zero_pad(2)}"))
    report(runner, names.reversed().map(name => (name[..], :passed)))
    tab = bo.open_tab("/runner")
    expect names_in(tab) == names[..25]
    tab.click("pay > Coupon 03")
    tab.click("Next page")
    expect names_in(tab) == names[25..]
    tab.click("pay > Coupon 29")
    tab.type("Search", "17 PAY")
    wait(1s)
    expect names_in(tab) == ["Coupon 17"]
    tab.click("pay > Coupon 17")
    expect tab.is_visible("3 ticked")
    tab.click("Add the ticked tests")
    expect tab.is_visible("Coupon 03, Coupon 17, and Coupon 29")
    tab.click("Add")
    expect tab.is_visible("Added 3 tests.")
    expect bo.send(Server.catalog.list(:all))[2..].map(it => it.test.details.name).sorted()
      == ["Coupon 03", "Coupon 17", "Coupon 29"]
  })
}

test "a whole page can be ticked, and unticked" with test_tabs {
  play(() => {
    Team { bo, runner, .. } = Team()
    names = List.filled_by(30, i => Text("{i.zero_pad(2)}"))
    report(runner, names.map(name => (name[..], :passed)))
    tab = bo.open_tab("/runner")
    for undo in ["Untick this page", "Clear"] {
      tab.click("Tick this page")
      expect tab.is_checked("pay > 24") and tab.is_visible("25 ticked")
      tab.click(undo)
      expect not tab.is_checked("pay > 24") and tab.is_disabled("Add the ticked tests")
    }

    tab.click("Tick this page")
    tab.click("pay > 00")
    tab.click("Add the ticked tests")
    expect tab.is_visible("01, 02, 03, 04, 05, and 19 more")
    tab.click("Add")
    expect names_in(tab) == ["00", "25", "26", "27", "28", "29"]
  })
}

test "a test is offered for 168 hours after its latest report, and later forgotten" {
  play(() => {
    Team { ann, runner, .. } = Team()
    report(runner, [("cash", :passed), ("gift", :passed)])
    move_clock(1h)
    report(runner, [("cash", :skipped)])
    expect offered(ann, Query { sort: "reported_at" }) == ["gift", "cash"]
    expect offered(ann, Query { sort: "-name" }) == ["gift", "cash"]
    move_clock(167h - 1m)
    report(runner, [("card", :passed)])
    expect offered(ann) == ["cash", "gift"]
    move_clock(2m)
    expect offered(ann) == ["cash"]
    report(runner, [("card", :passed)])
    expect stored_rows("unlisted").size == 1
  })
}

test "a deleted test is only offered once it's reported again" {
  play(() => {
    Team { ann, runner, .. } = Team()
    report(runner, [("cash", :passed)])
    cash = add_test(ann, "cash", [], "pay")
    report(runner, [("cash", :passed)])
    _ = ann.send(Server.removals.delete(seen(ann, cash), "Replaced"))
    expect offered(ann) == []
    report(runner, [("cash", :passed)])
    expect offered(ann) == ["cash"]
  })
}

test "when two people add the same tests at once, each is added once" {
  play(() => {
    Team { ann, bo, runner, paying, .. } = Team()
    _ = put_report(runner, "build-7", mixed_report)
    (people, keys) =
      ([copy ann, bo], ann.send(Server.reports.unlisted(Query {})).rows.map(it => it.line))
    simulate(only: [], () => {
      adding = Server.reports.add_unlisted(keys + keys, [copy paying])
      expect tasks.map_index(2, i => people[i].send(adding)).sorted() == [0, 2]
      expect ann.send(Server.behaviors.one(paying)).guard_count == 4
    })
  })
}

test "nothing is added if a chosen behavior has gone, or if it was never reported" {
  play(() => {
    Team { ann, runner, paying, .. } = Team()
    _ = put_report(runner, "build-7", mixed_report)
    expect ann.send(Server.reports.add_unlisted(["pay > cash"], [paying, "gone"])) fails e
      and e.kind is :not_found
    expect ann.send(Server.reports.add_unlisted(["pay > visa", "w".repeat(100_000)], [])) == 0
    expect offered(ann) == ["cash", "gift"]
  })
}
