import test_tabs { BrowserTab, css }
import time
import server/scenarios { TestClient, checkpoint, move_clock, wait }
import ./behaviors { Totals }
import ./fixtures {
  Pay, Team, add_behavior, add_test, approving, edit_test, listed, mixed_report, names_in,
  put_report, report, seen, skip_list_for, status, switch_off, verdicts,
}
import ./junit { Ending }
import ./main { play }
import ./people_fixtures { signed_in }
import ./removals

with scenarios

fn repeat(runner: TestClient, times: Int, name: Str, ending: Ending) {
  for _ in 0..times { report(runner, [(name, ending)]) }
}

fn marks_of(client: TestClient, id: Str) -> List<Mark> { listed(client, id).marks }

test "one flaky result marks a test, and one failure doesn't" {
  play(() => {
    Team { ann, runner, card, wallet, .. } = Team()
    _ = put_report(runner, "build-7", mixed_report)
    expect marks_of(ann, card) == [:flaky] and marks_of(ann, wallet) == []
  })
}

test "a test is Flaky from its third switch, until the first of them is no longer kept"
    with test_tabs {
  play(() => {
    Team { ann, runner, card, .. } = Team()
    for ending in [Ending.passed, :failed, :failed, :passed] { report(runner, [("card", ending)]) }
    expect marks_of(ann, card) == []
    report(runner, [("card", :failed)])
    expect marks_of(ann, card) == [:flaky]
    repeat(runner, 17, "card", :passed)
    tab = ann.open_tab("/tests/{card}")
    expect tab.texts(css(".marks .badge")) == ["Flaky"]
    report(runner, [("card", :passed)])
    tab.reload()
    expect tab.texts(css(".marks .badge")) == []
    expect tab.count(css(".results li")) == 20 and tab.count(css(".strip > span")) == 20
  })
}

test "ten passes in quarantine make a test Ready to return, even under a new name" with test_tabs {
  play(() => {
    Team { ann, bo, runner, card, .. } = Team()
    repeat(runner, 10, "card", :passed)
    _ = switch_off(ann, card, until: 2)
    expect marks_of(ann, card) == []
    repeat(runner, 9, "card", :passed)
    report(runner, [("card", :skipped)])
    expect marks_of(ann, card) == []

    edit_test(ann, card, name: "visa")
    wait(48h)
    report(runner, [("visa", :passed)])
    expect ann.open_tab("/quarantine").texts(css("td .marks .badge")) == ["Ready to return"]
    expect status(ann, card) is :overdue and skip_list_for(runner) == "pay > visa\n"

    report(runner, [("visa", :passed), ("visa", :failed)])
    expect marks_of(ann, card) == []
    bo.send(Server.removals.restore(seen(bo, card), ""))
    expect marks_of(ann, card) == [] and verdicts(ann, card).size == 20
  })
}

test "a test that waited for the lead only counts its passes from the approval" {
  play(() => {
    Team { ann, lead, runner, card, wallet, .. } = Team()
    _ = switch_off(ann, wallet)
    expect switch_off(ann, card) is :sent_to_lead
    report(runner, [("card", :passed), ("card", :failed)])
    repeat(runner, 10, "card", :passed)
    expect marks_of(ann, card) == [:flaky]
    lead.send(approving(lead, card))
    repeat(runner, 9, "card", :passed)
    expect marks_of(ann, card) == []
    report(runner, [("card", :passed)])
    expect marks_of(ann, card) == [:ready_to_return]
  })
}

test "results from before a restore don't count, even if the clock is set back" {
  play(() => {
    Team { ann, runner, card, .. } = Team()
    _ = switch_off(ann, card)
    report(runner, [("card", :passed), ("card", :failed)])
    move_clock(-1h)
    ann.send(Server.removals.restore(seen(ann, card), ""))
    expect marks_of(ann, card) == []
    move_clock(-1h)
    report(runner, [("card", :passed), ("card", :failed)])
    expect marks_of(ann, card) == [:flaky]
  })
}

test "Not running takes more than 168 hours" {
  expect marks_for(false, [], 168h) == [] and marks_for(false, [], 168h + 1ms) == [:not_running]
}

test "a test that's added or restored has its own 168 hours" {
  play(() => {
    Team { ann, runner, card, wallet, .. } = Team()
    report(runner, [("card", :passed)])
    _ = switch_off(ann, card)
    move_clock(100h)
    cash = add_test(ann, "cash", [])
    move_clock(10h)
    ann.send(Server.removals.restore(seen(ann, card), ""))
    for (hours, expected) in [(57, 0), (2, 1), (98, 1), (2, 2), (8, 2), (2, 3)] {
      move_clock(1h * hours)
      are_marked =
        [copy wallet, copy cash, copy card].map(id => marks_of(ann, id) == [:not_running])
      expect are_marked == List.filled_by(3, i => i < expected)
    }
  })
}

// Moves the clock on to this time, and signs Ann in again, since a session only lasts 30 days.
fn ann_at(when: Str) -> TestClient {
  target = time.parse("2027-{when}:00Z") else panic("that isn't a time")
  move_clock(Duration.from_ms(target.ms() - checkpoint().at))
  signed_in("ann")
}

const warning = "No guard is running"

test "a behavior whose guards are all Not running says so, and still counts as guarded"
    with test_tabs {
  play(() => {
    Team { runner, paying, card, wallet, .. } = Team()
    var ann = ann_at("03-31T09:00")
    expect marks_of(ann, card) == [] and marks_of(ann, wallet) == []
    ann = ann_at("04-01T09:00")
    report(runner, [("card", :passed), ("wallet", :skipped)])
    ann = ann_at("04-03T09:00")
    report(runner, [("card", :failed)])

    ann = ann_at("04-08T08:59")
    expect marks_of(ann, card) == [] and marks_of(ann, wallet) == []
    ann = ann_at("04-08T09:01")
    expect marks_of(ann, card) == [] and marks_of(ann, wallet) == [:not_running]
    expect not ann.send(Server.behaviors.one(paying)).is_idle

    ann = ann_at("04-10T09:01")
    expect marks_of(ann, card) == [:not_running] and marks_of(ann, wallet) == [:not_running]
    (overview, screen) = (ann.open_tab("/"), ann.open_tab("/behaviors/{paying}"))
    expect overview.has_text(css("[data-cover=guarded] .behavior"), warning)
    expect overview.texts(css(".stats dt"))[..3]
      == ["Unguarded", "One guard left", "No guard running"]
    expect overview.texts(css(".stats dt + dd")) == ["0", "0", "1", "0", "0"]
    expect screen.is_visible(warning) and screen.texts(css(".tally")) == ["2 of 2 tests working"]

    expect switch_off(ann, wallet, until: 50) is :done
    expect marks_of(ann, wallet) == []
    report(runner, [("card", :skipped), ("wallet", :passed)])
    wait(3s)
    expect overview.is_visible(warning) and screen.is_visible(warning)
    report(runner, [("card", :failed)])
    wait(3s)
    expect not overview.is_visible(warning) and not screen.is_visible(warning)
    expect overview.texts(css(".stats dt + dd")) == ["0", "1", "0", "0", "0"]
  })
}

test "a behavior that's unguarded isn't also said to have no guard running" {
  play(() => {
    Team { ann, lead, runner, card, wallet, .. } = Team()
    _ = add_behavior(ann, "Refunds")
    report(runner, [("card", :passed)])
    move_clock(169h)
    _ = switch_off(ann, wallet, until: 20)
    expect switch_off(ann, card, until: 20) is :sent_to_lead
    expect ann.send(Server.behaviors.list()).map(it => it.is_idle) == [true, false]
    lead.send(approving(lead, card))
    expect ann.send(Server.behaviors.totals()) is Totals { unguarded: 2, idle: 0, .. }
  })
}

// The color that the style sheet gives each of these, which have to be siblings.
fn colors_of(tab: BrowserTab, selector: Str) -> List<Text> {
  List.filled_by(tab.count(css(selector)), i => {
    part = "{selector}:nth-child({i + 1})"
    if tab.count(css("{part}.not-running")) > 0 { return "gray" }
    status = tab.attribute(css(part), "data-status")
    if status == "working" or status == "waiting" { "green" } else { "hollow" }
  })
}

test "a guard that's Not running is gray in a behavior's bar, and is still counted" with test_tabs {
  play(() => {
    Pay { team: Team { ann, runner, paying, .. }, refunds, visa, .. } = Pay()
    report(runner, [("card", :passed), ("visa", :passed), ("wallet", :passed)])
    move_clock(96h)
    report(runner, [("wallet", :passed)])
    move_clock(96h)

    tab = ann.open_tab("/")
    (of_paying, of_refunds) = (card_of(paying), card_of(refunds))
    expect colors_of(tab, "{of_paying} .segments span") == ["green", "gray", "gray"]
    expect tab.texts(css("{of_paying} :is(.tally, .outlook *)")) == ["3 of 3 tests working"]
    expect colors_of(tab, "{of_refunds} .segments span") == ["gray"]
    expect tab.texts(css("{of_refunds} :is(.tally, .outlook *)"))
      == ["1 of 1 test working", warning]
    expect tab.texts(css(".legend small")) == ["Working", "Not running", "In quarantine", "Overdue"]
    expect colors_of(tab, ".legend small:nth-child(2) span") == ["gray"]

    // A test that's waiting is still a guard, and one in quarantine isn't.
    expect switch_off(ann, visa, until: 20) is :sent_to_lead
    _ = switch_off(ann, add_test(ann, "cash", [copy paying], "pay"), until: 20)
    tab.visit("/behaviors/{paying}")
    expect colors_of(tab, ".segments span") == ["green", "gray", "gray", "hollow"]
    expect tab.attribute(css(".segments [data-status=waiting]"), "data-tip")
      == "visa: Waiting for the lead, but not running"
  })
}

fn card_of(behavior_id: Str) -> Text { ".behavior:has([href='/behaviors/{behavior_id}'])" }

test "every table shows the marks, and the Tests screen filters by each" with test_tabs {
  play(() => {
    Team { ann, runner, paying, wallet, .. } = Team()
    for name in ["cash", "gift", "visa"] { _ = add_test(ann, name, [], "pay") }
    report(runner, [("card", :passed), ("card", :failed)])
    _ = switch_off(ann, wallet, until: 20)
    move_clock(169h)
    repeat(runner, 10, "wallet", :passed)
    report(runner, [("cash", :passed), ("cash", :failed), ("visa", :passed)])

    tab = ann.open_tab("/behaviors/{paying}")
    expect tab.texts(css("td .test-name, td .marks .badge"))
      == ["wallet", "Ready to return", "card", "Flaky", "Not running"]

    tab.visit("/tests")
    expect tab.count(css("td .marks .badge")) == 5
    tab.click(css("button", text: "Marks"))
    tab.click("Flaky")
    expect names_in(tab) == ["card", "cash"]
    tab.click("Not running")
    expect names_in(tab) == ["card", "cash", "gift"]
    tab.click("Flaky")
    expect names_in(tab) == ["card", "gift"]
    tab.click("Not running")
    tab.click("Ready to return")
    expect names_in(tab) == ["wallet"]
  })
}

// ## Other ways to write a retry, or a test that's switched off

test "a test that passed on a retry is Flaky" {
  play(() => {
    Pay { team: Team { ann, runner, card, wallet, .. }, amex, visa, .. } = Pay()
    retried = """
      <testsuite>
        <testcase classname="pay" name="wallet"><flakyFailure/></testcase>
        <testcase classname="pay" name="visa"><flakyError/></testcase>
        <testcase classname="pay" name="visa"/>
        <testcase classname="pay" name="amex"><failure/><flakyFailure/></testcase>
        <testcase classname="pay" name="card" status="notrun"/>
      </testsuite>
      """
    expect put_report(runner, "build-1", retried).body == `{"matched":4,"unlisted":0}`
    for id in [wallet, visa] {
      expect verdicts(ann, id) == [:flaky] and marks_of(ann, id) == [:flaky]
    }

    expect verdicts(ann, amex) == [:failed] and verdicts(ann, card) == []
  })
}

test "a test whose status says that it wasn't run comes to be Not running" with test_tabs {
  play(() => {
    Pay { team: Team { ann, runner, card, wallet, .. }, refunds, amex, visa, .. } = Pay()
    disabled = """
      <testsuite>
        <testcase classname="pay" name="card" status="notrun"/>
        <testcase classname="pay" name="amex" status="disabled"/>
        <testcase classname="pay" name="visa" status="run"/>
        <testcase classname="pay" name="wallet" status="notrun"><error/></testcase>
      </testsuite>
      """
    for run in ["march-1", "march-5"] {
      expect put_report(runner, run, disabled).status() == 200
      move_clock(24h * 4)
    }

    for id in [card, amex] {
      expect verdicts(ann, id) == [] and marks_of(ann, id) == [:not_running]
    }

    expect verdicts(ann, visa) == [:passed, :passed] and verdicts(ann, wallet) == [:failed, :failed]
    tab = ann.open_tab("/behaviors/{refunds}")
    expect tab.is_visible(warning)
    expect tab.texts(css(".tally")) == ["1 of 1 test working"]
  })
}
