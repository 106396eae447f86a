// Sending reports: what's counted, what's refused, and that each counts once.
import tasks
import test_tabs { css }
import server/scenarios { kill, move_clock, start, stored_rows, wait }
import ./behaviors
import ./catalog
import ./fixtures {
  Team, add_test, mixed_report, new_runner, put_report, report_of, seen, verdicts,
}
import ./history
import ./main { play }
import ./people_fixtures { joined }
import ./removals

with scenarios

const two_of_each = `{"matched":2,"unlisted":2}`

test "a report gives each listed test one result, and changes nothing else" {
  play(() => {
    Team { ann, runner, paying, card, wallet, .. } = Team()
    history_before = ann.send(Server.history.page(:everything, ""))
    reply = put_report(runner, "build-7", mixed_report)
    expect reply.status() == 200 and reply.body == two_of_each
    expect verdicts(ann, card) == [:flaky] and verdicts(ann, wallet) == [:failed]
    expect ann.send(Server.behaviors.one(paying)).guard_count == 2
    expect ann.send(Server.catalog.list(:all)).size == 2
    expect ann.send(Server.history.page(:everything, "")) == history_before
  })
}

test "a RUN that's sent again gets its first reply, or 409, and changes nothing" {
  play(() => {
    Team { ann, lead, runner, card, .. } = Team()
    runners = [copy runner, new_runner(lead, "Spare")]
    replies = simulate(
      only: [],
      () => tasks.map_index(2, i => put_report(runners[i], "build-7", mixed_report)),
    )
    expect replies.all(reply => reply.body == two_of_each)

    cash = add_test(ann, "cash", [], "pay")
    kill()
    start([])
    expect put_report(runner, "build-7", mixed_report).body == two_of_each
    for other in [report_of([("card", :passed)]), "{mixed_report}\n", "<broken"] {
      expect put_report(runner, "build-7", other).status() == 409
    }

    expect verdicts(ann, card) == [:flaky] and verdicts(ann, cash) == []
  })
}

test "of two different reports under one RUN at once, just one counts" {
  play(() => {
    Team { ann, runner, card, wallet, .. } = Team()
    sent = [report_of([("card", :passed)]), report_of([("wallet", :passed)])]
    simulate(only: [], () => {
      statuses = tasks.map_index(2, i => put_report(runner, "build-7", sent[i]).status())
      expect (statuses, verdicts(ann, card).size, verdicts(ann, wallet).size) is ([200, 409], 1, 0)
        | ([409, 200], 0, 1)
    })
  })
}

test "a report counts whole and once, even if the server crashes or its disk fails" {
  play(() => {
    Team { ann, runner, card, wallet, .. } = Team()
    first = simulate(() => put_report(runner, "build-7", mixed_report))
    saved = verdicts(ann, card) + verdicts(ann, wallet)
    expect saved == [:flaky, :failed] or (saved == [] and first.end is not :status(200))
    expect put_report(runner, "build-7", mixed_report).body == two_of_each
    expect verdicts(ann, card) + verdicts(ann, wallet) == [:flaky, :failed]
  })
}

test "a refused report saves nothing, and leaves its RUN free" {
  play(() => {
    Team { ann, runner, card, .. } = Team()
    cut_short = put_report(runner, "build-8", mixed_report.cut_last('\n').0)
    expect cut_short.status() == 400 and cut_short.contains("the document ends too soon")
    empty = put_report(runner, "build-8", "<testsuites/>")
    expect empty.status() == 400 and empty.contains("The report has no testcase.")
    expect put_report(runner, "build-8", mixed_report.pad_end(10_000_001)).status() == 413
    expect verdicts(ann, card) == []
    expect put_report(runner, "build-8", mixed_report).body == two_of_each
  })
}

test "a RUN is 1 to 100 ASCII letters, digits, hyphens or underscores" {
  play(() => {
    Team { ann, runner, card, .. } = Team()
    for run in ["", "a.b", "a/b", "a%20b", "%C3%A9", "x".repeat(101)] {
      reply = put_report(runner, run, mixed_report)
      expect (run, reply.status()) == (run, 400) and reply.contains("RUN is 1 to 100")
    }

    // Stet's server refuses these itself.
    for (run, reason) in [("a%2Fb", "an encoded slash"), ("a%0A", "a control byte")] {
      reply = put_report(runner, run, mixed_report)
      expect reply.status() == 400 and reply.contains(reason)
    }

    runs: List<Text> = ["z", "Z", "aZ09-_", "x".repeat(100)]
    for run in runs { expect put_report(runner, run, mixed_report).status() == 200 }
    expect ann.send(Server.reports.results_of(card)).map(result => result.run) == runs
  })
}

test "a name that the register would refuse is ignored, unless it matches" {
  play(() => {
    Team { ann, runner, .. } = Team()
    word = "w".repeat(200)
    long = add_test(ann, word, [], word)
    cases: List<Text> = [
      "name='{word} > {word}'",
      "name='{word}w'",
      "name='a' classname='{word}w'",
      "name='{"w".repeat(100_000)}'",
      "name='\u{3164}'",
      "classname='pay'",
      "name='{"\u{1d160}".repeat(200)}' classname='{"\u{1d160}".repeat(200)}'",
    ]
    report = "<testsuite>{cases.map(it => "<testcase {it}/>").join("")}</testsuite>"
    expect put_report(runner, "build-1", report).body == `{"matched":1,"unlisted":1}`
    expect verdicts(ann, long) == [:passed]
    expect put_report(runner, "build-2", "<testcase/>").body == `{"matched":0,"unlisted":0}`
  })
}

test "a deleted test's results go with it" {
  play(() => {
    Team { ann, runner, card, .. } = Team()
    _ = put_report(runner, "build-1", mixed_report)
    expect ann.send(Server.removals.delete(seen(ann, card), "Replaced")) is :done
    expect stored_rows("results").size == 1
    expect verdicts(ann, add_test(ann, "card", [], "pay")) == []
  })
}

// ## Through the page

test "a test's screen shows its results as they come, with their RUNs and times" with test_tabs {
  play(() => {
    Team { ann, runner, card, .. } = Team()
    tab = ann.open_tab("/tests/{card}")
    expect tab.is_visible("The test runner hasn't reported a result for this test.")
    for (run, report) in [
      ("b-9", report_of([("card", :passed)])),
      ("b-3", report_of([("card", :failed), ("card", :failed)])),
      ("b-4", report_of([("card", :skipped), ("wallet", :failed)])),
      ("b-5", report_of([("card", :passed), ("card", :skipped), ("card", :failed)])),
      ("b-1", report_of([("card", :skipped), ("card", :passed)])),
    ] {
      _ = put_report(runner, run, report)
      move_clock(1h)
    }

    wait(1s)
    expect tab.texts(css(".results li > *")).chunks(3).map(row => row.join(" | ")) == [
      "Passed | b-1 | Mar 1, 2027, 1:00 PM",
      "Flaky | b-5 | Mar 1, 2027, 12:00 PM",
      "Failed | b-3 | Mar 1, 2027, 10:00 AM",
      "Passed | b-9 | Mar 1, 2027, 9:00 AM",
    ]
    expect tab.has_text(css(".result-counts"), "2 passed, 1 failed, 1 flaky.")
    expect tab.count(css(".strip > span")) == 4
    expect tab.count(css(".strip > .is-good + .is-bad + .is-off + .is-good")) == 1
  })
}

test "the team sees when the latest report came, and a newcomer sees nothing of the Runner screen"
    with test_tabs {
  play(() => {
    Team { bo, runner, .. } = Team()
    tab = bo.open_tab("/runner")
    expect tab.is_visible("No report has come yet.")
    _ = put_report(runner, "b-9", mixed_report)
    move_clock(1h)
    _ = put_report(runner, "b-1", report_of([("card", :passed), ("a", :passed), ("b", :failed)]))
    move_clock(2h + 5m)

    // Neither a repeat nor a refusal is a new report.
    _ = put_report(runner, "b-9", mixed_report)
    _ = put_report(runner, "b-2", "<testsuites/>")
    tab.reload()
    expect tab.texts(css(".latest")) == [
      "The latest report came on Mar 1, 2027, 10:00 AM (2 hours ago). It was b-1, with 1 listed test and 2 unlisted.",
    ]

    outside = joined("mal").open_tab("/runner")
    expect not outside.screen().contains("Runner") and not outside.received_text().contains(`"b-1"`)
  })
}
