import test_tabs { css }
import server/scenarios { becomes_true }
import ./fixtures { add_behavior, add_test, approving, seen, sentences, switch_off }
import ./main { play }
import ./people_fixtures { developer, signed_in }
import ./removals
import ./requests

with scenarios

test "the history comes a page at a time, newest first" with test_tabs {
  play(() => {
    ann = developer("Ann")
    tab = ann.open_tab("/history")
    expect tab.is_visible("Nothing has happened yet.")
    for number in 1..=22 { _ = add_behavior(ann, "B{number}") }

    tab.reload()
    expect sentences(tab).size == 20 and sentences(tab)[19] == "Ann added the behavior B3"
    tab.click("Older")
    expect sentences(tab) == ["Ann added the behavior B2", "Ann added the behavior B1"]
    tab.click("Newer")
    expect sentences(tab)[0] == "Ann added the behavior B22"
  })
}

test "a note shows on its test and on that test's behavior, and on no other" with test_tabs {
  play(() => {
    (ann, bo) = (developer("Ann"), developer("Bo"))
    (pay, search) = (add_behavior(ann, "Paying"), add_behavior(ann, "Searching"))
    (tab, watcher) =
      (bo.open_tab("/tests/{add_test(ann, "card", [copy pay])}"), ann.open_tab("/behaviors/{pay}"))
    tab.type("Note", "Only fails on Mondays.")
    tab.click("Add note")
    expect sentences(tab) == ["Bo wrote a note on card", "Ann added the test card"]
    expect tab.value("Note") == ""
    expect becomes_true(5s, () => watcher.is_visible("Only fails on Mondays."))
    watcher.visit("/behaviors/{search}")
    expect sentences(watcher) == ["Ann added the behavior Searching"]
  })
}

test "a withdrawal is told as one, with what had been asked for" with test_tabs {
  play(() => {
    ann = developer("Ann")
    (pay, search) = (add_behavior(ann, "Paying"), add_behavior(ann, "Searching"))
    journey = add_test(ann, "journey", [pay, copy search])
    _ = switch_off(ann, journey)
    ann.send(Server.requests.withdraw(seen(ann, journey)))
    _ = ann.send(Server.removals.unlink(seen(ann, journey), search, "Mocked"))
    ann.send(Server.requests.withdraw(seen(ann, journey)))
    _ = ann.send(Server.removals.delete(seen(ann, journey), "Old"))
    ann.send(Server.requests.withdraw(seen(ann, journey)))

    tab = ann.open_tab("/tests/{journey}")
    expect sentences(tab) == [
      "Ann withdrew the request to delete journey",
      "Ann asked to delete journey",
      "Ann withdrew the request to unlink journey from Searching",
      "Ann asked to unlink journey from Searching",
      "Ann withdrew the request to quarantine journey until Mar 8, 2027",
      "Ann asked to quarantine journey until Mar 8, 2027",
      "Ann added the test journey",
    ]
    expect tab.texts(css(".timeline .note")) == ["Old", "Mocked", "Times out"]

    // It isn't one of the lead's decisions.
    tab.visit("/requests")
    expect tab.is_visible("Nothing is waiting") and sentences(tab).is_empty()
  })
}

test "a deleted test stays in the history, whether it went at once or by approval" with test_tabs {
  play(() => {
    (ann, bo, lead) = (developer("Ann"), developer("Bo"), signed_in("lead"))
    pay = add_behavior(ann, "Paying")
    (card, cash) = (add_test(ann, "card", [copy pay]), add_test(ann, "cash", [copy pay]))
    _ = bo.send(Server.removals.delete(seen(bo, card), "Covered by cash"))
    _ = bo.send(Server.removals.delete(seen(bo, cash), "We take no cash"))
    lead.send(approving(lead, cash, "Write another soon"))

    tab = ann.open_tab(if each(false, true) { "/behaviors/{pay}" } else { "/history" })
    expect sentences(tab) == [
      "Quality Lead approved the request to delete cash, leaving Paying unguarded",
      "Bo asked to delete cash",
      "Bo deleted the test card",
      "Ann added the test cash",
      "Ann added the test card",
      "Ann added the behavior Paying",
    ]
    expect tab.texts(css(".timeline .note"))
      == ["Write another soon", "We take no cash", "Covered by cash"]
    expect tab.texts(css(".sentence a")) == ["Paying"]
  })
}
