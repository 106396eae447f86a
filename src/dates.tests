// Return dates: how the screens show them, and who may move them.
import test_tabs { BrowserTab, css }
import server/scenarios { TestClient, kill, start, wait }
import ./behaviors
import ./fixtures {
  Team, add_behavior, add_test, approving, listed, march, seen, sentences, status, switch_off,
}
import ./main { play }
import ./people_fixtures { developer, signed_in }
import ./removals
import ./shop { open_shop }

with scenarios

test "the quarantine lists what's switched off, with the most overdue first" with test_tabs {
  play(() => {
    tab = open_shop().priya.open_tab("/quarantine")
    expect tab.is_visible("5 tests are switched off, and 2 are overdue.")
    expect tab.texts(css("nav .is-bad")) == ["2 overdue"]
    expect tab.texts(css("td .test-name")) == [
      "refunds part of an order",
      "pays with a saved card",
      "forgives a typo",
      "refunds a whole order",
      "applies a coupon",
    ]
    expect tab.texts(css(".due b"))
      == ["6 days overdue", "1 day overdue", "Today", "In 2 days", "In 10 days"]
    expect tab.texts(css(".due small")) == ["Mar 4", "Mar 9", "Mar 10", "Mar 12", "Mar 20"]
    expect tab.texts(css("td .owner")) == ["Tomas", "Priya", "Priya", "Priya", "Tomas"]
    expect tab.texts(css("td .badge")) == [
      "Refunds: unguarded", "Checking out", "Product search", "Refunds: unguarded", "Checking out",
    ]
  })
}

test "a return date can be from today to 90 days ahead" {
  play(() => {
    ann = developer("Ann")
    (first, second) = (add_test(ann, "first", []), add_test(ann, "second", []))
    for day in [0, 92, 2_000_000] {
      expect switch_off(ann, first, until: day) fails e and e.field == "due"
    }

    expect switch_off(ann, first, until: 1) is :done and switch_off(ann, second, until: 91) is :done
  })
}

// ## Moving a date

fn move_date(client: TestClient, id: Str, day: Int) {
  client.send(Server.removals.reschedule(seen(client, id), march(day), "Still looking"))
}

test "a date that has been moved still shows the first promise" with test_tabs {
  play(() => {
    Team { ann, bo, card, .. } = Team()
    _ = switch_off(ann, card, until: 2)
    wait(24h)
    tab = bo.open_tab("/tests/{card}")
    expect tab.texts(css(".due > *")) == ["Today", "Mar 2"]
    tab.click("Move the return date")
    expect tab.count(css("dialog .alert")) == 0
    tab.type("New return date", "2027-03-03")
    tab.type("What has changed?", "The fix is in review.")
    tab.click("Move it")
    expect tab.texts(css(".due > *")) == ["Tomorrow", "Mar 3", "First promised Mar 2"]
    expect tab.is_visible("Ann put this in quarantine") and tab.is_visible("In quarantine")
    expect sentences(tab)[0] == "Bo moved the return of card to Mar 3, 2027"
    expect tab.texts(css(".timeline .note")) == ["The fix is in review.", "Times out"]
  })
}

test "while a behavior is unguarded, only a lead can put off its test's return" with test_tabs {
  play(() => {
    (ann, lead) = (developer("Ann"), signed_in("lead"))
    card = add_test(ann, "card", [add_behavior(ann, "Paying")])
    _ = switch_off(ann, card, until: 8)
    lead.send(approving(lead, card))
    tab = ann.open_tab("/tests/{card}")
    tab.click("Move the return date")
    expect tab.is_visible("With Paying unguarded, only the quality lead can make this later.")
    expect move_date(ann, card, 9) fails e and e.kind is :forbidden
    move_date(ann, card, 7)
    move_date(lead, card, 20)
    expect listed(ann, card).test.quarantine?.due == march(20)
  })
}

test "a date can't be moved into the past, too far off, or for a test that's working" {
  play(() => {
    ann = developer("Ann")
    card = add_test(ann, "card", [])
    expect move_date(ann, card, 9) fails e and e.message.contains("isn't in quarantine")
    _ = switch_off(ann, card, until: 8)
    for day in [0, 8, 92] {
      expect move_date(ann, card, day) fails e and e.field == "due"
    }
  })
}

// Ann has quarantined "card" until March 8.
fn team_with_card_off() -> Team {
  team = Team()
  expect switch_off(team.ann, team.card, until: 8) is :done
  team
}

test "only a lead can move an overdue test's date" with test_tabs {
  play(() => {
    Team { bo, card, .. } = team_with_card_off()
    wait(24h * 8)
    history = sentences(bo.open_tab("/history"))
    expect move_date(bo, card, 16) fails e and e.kind is :forbidden
    expect bo.send(Server.behaviors.totals()).overdue == 1
    expect sentences(bo.open_tab("/history")) == history

    move_date(signed_in("lead"), card, 16)
    expect bo.send(Server.behaviors.totals()).overdue == 0
    expect bo.open_tab("/tests/{card}").is_visible("First promised Mar 8")
  })
}

test "a developer can put off a return to 90 days after the quarantine began, and no further" {
  play(() => {
    Team { bo, lead, card, .. } = team_with_card_off()
    (may, june) = (61, 92)  // Days are counted from the start of March.
    wait(24h * 4)
    for day in [may + 31, june + 4] {
      expect move_date(bo, card, day) fails e and e.message.contains("May 30, 2027")
    }

    move_date(bo, card, may + 30)
    expect move_date(lead, card, june + 4) fails e and e.field == "due"
    move_date(lead, card, june + 3)
    move_date(bo, card, june + 1)
    expect move_date(bo, card, june + 2) fails e and e.message.contains("May 30, 2027")

    // A new quarantine has 90 days of its own.
    bo.send(Server.removals.restore(seen(bo, card), ""))
    _ = switch_off(bo, card)
    move_date(bo, card, june + 3)
  })
}

fn enter_date(tab: BrowserTab, day: Int) {
  tab.click("Move the return date")
  tab.type("New return date", "{march(day)}")
  tab.type("What has changed?", "Still looking")
}

test "a developer has no button to move an overdue date, until a lead has moved it" with test_tabs {
  play(() => {
    Team { bo, card, .. } = team_with_card_off()
    wait(24h * 8)
    (tab, office) = (bo.open_tab("/tests/{card}"), signed_in("lead").open_tab("/tests/{card}"))
    expect tab.texts(css(".due > *")) == ["1 day overdue", "Mar 8"]
    expect tab.is_visible("Only a quality lead can move an overdue test's date.")
    expect not tab.is_visible("Move the return date")

    enter_date(office, 16)
    expect not office.has_text(css("dialog"), "May 30")
    office.click("Move it")
    wait(5s)
    enter_date(tab, 17)
    tab.click("Move it")
    expect tab.texts(css(".due > *")) == ["In 8 days", "Mar 17", "First promised Mar 8"]
  })
}

test "a developer's move counts until midnight, whenever its dialog was opened" with test_tabs {
  play(() => {
    (zone, to_midnight) = each(("UTC0", 15h), ("JST-9", 6h))
    start(["TZ={zone}"])
    Team { bo, card, .. } = team_with_card_off()
    wait(24h * 7 + to_midnight - 2m)
    tab = bo.open_tab("/tests/{card}")
    enter_date(tab, 16)
    is_late = each(false, true)
    wait(if is_late { 5m } else { 1m })
    tab.click("Move it")
    expect tab.has_text(css("body"), "This test is overdue, so only a quality lead") == is_late
    expect listed(bo, card).test.quarantine?.due == march(if is_late { 8 } else { 16 })

    if is_late { tab.click("Cancel") }
    expect tab.is_visible("Move the return date") != is_late
    tab.click("Restore card")
    tab.click("Switch it on")
    expect listed(bo, card).status is :working
  })
}

test "the dialog and its refusal give a developer's last day" with test_tabs {
  play(() => {
    Team { bo, card, .. } = team_with_card_off()
    wait(24h * 4)
    tab = bo.open_tab("/tests/{card}")
    enter_date(tab, 92)
    expect tab.has_text(css("dialog"), "You can't put this off beyond May 30, 2027,")
    tab.click("Move it")
    expect tab.is_visible("Only a quality lead can put this off beyond May 30, 2027.")
    tab.type("New return date", "2027-05-30")
    tab.click("Move it")
    expect tab.texts(css(".due small")) == ["May 30", "First promised Mar 8"]
  })
}

// ## Time zones

test "a day ends at midnight in the server's time zone" {
  play(() => {
    kill()
    start(["TZ=JST-9"])
    ann = developer("Ann")
    (card, cash) = (add_test(ann, "card", []), add_test(ann, "cash", []))
    _ = switch_off(ann, card, until: 1)
    wait(6h)
    expect status(ann, card) is :overdue
    expect switch_off(ann, cash, until: 1) fails e and e.field == "due"
  })
}

test "a quarantine's 90 days count from its first day in the server's time zone" {
  play(() => {
    (zone, first_day) = each(("AOE12", 0), ("LINT-14", 2))
    start(["TZ={zone}"])
    wait(2h)
    Team { bo, card, .. } = team_with_card_off()
    wait(60h)
    expect move_date(bo, card, first_day + 91) fails e and e.field == "due"
    move_date(bo, card, first_day + 90)
  })
}

// A POSIX zone's number is its hours behind UTC. The last two are made up, as a wrong sign or a
// slip in TZ would give. Each hour in UTC is just before or after that zone's midnight.
test "in any time zone, a date can be promised and approved from today to 90 days ahead" {
  play(() => {
    (zone, utc, today) = each(
      ("AOE12", 11h + 55m, 0),
      ("AOE12", 12h, 1),
      ("LINT-14", 9h + 55m, 1),
      ("LINT-14", 10h, 2),
      ("NZDT13", 12h, 1),
      ("FAR-20", 9h + 55m, 1),
    )
    kill()
    start(["TZ={zone}"])
    (ann, lead) = (developer("Ann"), signed_in("lead"))
    wait(utc - 9h)
    for (due, moved) in [(today, today + 90), (today + 90, today)] {
      id = add_test(ann, "test {due}", [add_behavior(ann, "Behavior {due}")])
      expect listed(ann, id).today == march(today)
      for day in [today - 1, today + 91] {
        expect switch_off(ann, id, until: day) fails e and e.field == "due"
      }

      expect switch_off(ann, id, until: due) is :sent_to_lead
      lead.send(approving(lead, id))
      move_date(lead, id, moved)
    }
  })
}
