import tasks
import test_tabs { css }
import server/scenarios { becomes_true, kill, start, wait }
import ./catalog
import ./fixtures {
  add_behavior, add_test, approving, listed, march, seen, sentences, status, switch_off,
}
import ./main { play }
import ./people_fixtures { developer, signed_in }
import ./shown { Status }

with scenarios

test "a guard is quarantined at once, unless it's the last, even for a lead" {
  play(() => {
    who = if each(false, true) { signed_in("lead") } else { developer("Ann") }
    pay = add_behavior(who, "Paying")
    (card, cash) = (add_test(who, "card", [copy pay]), add_test(who, "cash", [pay]))
    expect switch_off(who, card) is :done and status(who, card) is :quarantined
    expect switch_off(who, cash) is :sent_to_lead and status(who, cash) is :waiting
  })
}

test "a test waits for the lead if it's the last guard of any one of its behaviors" {
  play(() => {
    ann = developer("Ann")
    (pay, search) = (add_behavior(ann, "Paying"), add_behavior(ann, "Searching"))
    (card, journey) = (add_test(ann, "card", [copy pay]), add_test(ann, "journey", [pay, search]))
    expect switch_off(ann, journey) is :sent_to_lead

    // While it waits, it still guards Paying.
    expect switch_off(ann, card) is :done
  })
}

test "when developers quarantine a behavior's last tests at once, the last of them waits" {
  play(() => {
    team = ["Ann", "Bo", "Cy", "Di"][..each(2, 4)].map(name => developer(name))
    pay = add_behavior(team[0], "Paying")
    ids = List.filled_by(team.size, i => add_test(team[0], "test {i}", [copy pay]))
    simulate(only: [], () => {
      outcomes = tasks.map_index(team.size, i => switch_off(team[i], ids[i]))
      expect outcomes.count(outcome => outcome is :sent_to_lead) == 1
      for i, outcome in outcomes {
        expect status(team[0], ids[i]) == if outcome is :done { :quarantined } else { :waiting }
      }
    })
  })
}

test "deleting or unlinking a last guard waits for the lead too" {
  play(() => {
    ann = developer("Ann")
    (pay, search) = (add_behavior(ann, "Paying"), add_behavior(ann, "Searching"))
    (card, cash) = (add_test(ann, "card", [copy pay]), add_test(ann, "cash", [copy pay]))
    journey = add_test(ann, "journey", [copy pay, copy search])
    expect ann.send(Server.removals.unlink(seen(ann, journey), pay, "Mocked")) is :done
    expect ann.send(Server.removals.unlink(seen(ann, journey), pay, "Mocked")) fails e
      and e.message.contains("isn't linked")
    expect ann.send(Server.removals.unlink(seen(ann, journey), search, "Mocked")) is :sent_to_lead
    expect ann.send(Server.removals.delete(seen(ann, card), "Old")) is :done
    expect listed(ann, card) fails e and e.kind is :not_found
    expect ann.send(Server.removals.delete(seen(ann, cash), "Old")) is :sent_to_lead
  })
}

test "a test that's in quarantine or waiting can't be removed again" {
  play(() => {
    (ann, bo) = (developer("Ann"), developer("Bo"))
    pay = add_behavior(ann, "Paying")
    (card, cash) = (add_test(ann, "card", [copy pay]), add_test(ann, "cash", [copy pay]))
    _ = (switch_off(ann, card), switch_off(ann, cash))
    expect switch_off(bo, card) fails e and e.message == "Ann has already quarantined this test."
    expect switch_off(bo, cash) fails e and e.message.starts_with("Ann already has a request")
    expect bo.send(Server.removals.delete(seen(bo, card), "Old")) fails e
      and e.message.contains("restore it first")
    expect bo.send(Server.removals.unlink(seen(bo, card), pay, "Old")) fails e
      and e.message.contains("restore it first")
  })
}

test "an overdue test stays in quarantine, through a restart, until someone restores it" {
  play(() => {
    (ann, bo) = (developer("Ann"), developer("Bo"))
    card = add_test(ann, "card", [])
    _ = switch_off(ann, card, until: 1)
    wait(14h + 58m)
    expect status(ann, card) is :quarantined
    wait(3m)
    expect status(ann, card) is :overdue
    kill()
    wait(480h)
    start([])
    expect status(ann, card) is :overdue
    bo.send(Server.removals.restore(seen(bo, card), ""))
    expect status(ann, card) is :working
    expect bo.send(Server.removals.restore(seen(bo, card), "")) fails e
      and e.message.contains("isn't in quarantine")
  })
}

test "a quarantine outlasts its owner's session, which ends after 30 days" {
  play(() => {
    ann = developer("Ann")
    card = add_test(ann, "card", [])
    _ = switch_off(ann, card)
    wait(24h * 31)
    expect status(ann, card) fails e and e.kind is :signed_out
    expect status(signed_in("ann"), card) is :overdue
  })
}

test "a restore that comes late doesn't end a newer quarantine" {
  play(() => {
    (ann, bo) = (developer("Ann"), developer("Bo"))
    card = add_test(ann, "card", [])
    _ = switch_off(ann, card)
    late = Server.removals.restore(seen(bo, card), "")
    ann.send(Server.removals.restore(seen(ann, card), ""))
    wait(1s)
    _ = switch_off(ann, card)
    expect bo.send(late) fails e and e.code == "changed_elsewhere"
    expect listed(ann, card).times_quarantined == 2
  })
}

test "a quarantine is saved once, even if the server crashes or its disk fails" {
  play(() => {
    ann = developer("Ann")
    card = add_test(ann, "card", [])
    same_call = ann.with_header("idempotency-key", "k1")
    _ = simulate(() => same_call.post_call(Server.removals.quarantine(card, "Times out", march(8))))
    expect switch_off(same_call, card) is :done
    expect listed(ann, card).times_quarantined == 1
  })
}

// ## Through the page

const sent_to_lead = "That's a behavior's last guard, so the lead has been asked. Keep it running."

test "a developer quarantines a test, after a mistake in the date, and restores it" with test_tabs {
  play(() => {
    ann = developer("Ann")
    tab = ann.open_tab("/tests/{add_test(ann, "card", [])}")
    tab.click("Quarantine card")
    expect tab.value("Promise it back by") == "2027-03-08"
    tab.type("How does it fail?", "Times out")
    tab.type("Promise it back by", "2027-02-05")
    tab.click("Switch it off")
    expect tab.is_visible("That date has already passed.")
    tab.type("Promise it back by", "2027-03-05")
    tab.click("Switch it off")
    expect tab.is_visible("In quarantine") and not tab.is_visible("Delete")

    tab.click("Restore card")
    tab.type("What fixed it? (optional)", "A longer wait")
    tab.click("Switch it on")
    expect tab.is_visible("Working") and tab.is_visible("Quarantined 1 time")
    expect sentences(tab)[..2] == ["Ann restored card", "Ann quarantined card until Mar 5, 2027"]
    expect tab.texts(css(".timeline .note")) == ["A longer wait", "Times out"]
  })
}

test "of two developers who each see a spare guard, the second is told to wait" with test_tabs {
  play(() => {
    (ann, bo) = (developer("Ann"), developer("Bo"))
    pay = add_behavior(ann, "Paying")
    _ = (add_test(ann, "card", [copy pay]), add_test(ann, "cash", [copy pay]))
    (first, second) = (ann.open_tab("/behaviors/{pay}"), bo.open_tab("/behaviors/{pay}"))
    first.click("Quarantine card")
    second.click("Quarantine cash")
    for tab in [first, second] { tab.type("How does it fail?", "Times out") }

    // Bo's page would warn as soon as Ann had pressed. So Bo presses first, on a slow connection.
    second.set_network(:late_request(2s))
    second.click("Switch it off")
    first.click("Switch it off")
    expect first.is_visible("The test is now in quarantine.")
    expect becomes_true(10s, () => second.is_visible(sent_to_lead))
    expect second.texts(css("td .status")) == ["In quarantine", "Waiting for the lead"]
    expect second.texts(css(".tally")) == ["1 of 2 tests working"]
  })
}

test "a developer is warned of a last guard, which only goes once that's approved" with test_tabs {
  play(() => {
    (ann, lead) = (developer("Ann"), signed_in("lead"))
    card = add_test(ann, "card", [add_behavior(ann, "Paying")])
    tab = ann.open_tab("/tests/{card}")
    tab.click("Quarantine card")
    expect tab.has_text(css("dialog .alert"), "This is the last guard of Paying,")
    tab.type("How does it fail?", "Times out")
    tab.click("Ask the lead")
    expect tab.texts(css(".links .badge")) == ["Last guard"]
    lead.send(approving(lead, card))
    expect becomes_true(5s, () => tab.texts(css(".links .badge")) == ["Unguarded"])
  })
}

test "a test is quarantined once, whatever the network does" with test_tabs {
  play(() => {
    ann = developer("Ann")
    card = add_test(ann, "card", [])
    tab = ann.open_tab("/tests")
    tab.click("Quarantine card")
    tab.type("How does it fail?", "Times out")
    tab.set_network(each(:lost_request(1), :lost_reply(1), :repeat(5s)))
    tab.click("Switch it off")
    expect becomes_true(45s, () => tab.is_visible("The test is now in quarantine."))
    wait(10s)
    expect listed(ann, card).times_quarantined == 1
  })
}

test "unlinking and deleting warn of a last guard, and only of that" with test_tabs {
  play(() => {
    ann = developer("Ann")
    (pay, search) = (add_behavior(ann, "Paying"), add_behavior(ann, "Searching"))
    (card, _) = (add_test(ann, "card", [copy pay]), add_test(ann, "cash", [copy pay]))
    tab = ann.open_tab("/tests/{add_test(ann, "journey", [pay, search])}")
    tab.click("Unlink Paying")
    tab.type("Why doesn't it guard this?", "Mocked")
    tab.click("Unlink it")
    expect tab.texts(css(".links a")) == ["Searching"]

    tab.click("Delete")
    expect tab.has_text(css("dialog .alert"), "This is the last guard of Searching,")
    tab.type("Why isn't it needed?", "Old")
    tab.click("Ask the lead")
    expect tab.is_visible(sent_to_lead) and not tab.is_visible("Unlink Searching")
    expect sentences(tab)[..2]
      == ["Ann asked to delete journey", "Ann unlinked journey from Paying"]

    tab.visit("/tests/{card}")
    tab.click("Delete")
    tab.type("Why isn't it needed?", "Old")
    tab.click("Delete it")
    expect tab.texts(css("td .test-name")) == ["journey", "cash"]
  })
}

test "a test that a colleague has just quarantined is restored at the first try" with test_tabs {
  play(() => {
    (ann, bo) = (developer("Ann"), developer("Bo"))
    card = add_test(ann, "card", [])
    tab = ann.open_tab("/tests")
    _ = switch_off(bo, card)
    wait(5s)
    tab.click("Restore card")
    tab.click("Switch it on")
    expect status(ann, card) is :working
  })
}

test "a decision is stopped by a later change, but not by the one that brought its button"
    with test_tabs {
  set_time_limit(2m)
  play(() => {
    (lead, bo) = (signed_in("lead"), developer("Bo"))
    (offered_when, button, submit) = each(
      (Status.quarantined, "Restore card", "Switch it on"),
      (Status.quarantined, "Move the return date", "Move it"),
      (Status.waiting, "Approve card", "Approve it"),
      (Status.waiting, "Decline card", "Decline it"),
      (Status.working, "Delete", "Delete it"),
      (Status.working, "Unlink Paying", "Unlink it"),
    )
    pay = add_behavior(bo, "Paying")
    card = add_test(bo, "card", [copy pay])
    if offered_when is not :waiting { _ = add_test(bo, "cash", [pay]) }
    if offered_when is :working { _ = switch_off(bo, card) }

    tab = lead.open_tab("/tests/{card}")
    expect not tab.is_visible(button)
    if offered_when is :working {
      bo.send(Server.removals.restore(seen(bo, card), ""))
    } else {
      _ = switch_off(bo, card)
    }

    wait(3s)
    tab.click(button)
    tab.type(css("dialog textarea"), "Because")
    if submit == "Move it" { tab.type("New return date", "2027-03-05") }
    is_changed_again = each(false, true)
    if is_changed_again {
      search = add_behavior(bo, "Searching")
      _ = add_test(bo, "words", [copy search])
      bo.send(Server.catalog.link(card, [search]))
      wait(3s)
    }

    tab.click(submit)
    expect tab.has_text(css("body"), "has changed since") == is_changed_again
    expect sentences(bo.open_tab("/history"))[0].starts_with("Quality Lead") != is_changed_again
  })
}
