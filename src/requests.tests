import tasks
import test_tabs { BrowserTab, css }
import server/scenarios { TestClient, becomes_true, wait }
import ./fixtures {
  add_behavior, add_test, approving, listed, march, seen, sentences, status, switch_off,
}
import ./main { play }
import ./people_fixtures { developer, signed_in }
import ./removals
import ./rows { Removal }
import ./shop { open_shop }

with scenarios

// Returns the id of Paying's only test, which `author` has asked to quarantine until March 8.
fn waiting_test(author: TestClient) -> Text {
  id = add_test(author, "card", [add_behavior(author, "Paying")])
  expect switch_off(author, id) is :sent_to_lead
  id
}

test "an approval starts the quarantine that was asked for, in its author's name" {
  play(() => {
    (ann, lead) = (developer("Ann"), signed_in("lead"))
    card = waiting_test(ann)
    lead.send(approving(lead, card))
    quarantine = listed(ann, card).test.quarantine else never
    expect (quarantine.owner, quarantine.reason, quarantine.due) == ("Ann", "Times out", march(8))
    expect listed(ann, card).unguarded.map(it => it.name) == ["Paying"]
    expect listed(ann, card).times_quarantined == 1
    expect lead.send(approving(lead, card)) fails e and e.message.contains("no request waiting")
  })
}

test "an approval unlinks or deletes a test, if that's what was asked" {
  play(() => {
    (ann, lead) = (developer("Ann"), signed_in("lead"))
    (pay, search) = (add_behavior(ann, "Paying"), add_behavior(ann, "Searching"))
    journey = add_test(ann, "journey", [copy pay, search])
    _ = ann.send(Server.removals.unlink(seen(ann, journey), pay, "Mocked"))
    expect listed(lead, journey).would_unguard.map(it => it.name) == ["Paying"]
    lead.send(approving(lead, journey))
    expect listed(ann, journey).test.behaviors.map(it => it.name) == ["Searching"]
    _ = ann.send(Server.removals.delete(seen(ann, journey), "Old"))
    lead.send(approving(lead, journey))
    expect listed(ann, journey) fails e and e.kind is :not_found
  })
}

test "only a lead decides a request, and only its author withdraws it" {
  play(() => {
    (ann, bo, lead) = (developer("Ann"), developer("Bo"), signed_in("lead"))
    card = waiting_test(ann)
    expect ann.send(approving(ann, card)) fails e
      and e.message == "Only a quality lead can approve a request."
    expect bo.send(Server.requests.decline(seen(bo, card), "No")) fails e and e.kind is :forbidden
    for other in [bo, lead] {
      expect other.send(Server.requests.withdraw(seen(other, card))) fails e
        and e.kind is :forbidden
    }

    ann.send(Server.requests.withdraw(seen(ann, card)))
    expect status(ann, card) is :working
  })
}

test "an approval is refused if it would now leave more unguarded than the lead was shown" {
  play(() => {
    (ann, lead) = (developer("Ann"), signed_in("lead"))
    (pay, search) = (add_behavior(ann, "Paying"), add_behavior(ann, "Searching"))
    (card, journey) = (add_test(ann, "card", [copy pay]), add_test(ann, "journey", [pay, search]))
    _ = switch_off(ann, journey)
    late = approving(lead, journey)
    _ = switch_off(ann, card)
    expect lead.send(late) fails e and e.code == "changed_elsewhere"
    expect status(ann, journey) is :waiting
  })
}

test "an approval that comes late doesn't cover a newer request" {
  play(() => {
    (ann, lead) = (developer("Ann"), signed_in("lead"))
    card = waiting_test(ann)
    late = approving(lead, card)
    ann.send(Server.requests.withdraw(seen(ann, card)))
    _ = switch_off(ann, card, until: 80)
    expect lead.send(late) fails e and e.code == "changed_elsewhere"
  })
}

test "a request whose return date has passed can be declined, but not approved" {
  play(() => {
    (ann, lead) = (developer("Ann"), signed_in("lead"))
    card = waiting_test(ann)
    wait(24h * 8)
    expect lead.send(approving(lead, card)) fails e
      and e.message.starts_with("Its return date has passed.")
    lead.send(Server.requests.decline(seen(lead, card), "Too late"))
    expect status(ann, card) is :working
  })
}

test "of an approval and a withdrawal at the same time, just one takes effect" {
  play(() => {
    (ann, lead) = (developer("Ann"), signed_in("lead"))
    card = waiting_test(ann)
    racers = [
      (copy lead, approving(lead, card)),
      (copy ann, Server.requests.withdraw(seen(ann, card))),
    ]
    simulate(only: [], () => {
      has_won = tasks.map_index(2, i => racers[i].0.post_call(racers[i].1).status() == 200)
      expect has_won[0] != has_won[1]
      expect status(ann, card) == if has_won[0] { :quarantined } else { :working }
    })
  })
}

test "an approval that races another quarantine costs no more than the lead was shown" {
  play(() => {
    (ann, lead) = (developer("Ann"), signed_in("lead"))
    (pay, search) = (add_behavior(ann, "Paying"), add_behavior(ann, "Searching"))
    (card, journey) = (add_test(ann, "card", [copy pay]), add_test(ann, "journey", [pay, search]))
    _ = switch_off(ann, journey)
    approval = approving(lead, journey)
    simulate(only: [], () => {
      replies = tasks.map_index(2, i => {
        if i == 0 { return lead.post_call(approval) }
        ann.post_call(Server.removals.quarantine(card, "Times out", march(8)))
      })

      statuses = (status(ann, journey), status(ann, card))
      if replies[0].status() == 200 {
        expect statuses == (:quarantined, :waiting) and replies[1].contains("sent_to_lead")
      } else {
        expect statuses == (:waiting, :quarantined) and replies[0].contains("changed_elsewhere")
      }
    })
  })
}

// ## Through the page

test "the lead sees what a request would cost, approves it, and everyone sees the gap"
    with test_tabs {
  play(() => {
    shop = open_shop()
    (board, tab) = (shop.priya.open_tab("/"), shop.lead.open_tab("/requests"))
    expect tab.texts(css(".ask, .cost")) == [
      "Tomas asks to quarantine buys from search to receipt until Mar 15, 2027",
      "This would leave Checking out unguarded.",
    ]
    expect tab.texts(css("nav .is-waiting")) == ["1"]
    tab.click("Approve buys from search to receipt")
    tab.click("Approve it")
    expect tab.is_visible("Nothing is waiting") and tab.count(css("nav .is-waiting")) == 0
    expect sentences(tab) == [
      "Quality Lead approved the request to quarantine buys from search to receipt until Mar 15, 2027, leaving Checking out unguarded",
      "Quality Lead approved the request to quarantine refunds a whole order until Mar 12, 2027, leaving Refunds unguarded",
    ]
    expect becomes_true(
      5s,
      () => board.texts(css("[data-cover=unguarded] h3"))
        == ["Checking out", "Gift cards", "Refunds"],
    )
  })
}

test "the lead declines a request, and its author reads why" with test_tabs {
  play(() => {
    ann = developer("Ann")
    (hers, tab) =
      (ann.open_tab("/tests/{waiting_test(ann)}"), signed_in("lead").open_tab("/requests"))
    tab.click("Decline card")
    tab.type("What should they do instead?", " ")
    tab.click("Decline it")
    expect tab.is_visible("Write a few words, in up to 1,000 characters.")
    tab.type("What should they do instead?", "Add a second test first.")
    tab.click("Decline it")
    expect becomes_true(5s, () => hers.is_visible("Add a second test first."))
      and hers.is_visible("Working")
    expect sentences(tab)
      == ["Quality Lead declined the request to quarantine card until Mar 8, 2027"]
  })
}

test "a developer sees requests oldest first, and can only withdraw their own" with test_tabs {
  play(() => {
    (ann, bo) = (developer("Ann"), developer("Bo"))
    (search, share) = (add_behavior(bo, "Searching"), add_behavior(bo, "Sharing"))
    words = add_test(bo, "words", [copy search, share])
    _ = waiting_test(ann)
    wait(1m)
    _ = bo.send(Server.removals.unlink(seen(bo, words), search, "Mocked"))
    _ = add_test(bo, "typos", [search])
    tab = ann.open_tab("/requests")
    expect tab.texts(css(".ask, .cost")) == [
      "Ann asks to quarantine card until Mar 8, 2027",
      "This would leave Paying unguarded.",
      "Bo asks to unlink words from Searching",
      "Another test is on guard now, so this would leave nothing unguarded.",
    ]
    expect tab.texts(css(".request button")) == ["Withdraw"]
    tab.click("Withdraw card")
    expect tab.count(css(".request")) == 1
  })
}

test "Approve is stopped once if the cost grows while the lead is deciding" with test_tabs {
  play(() => {
    ann = developer("Ann")
    (pay, search) = (add_behavior(ann, "Paying"), add_behavior(ann, "Searching"))
    (card, journey) = (add_test(ann, "card", [copy pay]), add_test(ann, "journey", [pay, search]))
    _ = switch_off(ann, journey)
    tab = signed_in("lead").open_tab("/requests")
    tab.click("Approve journey")
    _ = switch_off(ann, card)
    wait(5s)
    tab.click("Approve it")
    expect status(ann, journey) is :waiting and tab.has_text(css("body"), "has changed since")
    expect tab.texts(css("dialog .cost")) == ["This would leave Paying and Searching unguarded."]
    tab.click("Approve it")
    expect status(ann, journey) is :quarantined
  })
}

test "Approve is offered through a request's return date, and no longer" with test_tabs {
  play(() => {
    _ = waiting_test(developer("Ann"))
    days = each(7, 8)
    wait(24h * days)
    tab = signed_in("lead").open_tab("/requests")
    expect tab.is_visible("Approve card") == (days == 7) and tab.is_visible("Decline card")
  })
}

// Opens the lead's dialog for a request, which is then replaced while their page isn't looking.
fn deciding_while(button: Str, replace_request: fn()) -> BrowserTab {
  tab = signed_in("lead").open_tab("/requests")
  tab.click(button)
  tab.type(css("dialog textarea"), "Write a second test.")
  tab.set_network(:offline)
  replace_request()
  tab.set_network(:ok)
  wait(20s)
  tab
}

test "a lead who is approving a quarantine sees that it has become a deletion" with test_tabs {
  play(() => {
    ann = developer("Ann")
    card = waiting_test(ann)
    tab = deciding_while("Approve card", () => {
      ann.send(Server.requests.withdraw(seen(ann, card)))
      _ = ann.send(Server.removals.delete(seen(ann, card), "Old"))
    })

    tab.click("Approve it")
    expect status(ann, card) is :waiting and tab.has_text(css("dialog"), "has changed since")
    expect tab.has_text(css("dialog"), "Ann asks to delete card")
  })
}

test "whichever part of a request is replaced, the dialog shows the one that it then decides"
    with test_tabs {
  set_time_limit(2m)
  play(() => {
    (ann, bo) = (developer("Ann"), developer("Bo"))
    card = waiting_test(ann)
    pay = copy listed(ann, card).test.behaviors[0].id
    (verb, done) = each(("Approve", "approved"), ("Decline", "declined"))
    (author, removal, reason, words) = each(
      ("Bo", Removal.quarantine(march(8)), "Times out", "quarantine card until Mar 8, 2027"),
      ("Ann", Removal.quarantine(march(8)), "Too slow", "quarantine card until Mar 8, 2027"),
      ("Ann", Removal.quarantine(march(80)), "Times out", "quarantine card until May 19, 2027"),
      ("Ann", Removal.unlink(pay), "Times out", "unlink card from Paying"),
      ("Ann", Removal.delete, "Times out", "delete card"),
    )
    tab = deciding_while("{verb} card", () => {
      ann.send(Server.requests.withdraw(seen(ann, card)))
      _ = (if author == "Bo" { bo } else { ann }).send(match removal {
        :quarantine(due) => Server.removals.quarantine(card, reason, due)
        :unlink(behavior_id) => Server.removals.unlink(seen(ann, card), behavior_id, reason)
        :delete => Server.removals.delete(seen(ann, card), reason)
      })
    })

    tab.click("{verb} it")
    expect status(ann, card) is :waiting
    expect tab.texts(css("dialog .ask, dialog .quote")) == ["{author} asks to {words}", reason]
    tab.click("{verb} it")
    expect sentences(tab)[0].starts_with("Quality Lead {done} the request to {words}")
  })
}
