import tasks
import server/scenarios { TestClient, wait }
import ./account { signed_in }
import ./fixtures { add_behavior, add_test, approving, listed, march, seen, status, switch_off }
import ./main { play }
import ./people { developer }
import ./removals

with scenarios

// Returns the id of Paying's only test, which `author` has asked to quarantine until March 8.
fn waiting_test(author: TestClient) -> Text {
  id = add_test(author, "card", [add_behavior(author, "Paying")])
  expect switch_off(author, id) is :sent_to_lead
  id
}

test "an approval starts the quarantine that was asked for, in its author's name" {
  play(() => {
    (ann, lead) = (developer("Ann"), signed_in("lead"))
    card = waiting_test(ann)
    lead.send(approving(lead, card))
    quarantine = listed(ann, card).test.quarantine else never
    expect (quarantine.owner, quarantine.reason, quarantine.due) == ("Ann", "Times out", march(8))
    expect listed(ann, card).unguarded.map(it => it.name) == ["Paying"]
    expect listed(ann, card).times_quarantined == 1
    expect lead.send(approving(lead, card)) fails e and e.message.contains("no request waiting")
  })
}

test "an approval unlinks or deletes a test, if that's what was asked" {
  play(() => {
    (ann, lead) = (developer("Ann"), signed_in("lead"))
    (pay, search) = (add_behavior(ann, "Paying"), add_behavior(ann, "Searching"))
    journey = add_test(ann, "journey", [copy pay, search])
    _ = ann.send(Server.removals.unlink(seen(ann, journey), pay, "Mocked"))
    expect listed(lead, journey).would_unguard.map(it => it.name) == ["Paying"]
    lead.send(approving(lead, journey))
    expect listed(ann, journey).test.behaviors.map(it => it.name) == ["Searching"]
    _ = ann.send(Server.removals.delete(seen(ann, journey), "Old"))
    lead.send(approving(lead, journey))
    expect listed(ann, journey) fails e and e.kind is :not_found
  })
}

test "only a lead decides a request, and only its author withdraws it" {
  play(() => {
    (ann, bo, lead) = (developer("Ann"), developer("Bo"), signed_in("lead"))
    card = waiting_test(ann)
    expect ann.send(approving(ann, card)) fails e
      and e.message == "Only a quality lead can approve a request."
    expect bo.send(Server.requests.decline(seen(bo, card), "No")) fails e and e.kind is :forbidden
    for other in [bo, lead] {
      expect other.send(Server.requests.withdraw(seen(other, card))) fails e
        and e.kind is :forbidden
    }

    ann.send(Server.requests.withdraw(seen(ann, card)))
    expect status(ann, card) is :working
  })
}

test "an approval is refused if it would now leave more unguarded than the lead was shown" {
  play(() => {
    (ann, lead) = (developer("Ann"), signed_in("lead"))
    (pay, search) = (add_behavior(ann, "Paying"), add_behavior(ann, "Searching"))
    (card, journey) = (add_test(ann, "card", [copy pay]), add_test(ann, "journey", [pay, search]))
    _ = switch_off(ann, journey)
    late = approving(lead, journey)
    _ = switch_off(ann, card)
    expect lead.send(late) fails e and e.code == "changed_elsewhere"
    expect status(ann, journey) is :waiting
  })
}

test "an approval that comes late doesn't cover a newer request" {
  play(() => {
    (ann, lead) = (developer("Ann"), signed_in("lead"))
    card = waiting_test(ann)
    late = approving(lead, card)
    ann.send(Server.requests.withdraw(seen(ann, card)))
    _ = switch_off(ann, card, until: 80)
    expect lead.send(late) fails e and e.code == "changed_elsewhere"
  })
}

test "a request whose return date has passed can be declined, but not approved" {
  play(() => {
    (ann, lead) = (developer("Ann"), signed_in("lead"))
    card = waiting_test(ann)
    wait(24h * 8)
    expect lead.send(approving(lead, card)) fails e
      and e.message.starts_with("Its return date has passed.")
    lead.send(Server.requests.decline(seen(lead, card), "Too late"))
    expect status(ann, card) is :working
  })
}

test "of an approval and a withdrawal at the same time, just one takes effect" {
  play(() => {
    (ann, lead) = (developer("Ann"), signed_in("lead"))
    card = waiting_test(ann)
    racers = [
      (copy lead, approving(lead, card)),
      (copy ann, Server.requests.withdraw(seen(ann, card))),
    ]
    simulate(only: [], () => {
      has_won = tasks.map_index(2, i => racers[i].0.post_call(racers[i].1).status() == 200)
      expect has_won[0] != has_won[1]
      expect status(ann, card) == if has_won[0] { :quarantined } else { :working }
    })
  })
}
