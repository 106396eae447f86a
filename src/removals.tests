import tasks
import server/scenarios { kill, start, wait }
import ./account { signed_in }
import ./fixtures { add_behavior, add_test, listed, march, seen, status, switch_off }
import ./main { play }
import ./people { developer }

with scenarios

test "a guard is quarantined at once, unless it's the last, even for a lead" {
  play(() => {
    who = if each(false, true) { signed_in("lead") } else { developer("Ann") }
    pay = add_behavior(who, "Paying")
    (card, cash) = (add_test(who, "card", [copy pay]), add_test(who, "cash", [pay]))
    expect switch_off(who, card) is :done and status(who, card) is :quarantined
    expect switch_off(who, cash) is :sent_to_lead and status(who, cash) is :waiting
  })
}

test "a test waits for the lead if it's the last guard of any one of its behaviors" {
  play(() => {
    ann = developer("Ann")
    (pay, search) = (add_behavior(ann, "Paying"), add_behavior(ann, "Searching"))
    (card, journey) = (add_test(ann, "card", [copy pay]), add_test(ann, "journey", [pay, search]))
    expect switch_off(ann, journey) is :sent_to_lead

    // While it waits, it still guards Paying.
    expect switch_off(ann, card) is :done
  })
}

test "when developers quarantine a behavior's last tests at once, the last of them waits" {
  play(() => {
    team = ["Ann", "Bo", "Cy", "Di"][..each(2, 4)].map(name => developer(name))
    pay = add_behavior(team[0], "Paying")
    ids = List.filled_by(team.size, i => add_test(team[0], "test {i}", [copy pay]))
    simulate(only: [], () => {
      outcomes = tasks.map_index(team.size, i => switch_off(team[i], ids[i]))
      expect outcomes.count(outcome => outcome is :sent_to_lead) == 1
      for i, outcome in outcomes {
        expect status(team[0], ids[i]) == if outcome is :done { :quarantined } else { :waiting }
      }
    })
  })
}

test "deleting or unlinking a last guard waits for the lead too" {
  play(() => {
    ann = developer("Ann")
    (pay, search) = (add_behavior(ann, "Paying"), add_behavior(ann, "Searching"))
    (card, cash) = (add_test(ann, "card", [copy pay]), add_test(ann, "cash", [copy pay]))
    journey = add_test(ann, "journey", [copy pay, copy search])
    expect ann.send(Server.removals.unlink(seen(ann, journey), pay, "Mocked")) is :done
    expect ann.send(Server.removals.unlink(seen(ann, journey), pay, "Mocked")) fails e
      and e.message.contains("isn't linked")
    expect ann.send(Server.removals.unlink(seen(ann, journey), search, "Mocked")) is :sent_to_lead
    expect ann.send(Server.removals.delete(seen(ann, card), "Old")) is :done
    expect listed(ann, card) fails e and e.kind is :not_found
    expect ann.send(Server.removals.delete(seen(ann, cash), "Old")) is :sent_to_lead
  })
}

test "a test that's in quarantine or waiting can't be removed again" {
  play(() => {
    (ann, bo) = (developer("Ann"), developer("Bo"))
    pay = add_behavior(ann, "Paying")
    (card, cash) = (add_test(ann, "card", [copy pay]), add_test(ann, "cash", [copy pay]))
    _ = (switch_off(ann, card), switch_off(ann, cash))
    expect switch_off(bo, card) fails e and e.message == "Ann has already quarantined this test."
    expect switch_off(bo, cash) fails e and e.message.starts_with("Ann already has a request")
    expect bo.send(Server.removals.delete(seen(bo, card), "Old")) fails e
      and e.message.contains("restore it first")
    expect bo.send(Server.removals.unlink(seen(bo, card), pay, "Old")) fails e
      and e.message.contains("restore it first")
  })
}

test "a return date can be from today to 90 days ahead" {
  play(() => {
    ann = developer("Ann")
    (first, second) = (add_test(ann, "first", []), add_test(ann, "second", []))
    for day in [0, 92, 2_000_000] {
      expect switch_off(ann, first, until: day) fails e and e.field == "due"
    }

    expect switch_off(ann, first, until: 1) is :done and switch_off(ann, second, until: 91) is :done
  })
}

test "an overdue test stays in quarantine, through a restart, until someone restores it" {
  play(() => {
    (ann, bo) = (developer("Ann"), developer("Bo"))
    card = add_test(ann, "card", [])
    _ = switch_off(ann, card, until: 1)
    wait(14h + 58m)
    expect status(ann, card) is :quarantined
    wait(3m)
    expect status(ann, card) is :overdue
    kill()
    wait(480h)
    start([])
    expect status(ann, card) is :overdue
    bo.send(Server.removals.restore(seen(bo, card), ""))
    expect status(ann, card) is :working
    expect bo.send(Server.removals.restore(seen(bo, card), "")) fails e
      and e.message.contains("isn't in quarantine")
  })
}

test "a day ends at midnight in the server's time zone" {
  play(() => {
    kill()
    start(["TZ=JST-9"])
    ann = developer("Ann")
    (card, cash) = (add_test(ann, "card", []), add_test(ann, "cash", []))
    _ = switch_off(ann, card, until: 1)
    wait(6h)
    expect status(ann, card) is :overdue
    expect switch_off(ann, cash, until: 1) fails e and e.field == "due"
  })
}

test "a restore that comes late doesn't end a newer quarantine" {
  play(() => {
    (ann, bo) = (developer("Ann"), developer("Bo"))
    card = add_test(ann, "card", [])
    _ = switch_off(ann, card)
    late = Server.removals.restore(seen(bo, card), "")
    ann.send(Server.removals.restore(seen(ann, card), ""))
    wait(1s)
    _ = switch_off(ann, card)
    expect bo.send(late) fails e and e.code == "changed_elsewhere"
    expect listed(ann, card).times_quarantined == 2
  })
}

test "a quarantine is saved once, even if the server crashes or its disk fails" {
  play(() => {
    ann = developer("Ann")
    card = add_test(ann, "card", [])
    same_call = ann.with_header("idempotency-key", "k1")
    _ = simulate(() => same_call.post_call(Server.removals.quarantine(card, "Times out", march(8))))
    expect switch_off(same_call, card) is :done
    expect listed(ann, card).times_quarantined == 1
  })
}
