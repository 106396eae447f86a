// Merging, as the server does it. merge_dialog.tests has the page's side.
import calls { ExportCall }
import tasks
import server/scenarios { TestClient, kill, start, stored_rows }
import ./behaviors
import ./catalog
import ./fixtures {
  Pay, Team, add_many, add_test, approving, edit_test, links_of, listed, march, merging, offered,
  put_report, report, report_of, seen, skip_list_for, status, switch_off, verdicts,
}
import ./history
import ./main { play }
import ./people_fixtures { joined }
import ./removals

with scenarios

// For Paying, Refunds and Saving cards.
fn guard_counts(client: TestClient) -> List<Int> {
  client.send(Server.behaviors.list()).map(it => it.guard_count)
}

// Returns what the deed adds to the history, oldest first.
fn events_of(client: TestClient, deed: fn()) -> List<Text> {
  count = stored_rows("history").size
  deed()
  added =
    client.send(Server.history.page(:everything, "")).events[..stored_rows("history").size - count]
  added.reversed().map(it => {
    verb = match it.action {
      :linked => "linked"
      :removed(:delete) => "deleted"
      else => "did something else to"
    }

    "{it.actor} {verb} {it.subject.name} ({it.behaviors.join(", ")}) {it.note}".trim()
  })
}

// Returns why the call is refused, having checked that it changed nothing.
fn refusal(client: TestClient, call: ExportCall<()>) -> Text {
  tables = ["tests", "history", "results"]
  before = tables.map(table => stored_rows(table))
  client.send(call) catch e {
    expect tables.map(table => stored_rows(table)) == before
    return e.message
  }

  "It wasn't refused."
}

test "the kept test gains the duplicate's behaviors, even one whose last guard that was" {
  play(() => {
    Pay { team: Team { ann, card, wallet, .. }, visa, .. } = Pay()
    wallet_was = listed(ann, wallet)
    expect events_of(ann, () => ann.send(merging(ann, card, visa)))
      == ["Ann linked visa (Refunds)", "Ann deleted card (Paying, Refunds) Merged into pay > visa"]
    expect links_of(ann, visa) == ["Paying", "Refunds", "Saving cards"]
    expect listed(ann, card) fails e and e.kind is :not_found
    expect guard_counts(ann) == [2, 1, 1] and listed(ann, wallet) == wallet_was
  })
}

test "a merge that gains nothing only records the deletion" {
  play(() => {
    Pay { team: Team { bo, card, wallet, .. }, visa, .. } = Pay()
    were = [listed(bo, card), listed(bo, visa)]
    expect events_of(bo, () => bo.send(merging(bo, wallet, visa)))
      == ["Bo deleted wallet (Paying) Merged into pay > visa"]
    expect guard_counts(bo) == [2, 1, 1] and [listed(bo, card), listed(bo, visa)] == were
  })
}

test "the duplicate's results go with it, and its line is then unlisted" {
  play(() => {
    Pay { team: Team { ann, runner, card, .. }, visa, .. } = Pay()
    for _ in 0..2 {
      report(runner, [("visa", :passed), ("card", :passed), ("card", :failed)])
    }

    ann.send(merging(ann, card, visa))
    if each(false, true) {
      kill()
      start([])
    }

    expect verdicts(ann, visa) == [:passed, :passed] and listed(ann, visa).marks == []
    expect stored_rows("results").size == 1 and offered(ann) == []
    reply = put_report(runner, "third", report_of([("visa", :passed), ("card", :passed)]))
    expect reply.body == `{"matched":1,"unlisted":1}` and offered(ann) == ["card"]
  })
}

test "a kept test stays in quarantine, on the same terms" {
  play(() => {
    Team { ann, bo, runner, wallet, .. } = Pay().team
    _ = switch_off(ann, wallet, until: 8)
    (was, walet) = (listed(bo, wallet), add_test(bo, "walet", [], "pay"))
    bo.send(merging(bo, walet, wallet))
    expect listed(bo, walet) fails e and e.kind is :not_found
    expect listed(bo, wallet) == was
      and was.test.quarantine is some(it)
      and (it.owner, it.due) == ("Ann", march(8))
    expect skip_list_for(runner) == "pay > wallet\n"
  })
}

test "when two tests are merged into each other at once, one is left with all their behaviors" {
  play(() => {
    Pay { team: Team { ann, bo, card, .. }, visa, .. } = Pay()
    attempts = [(copy ann, merging(ann, card, visa)), (copy bo, merging(bo, visa, card))]
    simulate(only: [], () => {
      replies = tasks.map(attempts, ((who, call)) => who.post_call(call).status())
      expect replies.sorted() == [200, 404]
      left = if replies[0] == 200 { visa } else { card }
      expect links_of(ann, left) == ["Paying", "Refunds", "Saving cards"]
      events = ann.send(Server.history.page(:everything, "")).events
      expect events.count(it => it.action is :removed(:delete)) == 1
    })
  })
}

test "a test isn't merged into itself, nor by a newcomer, nor with only a key" {
  play(() => {
    Pay { team: Team { ann, runner, card, .. }, visa, .. } = Pay()
    expect refusal(ann, merging(ann, card, card)) == "A test can't be merged into itself."
    expect refusal(joined("mal"), merging(ann, card, visa))
      == "A quality lead has to let you in first."
    expect runner.post_call(merging(ann, card, visa)).status() == 401
    expect links_of(ann, card) == ["Paying", "Refunds"]
      and links_of(ann, visa) == ["Paying", "Saving cards"]
  })
}

type Meddling = link | unlink | rename | move | delete

test "a merge is refused if either test has changed or gone since it was shown" {
  play(() => {
    Pay { team: Team { ann, bo, paying, card, .. }, visa, refunds, saving, .. } = Pay()
    _ = add_test(bo, "spare", [copy refunds, copy saving])  // so that no deletion has to wait
    (id, lacked, which) = each((card, saving, "duplicate"), (visa, refunds, "test to keep"))
    as_seen = merging(ann, card, visa)
    how = Meddling.all[each(0..5)]
    match how {
      :link => bo.send(Server.catalog.link(id, [lacked]))
      :unlink => _ = bo.send(Server.removals.unlink(seen(bo, id), paying, "Mocked"))
      :rename => edit_test(bo, id, name: "cash")
      :move => edit_test(bo, id, suite: "e2e")
      :delete => _ = bo.send(Server.removals.delete(seen(bo, id), "Old"))
    }

    expect refusal(ann, as_seen)
      == if how is :delete {
        "The {which} isn't in the register any more."
      } else {
        "The name, suite or behaviors of the {which} have changed since you saw them."
      }
  })
}

// ## Where a merge meets the rules for deleting

test "a duplicate that's in quarantine or waiting isn't merged, even by a lead" {
  play(() => {
    Pay { team: Team { ann, lead, card, wallet, .. }, visa, .. } = Pay()
    who = if each(false, true) { lead } else { ann }
    as_seen = [merging(who, wallet, visa), merging(who, card, visa)]
    expect switch_off(ann, wallet) is :done and switch_off(ann, card) is :sent_to_lead
    expect as_seen.map(call => refusal(who, call)) == [
      "This test is in quarantine, so restore it first.",
      "Ann already has a request about this test, which is waiting for the lead.",
    ]
  })
}

test "a last guard isn't merged into a test that's in quarantine, but any other guard is" {
  play(() => {
    Team { ann, lead, card, wallet, .. } = Pay().team
    as_seen = merging(ann, card, wallet)
    _ = switch_off(ann, wallet)
    expect refusal(if each(false, true) { lead } else { ann }, as_seen)
      == "This is the last guard of Refunds, and the test to keep is in quarantine. Restore that one first."

    _ = add_test(ann, "partial", [listed(ann, card).test.behaviors[1].id])
    ann.send(as_seen)
    expect links_of(ann, wallet) == ["Paying", "Refunds"] and status(ann, wallet) is :quarantined
    expect guard_counts(ann) == [1, 1, 1]
  })
}

test "a kept test's request goes on waiting, and an approval from before the merge doesn't count" {
  play(() => {
    Pay { team: Team { ann, bo, lead, card, .. }, visa, .. } = Pay()
    expect switch_off(bo, visa) is :sent_to_lead
    (approval, asked) = (approving(lead, visa), listed(bo, visa).test.request)
    ann.send(merging(ann, card, visa))
    expect listed(bo, visa).test.request == asked and guard_counts(ann) == [2, 1, 1]
    expect lead.send(approval) fails e and e.code == "changed_elsewhere"
    expect listed(lead, visa).would_unguard.map(it => it.name) == ["Saving cards", "Refunds"]
  })
}

test "the reason has the kept test's skip-list line, however long or odd that is" {
  play(() => {
    Team { ann, wallet, .. } = Team()
    word = "🧪".repeat(200)
    (name, suite, line) = each((word, word, "{word} > {word}"), (" cash\nback ", "", "cash back"))
    kept = add_test(ann, name, [], suite)
    ann.send(merging(ann, wallet, kept))
    expect ann.send(Server.history.page(:everything, "")).events[0].note == "Merged into {line}"
  })
}

// ## Finding the test to keep

fn lines_found(client: TestClient, duplicate_id: Str, search: Str) -> List<Text> {
  client.send(Server.merges.candidates(duplicate_id, search)).map(it => it.name)
}

test "other tests are found by the words of their name and suite, in any order" {
  play(() => {
    Team { ann, card, .. } = Pay().team
    _ = add_test(ann, "Visá", [], "travel")
    expect lines_found(ann, card, "")
      == ["pay > amex", "pay > visa", "pay > wallet", "travel > Visá"]
    expect lines_found(ann, card, "VISA") == ["pay > visa", "travel > Visá"]
    expect lines_found(ann, card, "pay") == ["pay > amex", "pay > visa", "pay > wallet"]
    expect lines_found(ann, card, " visa  trav ") == ["travel > Visá"]
    expect lines_found(ann, card, "card") == []
  })
}

test "a test whose whole line is typed isn't crowded out by others that match" {
  play(() => {
    team = Pay().team
    add_many(team, List.filled_by(60, i => Text("a visa {i.zero_pad(2)}")))
    found = lines_found(team.ann, team.card, "Pay > visa")
    expect found.size == 50 and found[..2] == ["pay > visa", "pay > a visa 00"]
  })
}
