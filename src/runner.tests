// What a key opens, and what it doesn't.
import tasks
import server/scenarios { anonymous, kill, start, wait }
import ./catalog
import ./fixtures {
  Team, approving, new_runner, put_report, report_of, seen, skip_list_for, status, switch_off,
  verdicts,
}
import ./history
import ./keys
import ./main { play }
import ./people
import ./people_fixtures { id_of, invited }
import ./removals

with scenarios

test "a key can't list the tests, restore one, approve a request or create another key" {
  play(() => {
    Team { ann, bo, lead, runner, card, wallet, .. } = Team()
    _ = switch_off(ann, card)
    _ = switch_off(bo, wallet)
    replies = [
      runner.post_call(Server.catalog.list(:all)),
      runner.post_call(Server.removals.restore(seen(ann, card), "")),
      runner.post_call(approving(lead, wallet)),
      runner.post_call(Server.keys.create("Another")),
    ]
    expect replies.map(reply => reply.status()) == [401, 401, 401, 401]
    expect status(ann, card) is :quarantined and status(ann, wallet) is :waiting
  })
}

test "the runner's routes take nothing but a key, and not even a lead's session" {
  play(() => {
    lead = Team().lead
    made_up = anonymous().with_header("authorization", "Bearer ftq_{"0".repeat(40)}")
    for client in [anonymous(), made_up, lead] {
      expect client.get("/runner/skip-list").status() == 401
      expect put_report(client, "build-1", report_of([("card", :passed)])).status() == 401
    }
  })
}

test "a key outlasts its lead, and works until it's revoked, after which its results stay" {
  play(() => {
    Team { ann, lead, runner, card, .. } = Team()
    (lea, _) = invited("Lea", :lead)
    lea.send(Server.people.set_disabled(id_of(lead, "lead"), true))
    kill()
    start([])
    expect put_report(runner, "build-1", report_of([("card", :passed)])).status() == 200

    spare = new_runner(lea, "Spare")
    lea.send(Server.keys.revoke(lea.send(Server.keys.list())[0].id))
    expect runner.get("/runner/skip-list").status() == 401
    for run in ["build-1", "build-2"] {
      expect put_report(runner, run, report_of([("card", :passed)])).status() == 401
    }

    expect skip_list_for(spare) == ""
    expect verdicts(ann, card) == [:passed]
    events = ann.send(Server.history.page(:everything, "")).events
    expect events.filter(it => it.subject.name == "CI").map(it => (it.actor, it.action))
      == [("Lea", :key_revoked), ("Quality Lead", :key_created)]
  })
}

test "a report that's still arriving when its key is revoked is refused" {
  play(() => {
    Team { ann, lead, runner, card, .. } = Team()
    (reply, _) = tasks.all(
      () => put_report(runner.with_slow_body(4s), "build-1", report_of([("card", :passed)])),
      () => {
        wait(2s)
        lead.send(Server.keys.revoke(lead.send(Server.keys.list())[0].id))
      },
    )

    expect reply.status() == 401 and verdicts(ann, card) == []
  })
}
