import calls { Seen }
import server/access_test { Customer }
import server/scenarios { TestClient, anonymous }
import server/two_worlds
import ./fixtures {
  add_behavior, add_test, march, new_runner, put_report, report_of, seen, side_of,
}
import ./main { play }
import ./merges { Merge, Side }
import ./people { HeldRole }
import ./people_fixtures { developer, invited, joined, signed_in }
import ./removals
import ./requests { Approval }
import ./roles { Role }
import ./shown

// The team shares one register, so what this finds is a route that lets in a newcomer or someone
// who has left, or lets a developer do what's for a lead. It finds each export by itself.
test "each route refuses those whom it isn't for" with scenarios {
  set_time_limit(5m)
  access_test.run(play, set_up_users, [:shared("/*")])
}

// These play a scene twice, changing only a secret, and fail if any route then sends an outsider
// something different.
test "only a lead can tell what someone's email address is" with scenarios {
  set_time_limit(5m)
  two_worlds.run(play, worlds => {
    (lead, bo) = (signed_in("lead"), developer("bo"))
    _ = worlds.secretly_either(
      owner: lead,
      outsiders: [bo, anonymous()],
      () => lead.post_call(Server.people.invite("Ann", "ann@example.com", :developer)),
      () => lead.post_call(Server.people.invite("Ann", "amy@example.com", :developer)),
    )

    card = add_test(bo, "card", [add_behavior(bo, "Paying")])
    for outsider in [copy bo, anonymous()] { try_each_decision(outsider, seen(bo, card)) }
    spare = add_test(bo, "spare", [])
    _ = bo.send(Server.removals.quarantine(spare, "Times out", march(8)))
    bo.send(Server.removals.reschedule(seen(bo, spare), march(9), "Why"))
    bo.send(Server.removals.restore(seen(bo, spare), ""))
  })
}

test "neither a newcomer nor a visitor can tell what's in the register" with scenarios {
  set_time_limit(5m)
  two_worlds.run(play, worlds => {
    (ann, mal) = (developer("ann"), joined("mal"))
    card = add_test(ann, "card", [add_behavior(ann, "Paying")])
    (as_it_was, runner) = (seen(ann, card), new_runner(signed_in("lead")))
    _ = worlds.secretly(owner: ann, outsiders: [copy mal, anonymous()], () => {
      _ = put_report(runner, "build-7", "<a><testcase name='card'/><testcase name='cash'/></a>")
      _ = add_test(ann, "partial", [add_behavior(ann, "Refunds")])
      ann.post_call(Server.removals.quarantine(card, "Times out", march(8)))
    })

    for outsider in [mal, anonymous()] { try_each_decision(outsider, as_it_was) }
  })
}

// two_worlds can't make up these calls by itself.
fn try_each_decision(client: TestClient, test: Seen<shown.Test>) {
  approval = Seen.of(Approval { test: test.value, would_unguard: [] })
  _ = client.post_call(Server.requests.approve(approval, ""))
  _ = client.post_call(Server.requests.decline(test, "Why"))
  _ = client.post_call(Server.requests.withdraw(test))
  _ = client.post_call(Server.removals.restore(test, ""))
  _ = client.post_call(Server.removals.reschedule(test, march(9), "Why"))
  _ = client.post_call(Server.removals.unlink(test, test.value.behaviors[0].id, "Why"))
  side = side_of(test.value)
  _ = client.post_call(Server.merges.candidates(side.id, ""))
  _ = client.post_call(Server.merges.preview(side.id, "gone"))
  _ = client.post_call(Server.merges.merge(Seen.of(Merge {
    duplicate: side,
    kept: Side { ..side, id: "gone" },
  })))

  _ = client.post_call(Server.removals.delete(test, "Why"))
}

// What a newcomer may use comes after `except`, so that a route that's added later is refused too.
const only_for_the_team = """
  /_calls/* except /_calls/account/* /_calls/reset/* /_calls/session /_calls/sign_out
  """

const only_for_leads = """
  /_calls/people/* /_calls/requests/approve /_calls/requests/decline /_calls/behaviors/delete
  /_calls/keys/*
  """

// This is called for each of two users, on one server.
fn set_up_users(name: Str) -> Customer {
  (lead, user, signed_out) = (signed_in("lead"), developer(name), developer("old-{name}"))
  expect signed_out.post("/_calls/sign_out", "").status() == 204
  (leaver, leaver_id) = invited("left-{name}")
  lead.send(Server.people.set_disabled(leaver_id, true))

  // access_test can't make up a change of role that works.
  for (held, role) in [(Role.developer, Role.lead), (Role.lead, Role.developer)] {
    lead.send(Server.people.set_role(Seen.of(HeldRole { id: leaver_id, role: held }), role))
  }

  runner = new_runner(lead, "key-{name}")
  behavior_ids = ["Paying", "Refunds"].map(it => add_behavior(user, "{it}-{name}"))
  _ = add_test(user, "card-{name}", behavior_ids, "pay")
  report = report_of([("card-{name}", :passed), ("cash-{name}", :failed)])
  expect put_report(runner, "build-{name}", report).status() == 200
  Customer {
    people: [copy user, copy runner],
    staff: [lead],
    staff_only: ["/_calls/people/*", "/_calls/keys/*"],
    refused: [
      (user, only_for_leads),
      (joined("new-{name}"), only_for_the_team),
      (leaver, only_for_the_team),
      (runner, "/_calls/* except /_calls/account/sign_in /_calls/account/join /_calls/reset/*"),
      (signed_out, "/_calls/account/me"),
    ],
  }
}
