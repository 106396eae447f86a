import server/access_test { Customer }
import server/scenarios { anonymous }
import server/two_worlds
import ./account { joined, signed_in }
import ./behaviors { BehaviorDetails }
import ./main { play }
import ./people { developer, invited }

// The team shares one register, so what this finds is a route that lets in a newcomer or someone
// who has left, or lets a developer do what's for a lead. It finds each export by itself.
test "each route refuses those whom it isn't for" with scenarios {
  set_time_limit(5m)
  access_test.run(play, set_up_users, [
    :shared("/_calls/account/join"),
    :shared("/_calls/reset/*"),
    :shared("/_calls/behaviors/*"),
    :shared("/_calls/catalog/*"),
    :shared("/_calls/history/*"),
    :shared("/_calls/removals/*"),
    :shared("/_calls/requests/*"),
  ])
}

// These play a scene twice, changing only a secret, and fail if any route then sends an outsider
// something different.
test "only a lead can tell what someone's email address is" with scenarios {
  set_time_limit(5m)
  two_worlds.run(play, worlds => {
    (lead, bo) = (signed_in("lead"), developer("bo"))
    _ = worlds.secretly_either(
      owner: lead,
      outsiders: [bo, anonymous()],
      () => lead.post_call(Server.people.invite("Ann", "ann@example.com", :developer)),
      () => lead.post_call(Server.people.invite("Ann", "amy@example.com", :developer)),
    )
  })
}

test "neither a newcomer nor a visitor can tell what's in the register" with scenarios {
  set_time_limit(5m)
  two_worlds.run(play, worlds => {
    ann = developer("ann")
    _ = worlds.secretly(owner: ann, outsiders: [joined("mal"), anonymous()], () => {
      ann.post_call(Server.behaviors.add(BehaviorDetails { name: "Refunds" }))
    })
  })
}

// What a newcomer may use comes after `except`, so that a route that's added later is refused too.
const only_for_the_team = """
  /_calls/* except /_calls/account/* /_calls/reset/* /_calls/session /_calls/sign_out
  """

// This is called for each of two users, on one server.
fn set_up_users(name: Str) -> Customer {
  (lead, signed_out) = (signed_in("lead"), developer("old-{name}"))
  expect signed_out.post("/_calls/sign_out", "").status() == 204
  (leaver, leaver_id) = invited("left-{name}")
  Customer {
    people: [developer(name)],
    staff: [copy lead],
    staff_only: ["/_calls/people/*"],
    refused: [(signed_out, "/_calls/account/me"), (joined("new-{name}"), only_for_the_team)],
    leavers: [(leaver, lead.new_call(Server.people.set_disabled(leaver_id, true)))],
  }
}
