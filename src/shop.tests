// The register of an online shop, for the scenes that read the screens back, and for screenshots.
import server/scenarios { TestClient, wait }
import ./fixtures { add_behavior, add_test, approving, seen, switch_off }
import ./people_fixtures { developer, signed_in }
import ./removals

pub data Shop { priya: TestClient, tomas: TestClient, lead: TestClient }

// It's March 10 when this returns, and the behaviors stand like this:
//
//   Refunds          0 of 2   one was due on March 4, and one is due on March 12
//   Gift cards       0 of 0
//   Checking out     1 of 3   one was due on March 9, one is due on March 20, and the last is waiting
//   Password reset   1 of 1
//   Product search   2 of 3   one is due today, and one is waiting
//   Signing in       3 of 3   one is waiting
pub fn open_shop() -> Shop {
  (priya, tomas, lead) = (developer("Priya"), developer("Tomas"), signed_in("lead"))
  sign_in = add_behavior(lead, "Signing in", "Accounts")
  reset = add_behavior(lead, "Password reset", "Accounts")
  checkout = add_behavior(lead, "Checking out", "Payments")
  refunds = add_behavior(lead, "Refunds", "Payments")
  search = add_behavior(lead, "Product search", "Catalog")
  _ = add_behavior(lead, "Gift cards", "Payments")

  _ = add_test(priya, "signs in with a password", [copy sign_in], "e2e/auth.spec.ts")
  _ = add_test(priya, "signs in by a mailed link", [copy sign_in, reset], "e2e/auth.spec.ts")
  _ = add_test(priya, "filters by size and color", [copy search], "api/search_test.py")
  typos = add_test(priya, "forgives a typo", [copy search], "api/search_test.py")
  card = add_test(tomas, "pays with a saved card", [copy checkout], "e2e/checkout.spec.ts")
  coupon = add_test(tomas, "applies a coupon", [copy checkout], "e2e/checkout.spec.ts")
  partial = add_test(tomas, "refunds part of an order", [copy refunds], "api/refund_test.py")
  full = add_test(tomas, "refunds a whole order", [refunds], "api/refund_test.py")
  journey =
    add_test(tomas, "buys from search to receipt", [sign_in, search, checkout], "e2e/smoke.spec.ts")

  _ = switch_off(tomas, card, until: 3)
  tomas.send(Server.removals.restore(seen(tomas, card), "Raised the timeout to 30 seconds."))
  _ = switch_off(
    tomas,
    partial,
    until: 4,
    reason: "Rounds differently when run after the tax tests.",
  )
  wait(24h * 3)
  _ = switch_off(priya, card, until: 9, reason: "The 3-D Secure frame loads late in 1 run of 8.")
  _ = switch_off(priya, typos, until: 10, reason: "Races the search index's refresh.")
  wait(24h * 4)
  _ = switch_off(tomas, coupon, until: 20, reason: "Shares a coupon code with parallel workers.")
  _ = switch_off(priya, full, until: 12, reason: "The bank's sandbox drops webhooks.")
  lead.send(approving(lead, full, "Support will check refunds by hand until then."))
  wait(24h * 2)
  _ = switch_off(
    tomas,
    journey,
    until: 15,
    reason: "Has blocked four deploys today with a stale cart badge.",
  )
  Shop { priya, tomas, lead }
}
