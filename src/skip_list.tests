// The skip list goes to a test runner, so a wrong line in it switches off the wrong test.
import test_tabs { css }
import server/scenarios { TestClient, wait }
import ./fixtures {
  Team, add_behavior, add_test, approving, edit_test, seen, skip_list_for, switch_off,
}
import ./main { play }
import ./people_fixtures { developer }
import ./removals
import ./shop { open_shop }

with scenarios

fn skip_list(client: TestClient) -> Text {
  tab = client.open_tab("/quarantine")
  tab.click("Copy the skip list")
  tab.copied() else panic("nothing was copied")
}

test "a last guard can't be listed again under its full name" {
  play(() => {
    ann = developer("Ann")
    _ = add_test(ann, "card", [add_behavior(ann, "Paying")], "shop")
    expect add_test(ann, "shop > card", []) fails e and e.field == "name"
  })
}

test "a name has one line in the skip list, with no spaces round it" with test_tabs {
  play(() => {
    ann = developer("Ann")
    _ = switch_off(ann, add_test(ann, "cash\nshop > card", []))
    _ = switch_off(ann, add_test(ann, " coupon ", [], "shop "))
    expect skip_list(ann) == "cash shop > card\nshop > coupon"
  })
}

test "a restored test leaves the quarantine and the skip list, and guards again" with test_tabs {
  play(() => {
    tab = open_shop().priya.open_tab("/quarantine")
    tab.click("Restore refunds part of an order")
    tab.click("Switch it on")
    expect tab.is_visible("The test is back on guard.")
    expect tab.is_visible("4 tests are switched off, and 1 is overdue.")
    expect not tab.has_text(css("table"), "unguarded")
    tab.click("Copy the skip list")
    expect tab.is_visible("Copied 4 tests to skip.")
    expect tab.copied() == """
      api/refund_test.py > refunds a whole order
      api/search_test.py > forgives a typo
      e2e/checkout.spec.ts > applies a coupon
      e2e/checkout.spec.ts > pays with a saved card
      """
  })
}

test "the skip list has what's in quarantine, however overdue, and nothing that's waiting" {
  play(() => {
    Team { ann, bo, lead, runner, card, wallet, .. } = Team()
    expect skip_list_for(runner) == ""
    expect switch_off(ann, card, until: 8) is :done
    expect switch_off(bo, wallet, until: 20) is :sent_to_lead
    expect skip_list_for(runner) == "pay > card\n"
    wait(24h * 8)
    expect skip_list_for(runner) == "pay > card\n"
    lead.send(approving(lead, wallet))
    expect skip_list_for(runner) == "pay > card\npay > wallet\n"
    ann.send(Server.removals.restore(seen(ann, card), ""))
    expect skip_list_for(runner) == "pay > wallet\n"
  })
}

test "the skip list is in the order of its lines, and not of its dates" {
  play(() => {
    Team { ann, runner, card, .. } = Team()
    _ = switch_off(ann, card, until: 2)
    _ = switch_off(ann, add_test(ann, " cash\nback ", []), until: 9)
    expect skip_list_for(runner) == "cash back\npay > card\n"
  })
}

// ## Any way of entering a test

table Padding | text: Str {
  bare        | ""
  space       | " "
  wide_space  | "\u{3000}"
  line_feed   | "\n"
}

table Gap         | text: Str {
  space           | " "
  line_feed       | "\n"
  carriage_return | "\r"
  line_separator  | "\u{2028}"
}

// How much of "shop > cart > pays by" is put in the suite, and how much in the name.
table Split | suite: Str    | rest: Str {
  no_suite  | ""            | "shop > cart > pays by"
  file      | "shop"        | "cart > pays by"
  group     | "shop > cart" | "pays by"
}

type Payment = card | cash

// The runner has two tests, "shop > cart > pays by card" and "shop > cart > pays by cash".
data Spelling { payment: Payment, split: Split, gap: Gap, padding: Padding, is_an_edit: Bool }

fn enter(client: TestClient, spelling: Spelling, placeholder: Str) -> Text {
  Spelling { payment, split, gap, padding, is_an_edit } = spelling
  name: Text = "{padding.text}{split.rest}{gap.text}{payment.name}{padding.text}"
  suite: Text = "{padding.text}{split.suite}{padding.text}"
  if not is_an_edit { return add_test(client, name, [], suite) }
  id = add_test(client, placeholder, [])
  edit_test(client, id, name: name, suite: suite)
  id
}

test "however a test is entered, it's listed once, and skipped by the runner's name for it" (
  spellings: [Spelling; 4],
) with test_tabs {
  set_time_limit(2m)
  play(() => {
    ann = developer("Ann")
    var entered = List<Text>()
    for i, spelling in spellings {
      placeholder: Text = "untitled {i}"
      line: Text = "shop > cart > pays by {spelling.payment.name}"
      if entered.has(line) {
        expect enter(ann, spelling, placeholder) fails e and e.field == "name"
      } else {
        _ = switch_off(ann, enter(ann, spelling, placeholder))
        entered.push(line)
      }
    }

    expect skip_list(ann) == entered.sorted().join("\n")
  })
}
