// The skip list goes to a test runner, so a wrong line in it switches off the wrong test.
import test_tabs
import server/scenarios { TestClient }
import ./fixtures { add_behavior, add_test, edit_test, switch_off }
import ./main { play }
import ./people_fixtures { developer }

with scenarios, test_tabs

fn skip_list(client: TestClient) -> Text {
  tab = client.open_tab("/quarantine")
  tab.click("Copy the skip list")
  tab.copied() else panic("nothing was copied")
}

test "a last guard can't be listed again under its full name" {
  play(() => {
    ann = developer("Ann")
    _ = add_test(ann, "card", [add_behavior(ann, "Paying")], "shop")
    expect add_test(ann, "shop > card", []) fails e and e.field == "name"
  })
}

test "a name has one line in the skip list, with no spaces round it" {
  play(() => {
    ann = developer("Ann")
    _ = switch_off(ann, add_test(ann, "cash\nshop > card", []))
    _ = switch_off(ann, add_test(ann, " coupon ", [], "shop "))
    expect skip_list(ann) == "cash shop > card\nshop > coupon"
  })
}

// ## Any way of entering a test

table Padding | text: Str {
  bare        | ""
  space       | " "
  wide_space  | "\u{3000}"
  line_feed   | "\n"
}

table Gap         | text: Str {
  space           | " "
  line_feed       | "\n"
  carriage_return | "\r"
  line_separator  | "\u{2028}"
}

// How much of "shop > cart > pays by" is put in the suite, and how much in the name.
table Split | suite: Str    | rest: Str {
  no_suite  | ""            | "shop > cart > pays by"
  file      | "shop"        | "cart > pays by"
  group     | "shop > cart" | "pays by"
}

type Payment = card | cash

// The runner has two tests, "shop > cart > pays by card" and "shop > cart > pays by cash".
data Spelling { payment: Payment, split: Split, gap: Gap, padding: Padding, is_an_edit: Bool }

fn enter(client: TestClient, spelling: Spelling, placeholder: Str) -> Text {
  Spelling { payment, split, gap, padding, is_an_edit } = spelling
  name: Text = "{padding.text}{split.rest}{gap.text}{payment.name}{padding.text}"
  suite: Text = "{padding.text}{split.suite}{padding.text}"
  if not is_an_edit { return add_test(client, name, [], suite) }
  id = add_test(client, placeholder, [])
  edit_test(client, id, name: name, suite: suite)
  id
}

test "however a test is entered, it's listed once, and skipped by the runner's name for it" (
  spellings: [Spelling; 4],
) {
  set_time_limit(2m)
  play(() => {
    ann = developer("Ann")
    var entered = List<Text>()
    for i, spelling in spellings {
      placeholder: Text = "untitled {i}"
      line: Text = "shop > cart > pays by {spelling.payment.name}"
      if entered.has(line) {
        expect enter(ann, spelling, placeholder) fails e and e.field == "name"
      } else {
        _ = switch_off(ann, enter(ann, spelling, placeholder))
        entered.push(line)
      }
    }

    expect skip_list(ann) == entered.sorted().join("\n")
  })
}
