// Choosing a test by searching for it.
import random
import test_tabs { BrowserTab, css, role }
import server/scenarios { TestClient, wait }
import ./behaviors
import ./catalog
import ./fixtures { Pay, Team, add_test, edit_test, listed }
import ./main { play }

with scenarios

fn open_merge(team: Team) -> BrowserTab {
  tab = team.ann.open_tab("/tests/{team.card}")
  tab.click("Merge into…")
  tab
}

test "Enter chooses nothing to merge into until the search has answered" with test_tabs {
  play(() => {
    tab = open_merge(Pay().team)
    expect tab.texts(role(:option)) == ["pay > amex", "pay > visa", "pay > wallet"]
    if each(false, true) {
      tab.set_network(:offline)
      tab.type("Test to keep", "wallet")
    } else {
      tab.set_network(:late_reply(2s), only: "wallet")
      tab.paste("Test to keep", "wallet")
    }

    tab.press("enter")
    tab.set_network(:ok)
    wait(40s)
    expect tab.texts(role(:option)) == ["pay > wallet"]
    expect tab.texts(css(".outcome p")) == ["Choose a test, to see which behaviors it will gain."]
    expect tab.is_disabled("Merge")
    tab.press("enter")
    expect tab.texts(css(".outcome p"))[0] == "pay > wallet gains Refunds."
  })
}

fn open_link(pay: Pay) -> BrowserTab {
  tab = pay.team.ann.open_tab("/behaviors/{pay.refunds}")
  tab.click("Link a test")
  tab
}

// Adds "refund case 0" to "refund case 49", and then "refund".
fn add_crowd(client: TestClient) {
  for i in 0..50 { _ = add_test(client, "refund case {i}", [], "pay") }
  _ = add_test(client, "refund", [], "pay")
}

test "Link a test finds a whole line first, and words in any order, but no test that's linked"
    with test_tabs {
  play(() => {
    pay = Pay()
    add_crowd(pay.team.ann)
    tab = open_link(pay)
    tab.type("Test to link", "pay > refund")
    expect tab.texts(role(:option))[0] == "pay > refund"
    tab.click(role(:option, "pay > refund"))
    tab.click("Link")
    guards = pay.team.ann.send(Server.behaviors.one(pay.refunds)).tests
    expect guards.map(it => it.name) == ["card", "refund"]
    expect tab.texts(css(".tally")) == ["2 of 2 tests working"]

    tab.click("Link a test")
    tab.type("Test to link", "wallet PAY")
    expect tab.texts(role(:option)) == ["pay > wallet"]
    tab.type("Test to link", "card")
    expect tab.texts(role(:option)) == []
  })
}

test "Link a test's list leaves its buttons free" with test_tabs {
  play(() => {
    tab = open_link(Pay())
    tab.type("Test to link", "pay")
    list = tab.bounding_box(css("[role=listbox]"))
    expect ["Cancel", "Link"].all(label => not list.overlaps(tab.bounding_box(label)))
  })
}

// ## Whatever is done, in whatever order

table Search | text: Str {
  nothing    | ""
  several    | "pay"
  one        | "wallet"
  two        | "VISA pay"
  line       | "pay > visa"
  unknown    | "zebra"
}

type Connection = ok | late | offline

type Step =
  | search(Search, Connection)
  | add_letter(Connection)
  | enter
  | down_and_enter
  | click
  | pause
  | rename  // Bo swaps the names of "visa" and "wallet".

fn is_allowed_by(search: Str, line: Str) -> Bool {
  search.lower_ascii().split(' ').list().all(word => line.contains(word))
}

fn connect(tab: BrowserTab, connection: Connection) {
  match connection {
    :ok => tab.set_network(:ok)
    :late => tab.set_network(:late_reply(2s), only: "/_calls/merges/candidates", optional: true)
    :offline => tab.set_network(:offline, optional: true)
  }
}

fn swap_names(client: TestClient, first: Str, second: Str) {
  names = [first, second].map(id => listed(client, id).test.details.name)
  edit_test(client, first, name: "spare")
  edit_test(client, second, name: names[0])
  edit_test(client, first, name: names[1])
}

fn take_step(pay: Pay, tab: BrowserTab, field: Str, step: Step) {
  match step {
    :search(search, connection) => {
      connect(tab, connection)
      tab.type(field, search.text)
    }
    :add_letter(connection) => {
      connect(tab, connection)
      tab.paste(field, "w")
    }
    :enter => tab.press_in(field, "enter")
    :down_and_enter => for key in ["down", "enter"] { tab.press_in(field, key) }
    :click => if tab.texts(role(:option)).last() is some(line) { tab.click(role(:option, line)) }
    :pause => {
      tab.set_network(:ok)
      wait(40s)
    }
    :rename => {
      swap_names(pay.team.bo, pay.visa, pay.team.wallet)
      take_step(pay, tab, field, :pause)
    }
  }
}

test "a merge is only ever on offer into a test that has every word in the field" (
  steps: [Step; 12],
) with test_tabs {
  set_time_limit(2m)
  play(() => {
    pay = Pay()
    tab = open_merge(pay.team)
    for step in steps[..] + [Step.pause] {
      take_step(pay, tab, "Test to keep", step)
      for line in tab.texts(role(:option)) + tab.texts(css(".outcome b")) {
        expect is_allowed_by(tab.value("Test to keep"), line)
      }
    }
  })
}

test "a test that's renamed once it's chosen is only merged into if the search still finds it"
    with test_tabs {
  play(() => {
    Pay { team, visa, .. } = Pay()
    tab = open_merge(team)
    (search, outcome) = each(
      ("visa", "The test to keep has been renamed, and your search no longer finds it."),
      ("pay", "pay > wallet gains Refunds."),
    )
    tab.type("Test to keep", search)
    tab.click(role(:option, "pay > visa"))
    swap_names(team.bo, visa, team.wallet)
    wait(3s)
    expect tab.texts(css(".outcome p"))[0] == outcome
    expect tab.is_enabled("Merge") == (search == "pay")
  })
}

fn draw_steps(seed: Int, count: Int) -> List<Step> {
  var rng = random.new(seed)
  List.filled_by(count, _ => {
    (search, connection) = (Search.all[rng.below(Search.all.size)], Connection.all[rng.below(3)])
    steps: List<Step> = [
      :search(search, connection),
      :add_letter(connection),
      :enter,
      :down_and_enter,
      :click,
      :pause,
      :rename,
    ]
    steps[rng.below(steps.size)]
  })
}

// This one needs Chromium, where a generated test's 200 runs are too slow. Half of its runs
// begin with a test chosen, since few would get that far.
test "only a test that has every word in the field is ever chosen or linked" with test_tabs {
  set_time_limit(2m)
  play(() => {
    pay = Pay()
    tab = open_link(pay)
    seed = each(0..16)
    opening: List<Step> = if seed < 8 { [:search(:one, :ok), :click] } else { [] }
    for step in opening + draw_steps(seed, 12) + [Step.pause, :enter] {
      search = tab.value("Test to link")
      take_step(pay, tab, "Test to link", step)
      if step is :enter | :down_and_enter { take_step(pay, tab, "Test to link", :pause) }
      if pay.team.ann.send(Server.behaviors.one(pay.refunds)).tests is [_, linked] {
        expect is_allowed_by(search, "pay > {linked.name}")
        return
      }

      // Choosing a test puts its line in the field.
      now = tab.value("Test to link")
      if step is :enter | :down_and_enter | :click {
        expect is_allowed_by(search, now.lower_ascii())
      }

      for line in tab.texts(role(:option)) { expect is_allowed_by(now, line) }
    }
  })
}

test "a test that's been chosen isn't swapped for another by Enter, nor linked under another name"
    with test_tabs {
  play(() => {
    pay = Pay()
    tab = open_link(pay)
    tab.type("Test to link", "vis")
    tab.click(role(:option, "pay > visa"))
    for key in ["down", "enter"] { tab.press(key) }
    expect tab.value("Test to link") == "pay > visa"

    edit_test(pay.team.bo, pay.visa, name: "cash")
    wait(3s)
    tab.click("Link")
    expect tab.is_visible("Choose one of the options.")

    // A whole line needs no picking.
    tab.type("Test to link", "PAY > Wallet")
    tab.press("enter")
    guards = pay.team.ann.send(Server.behaviors.one(pay.refunds)).tests
    expect guards.map(it => it.name) == ["card", "wallet"]
  })
}

test "both dialogs offer the first 50 tests that have every word, and a whole line before those"
    with test_tabs {
  set_time_limit(5m)
  play(() => {
    pay = Pay()
    add_crowd(pay.team.ann)
    _ = add_test(pay.team.ann, "a refund", [], "pay")
    others = pay.team.ann.send(Server.catalog.list(:all)).filter(it => it.id != pay.team.card)
    lines = others.map(it => Text("pay > {it.test.details.name}"))
    dialogs = [(open_merge(pay.team), "Test to keep"), (open_link(pay), "Test to link")]
    for first in ["", "PAY >", "refund", "4"] {
      for second in ["", "Refund", "case 1", "wállet", "card"] {
        search = " {first} {second}"
        plain = search.replace("á", "a").trim().lower_ascii()
        matches = lines.filter(line => is_allowed_by(plain, line)).sorted()
        expected = matches.filter(line => line == plain) + matches.filter(line => line != plain)
        for (tab, field) in dialogs {
          tab.press_in(field, "ctrl+a")
          tab.paste(field, search)
          expect tab.texts(role(:option)) == expected[..min(expected.size, 50)]
        }
      }
    }
  })
}
