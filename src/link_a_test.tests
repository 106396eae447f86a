// The dialog that Link a test opens, on a behavior's screen.
import random
import test_tabs { css, role }
import server/scenarios { becomes_true, wait }
import ./behaviors
import ./fixtures { Pay, Team, add_behavior, add_test, edit_test }
import ./main { play }
import ./search_fixtures {
  Connection, Search, Step, add_crowd, is_allowed_by, open_link, take_step,
}

with scenarios

test "Link a test finds a whole line first, and words in any order, but no test that's linked"
    with test_tabs {
  play(() => {
    pay = Pay()
    add_crowd(pay.team.ann)
    tab = open_link(pay)
    tab.type("Test to link", "pay > refund")
    expect tab.texts(role(:option))[0] == "pay > refund"
    tab.click(role(:option, "pay > refund"))
    tab.click("Link")
    guards = pay.team.ann.send(Server.behaviors.one(pay.refunds)).tests
    expect guards.map(it => it.name) == ["card", "refund"]
    expect tab.texts(css(".tally")) == ["2 of 2 tests working"]

    tab.click("Link a test")
    tab.type("Test to link", "wallet PAY")
    expect tab.texts(role(:option)) == ["pay > wallet"]
    tab.type("Test to link", "card")
    expect tab.texts(role(:option)) == []
  })
}

test "Link a test's list leaves its buttons free" with test_tabs {
  play(() => {
    tab = open_link(Pay())
    tab.type("Test to link", "pay")
    list = tab.bounding_box(css("[role=listbox]"))
    expect ["Cancel", "Link"].all(label => not list.overlaps(tab.bounding_box(label)))
  })
}

test "a test that's been chosen isn't swapped for another by Enter, nor linked under another name"
    with test_tabs {
  play(() => {
    pay = Pay()
    tab = open_link(pay)
    tab.type("Test to link", "vis")
    tab.click(role(:option, "pay > visa"))
    for key in ["down", "enter"] { tab.press(key) }
    expect tab.value("Test to link") == "pay > visa"

    edit_test(pay.team.bo, pay.visa, name: "cash")
    wait(3s)
    tab.click("Link")
    expect tab.is_visible("Choose one of the options.")

    // A whole line needs no picking.
    tab.type("Test to link", "PAY > Wallet")
    tab.press("enter")
    guards = pay.team.ann.send(Server.behaviors.one(pay.refunds)).tests
    expect guards.map(it => it.name) == ["card", "wallet"]
  })
}

test "the list gains tests that are added meanwhile, and an accent tells two whole lines apart"
    with test_tabs {
  play(() => {
    Team { ann, bo, .. } = Team()
    refunds = add_behavior(ann, "Refunds")
    tab = ann.open_tab("/behaviors/{refunds}")
    tab.click("Link a test")
    tab.type("Test to link", "cafe")
    expect tab.texts(role(:option)) == []
    for name in ["Café", "cafe"] { _ = add_test(bo, name, [], "pay") }
    expect becomes_true(5s, () => tab.texts(role(:option)).sorted() == ["pay > Café", "pay > cafe"])

    tab.type("Test to link", "PAY > CAFÉ")
    tab.press("enter")
    expect ann.send(Server.behaviors.one(refunds)).tests.map(it => it.name) == ["Café"]
    expect tab.texts(css(".tally")) == ["1 of 1 test working"]
  })
}

// ## Whatever is done, in whatever order

fn draw_steps(seed: Int, count: Int) -> List<Step> {
  var rng = random.new(seed)
  List.filled_by(count, _ => {
    (search, connection) = (Search.all[rng.below(Search.all.size)], Connection.all[rng.below(3)])
    steps: List<Step> = [
      :search(search, connection),
      :add_letter(connection),
      :enter,
      :down_and_enter,
      :click,
      :pause,
      :rename,
    ]
    steps[rng.below(steps.size)]
  })
}

// This one needs Chromium, where a generated test's 200 runs are too slow. Half of its runs
// begin with a test chosen, since few would get that far.
test "only a test that has every word in the field is ever chosen or linked" with test_tabs {
  set_time_limit(2m)
  play(() => {
    pay = Pay()
    tab = open_link(pay)
    seed = each(0..16)
    opening: List<Step> = if seed < 8 { [:search(:one, :ok), :click] } else { [] }
    for step in opening + draw_steps(seed, 12) + [Step.pause, :enter] {
      search = tab.value("Test to link")
      take_step(pay, tab, "Test to link", step)
      if step is :enter | :down_and_enter { take_step(pay, tab, "Test to link", :pause) }
      if pay.team.ann.send(Server.behaviors.one(pay.refunds)).tests is [_, linked] {
        expect is_allowed_by(search, "pay > {linked.name}")
        return
      }

      // Choosing a test puts its line in the field.
      now = tab.value("Test to link")
      if step is :enter | :down_and_enter | :click {
        expect is_allowed_by(search, now.lower_ascii())
      }

      for line in tab.texts(role(:option)) { expect is_allowed_by(now, line) }
    }
  })
}
