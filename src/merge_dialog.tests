// The dialog that Merge into… opens.
import test_tabs { BrowserTab, css, role }
import server/scenarios { TestClient, becomes_true, stored_rows, wait }
import ./catalog
import ./fixtures {
  Pay, Team, add_behavior, add_many, add_test, seen, sentences, status, switch_off,
}
import ./main { play }
import ./removals
import ./search_fixtures { Step, is_allowed_by, open_merge, swap_names, take_step }

with scenarios

fn choose(client: TestClient, duplicate_id: Str, name: Str) -> BrowserTab {
  tab = open_merge(client, duplicate_id)
  expect tab.is_disabled("Merge")
  tab.type("Test to keep", name)
  tab.click(role(:option, "pay > {name}"))
  tab
}

fn outcome(tab: BrowserTab) -> List<Text> { tab.texts(css(".outcome p")) }

test "the dialog says what's gained, and a merge ends on the kept test's page" with test_tabs {
  play(() => {
    Pay { team: Team { ann, card, .. }, visa, .. } = Pay()
    (tab, count) = (choose(ann, card, "visa"), stored_rows("history").size)
    expect outcome(tab)
      == ["pay > visa gains Refunds.", "pay > card will be deleted, with its results."]
    tab.set_network(
      each(:ok, :lost_request(1), :lost_reply(1), :repeat(5s)),
      only: "/_calls/merges/merge",
    )
    tab.click("Merge")
    expect becomes_true(45s, () => tab.address() == "/tests/{visa}")
    wait(10s)
    expect tab.texts(css("h1")) == ["visa"] and tab.count(css("dialog")) == 0
    expect tab.texts(css(".links a")) == ["Paying", "Saving cards", "Refunds"]

    tab.visit("/history")
    expect sentences(tab)[..2] == ["Ann deleted the test card", "Ann linked visa to Refunds"]
    expect tab.texts(css(".timeline .note")) == ["Merged into pay > visa"]
    expect stored_rows("history").size == count + 2
  })
}

test "the dialog says when nothing is gained, and a new search takes back the choice"
    with test_tabs {
  play(() => {
    Team { bo, wallet, .. } = Pay().team
    tab = choose(bo, wallet, "visa")
    expect outcome(tab)[0] == "pay > visa gains no behaviors."
    tab.type("Test to keep", "wallet")
    expect tab.is_visible("No other test matches.") and tab.is_disabled("Merge")
    tab.click("Cancel")
    expect tab.count(css("dialog")) == 0 and status(bo, wallet) is :working
  })
}

test "a change to either test stops the next press, whether or not the dialog has shown it yet"
    with test_tabs {
  play(() => {
    Pay { team: Team { ann, bo, card, .. }, visa, refunds, saving, .. } = Pay()
    tab = choose(ann, card, "visa")
    (id, lacked, gains) = each((card, saving, "Refunds"), (visa, refunds, "no behaviors"))
    if each(false, true) {
      bo.send(Server.catalog.link(id, [lacked]))
      wait(3s)
      tab.click("Merge")
    } else {
      tab.set_network(:late_request(2s), only: "/_calls/merges/merge")
      tab.click("Merge")
      bo.send(Server.catalog.link(id, [lacked]))
      wait(5s)
      tab.set_network(:ok)
    }

    expect tab.has_text(css("dialog"), "changed since") and status(ann, card) is :working
    expect outcome(tab)[0] == "pay > visa gains {gains}."
    tab.click("Merge")
    expect tab.address() == "/tests/{visa}"
  })
}

test "an open dialog says so once the merge can't be made" with test_tabs {
  play(() => {
    Team { ann, bo, card, wallet, .. } = Pay().team
    tab = choose(ann, card, "wallet")
    _ = switch_off(bo, wallet)
    wait(3s)
    expect outcome(tab)[0].starts_with("This is the last guard of Refunds,")
      and tab.is_disabled("Merge")
    bo.send(Server.removals.restore(seen(bo, wallet), ""))
    wait(3s)
    expect outcome(tab)[0] == "pay > wallet gains Refunds." and tab.is_enabled("Merge")
    _ = bo.send(Server.removals.delete(seen(bo, wallet), "Old"))
    wait(3s)
    expect outcome(tab) == ["The test to keep isn't in the register any more."]
    expect tab.is_disabled("Merge")
  })
}

// ## Choosing the test to keep

test "Enter chooses nothing to merge into until the search has answered" with test_tabs {
  play(() => {
    Team { ann, card, .. } = Pay().team
    tab = open_merge(ann, card)
    expect tab.texts(role(:option)) == ["pay > amex", "pay > visa", "pay > wallet"]
    if each(false, true) {
      tab.set_network(:offline)
      tab.type("Test to keep", "wallet")
    } else {
      tab.set_network(:late_reply(2s), only: "wallet")
      tab.paste("Test to keep", "wallet")
    }

    tab.press("enter")
    tab.set_network(:ok)
    wait(40s)
    expect tab.texts(role(:option)) == ["pay > wallet"]
    expect outcome(tab) == ["Choose a test, to see which behaviors it will gain."]
    expect tab.is_disabled("Merge")
    tab.press("enter")
    expect outcome(tab)[0] == "pay > wallet gains Refunds."
  })
}

test "a merge is only ever on offer into a test that has every word in the field" (
  steps: [Step; 12],
) with test_tabs {
  set_time_limit(2m)
  play(() => {
    pay = Pay()
    tab = open_merge(pay.team.ann, pay.team.card)
    for step in steps[..] + [Step.pause] {
      take_step(pay, tab, "Test to keep", step)
      for line in tab.texts(role(:option)) + tab.texts(css(".outcome b")) {
        expect is_allowed_by(tab.value("Test to keep"), line)
      }
    }
  })
}

test "a test that's renamed once it's chosen is only merged into if the search still finds it"
    with test_tabs {
  play(() => {
    Pay { team, visa, .. } = Pay()
    tab = open_merge(team.ann, team.card)
    (search, expected) = each(
      ("visa", "The test to keep has been renamed, and your search no longer finds it."),
      ("pay", "pay > wallet gains Refunds."),
    )
    tab.type("Test to keep", search)
    tab.click(role(:option, "pay > visa"))
    swap_names(team.bo, visa, team.wallet)
    wait(3s)
    expect outcome(tab)[0] == expected
    expect tab.is_enabled("Merge") == (search == "pay")
  })
}

// ## On a phone

// Whether the dialog's two buttons are within a phone's window, and nothing in it is too wide.
fn fits_phone(tab: BrowserTab) -> Bool {
  not tab.overflows_horizontally(css("dialog")) and ["Cancel", "Merge"].all(label => {
    box = tab.bounding_box(label)
    box.x >= 0.0 and box.x + box.width <= 390.0 and box.y >= 0.0 and box.y + box.height <= 660.0
  })
}

test "one test is found among 10,000, with the buttons in view on a phone" with test_tabs {
  set_time_limit(5m)
  play(() => {
    Pay { team, visa, .. } = Pay()
    add_many(team, List.filled_by(10_000, i => Text("test {i}")))
    tab = team.ann.open_tab("/tests/{team.card}")
    tab.resize(390, 660)
    tab.click("Merge into…")
    expect tab.count(role(:option)) == 50 and fits_phone(tab)
    tab.type("Test to keep", "visa")
    expect tab.texts(role(:option)) == ["pay > visa"] and fits_phone(tab)
    tab.press("enter")
    expect outcome(tab)[0] == "pay > visa gains Refunds." and fits_phone(tab)
    tab.click("Merge")
    expect tab.address() == "/tests/{visa}"
  })
}

test "the buttons stay in view when every text is one word of the greatest length" with test_tabs {
  set_time_limit(2m)
  play(() => {
    (ann, word) = (Team().ann, "w".repeat(199))
    behavior_ids = List.filled_by(5, i => add_behavior(ann, "{word}{i}"))
    _ = add_test(ann, "{word}1", [], word)
    tab = ann.open_tab("/tests/{add_test(ann, "{word}0", behavior_ids, word)}")
    tab.resize(390, 660)
    tab.click("Merge into…")
    tab.type("Test to keep", "www")
    tab.press("enter")
    expect tab.is_enabled("Merge") and fits_phone(tab)
  })
}
