import test_tabs { css }
import server/scenarios { becomes_true, wait }
import ./main { play }
import ./people { developer }
import ./shop { open_shop }

with scenarios

test "a developer adds a behavior, but not a blank one, or the same one twice" with test_tabs {
  play(() => {
    tab = developer("ann").open_tab("/")
    expect tab.is_visible("Start with what must never break")
    tab.click("Add a behavior")
    tab.type("Name", "\u{a0} ")
    tab.click("Add behavior")
    expect tab.is_visible("Enter a name of up to 200 characters.")
    tab.type("Name", "Checking out")
    tab.click("Add behavior")

    tab.click("Add a behavior")
    tab.type("Name", " checking OUT")
    tab.click("Add behavior")
    expect tab.is_visible("There's already a behavior with that name.")
    tab.click("Cancel")
    expect tab.texts(css(".behavior h3")) == ["Checking out"]
  })
}

test "the overview counts each behavior's working tests, and puts the worst first" with test_tabs {
  play(() => {
    tab = open_shop().priya.open_tab("/")
    expect tab.texts(css("[data-cover=unguarded] h3")) == ["Gift cards", "Refunds"]
    expect tab.texts(css("[data-cover=one_guard] h3")) == ["Checking out", "Password reset"]
    expect tab.texts(css("[data-cover=guarded] h3")) == ["Product search", "Signing in"]
    expect tab.texts(css("section h2")) == ["Unguarded", "One guard left", "Guarded"]
    expect tab.texts(css(".tally")) == [
      "No tests yet",
      "0 of 2 tests working",
      "1 of 3 tests working",
      "1 of 1 test working",
      "2 of 3 tests working",
      "3 of 3 tests working",
    ]
    expect tab.texts(css(".stats dd")) == [
      "2",
      "of 6 behaviors",
      "2",
      "with no test to spare",
      "2",
      "of 5 in quarantine",
      "1",
      "waiting for the lead",
    ]

    tab.type("Search", "accounts")
    expect tab.texts(css(".behavior h3")) == ["Password reset", "Signing in"]
    tab.type("Search", "checking")
    expect tab.texts(css(".outlook span")) == ["1 overdue", "Next back Mar 20", "1 request waiting"]
    for status in ["overdue", "quarantined", "waiting"] {
      expect tab.count(css(".segments [data-status={status}]")) == 1
    }
  })
}

test "an overview that's left open overnight shows what has become overdue" with test_tabs {
  play(() => {
    shop = open_shop()
    wait(14h + 55m)
    tab = shop.priya.open_tab("/?search=catalog")
    expect tab.is_visible("Next back Mar 10")
    expect becomes_true(10m, () => tab.is_visible("1 overdue"))
    expect tab.texts(css(".stats dt + dd")) == ["2", "2", "3", "1"]
  })
}
