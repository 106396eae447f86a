import test_tabs { css, role }
import server/scenarios { becomes_true, wait }
import ./fixtures { Team, add_behavior, add_test, sentences, switch_off }
import ./main { play }
import ./people_fixtures { developer, signed_in }
import ./shop { open_shop }

with scenarios

test "a developer adds a behavior, but not a blank one, or the same one twice" with test_tabs {
  play(() => {
    tab = developer("ann").open_tab("/")
    expect tab.is_visible("Start with what must never break")
    tab.click("Add a behavior")
    tab.type("Name", "\u{a0} ")
    tab.click("Add behavior")
    expect tab.is_visible("Enter a name of up to 200 characters.")
    tab.type("Name", "Checking out")
    tab.click("Add behavior")
    expect tab.is_visible("It has no tests, so nothing would notice if it broke.")

    tab.click("Behaviors")
    tab.click("Add a behavior")
    tab.type("Name", " checking OUT")
    tab.click("Add behavior")
    expect tab.is_visible("There's already a behavior with that name.")
    tab.click("Cancel")
    expect tab.texts(css(".behavior h3")) == ["Checking out"]
  })
}

test "a behavior has an area and a description, and only a real edit goes in the history"
    with test_tabs {
  play(() => {
    ann = Team().ann
    tab = ann.open_tab("/")
    tab.click("Add a behavior")
    tab.type("Name", "Refunds")
    tab.type("Product area (optional)", "Payments")
    tab.type("What has to keep working? (optional)", "a".repeat(1_001))
    tab.click("Add behavior")
    expect tab.has_text(css("dialog"), "Keep this to 1,000 characters.")
    expect ann.send(Server.behaviors.list()).map(it => it.details.name) == ["Paying"]
    tab.type("What has to keep working? (optional)", "Money goes back.")
    tab.click("Add behavior")
    expect tab.texts(css("main > header hgroup > *, .prose"))
      == ["Refunds", "Payments", "Money goes back."]

    tab.click("Edit")
    tab.click("Save")
    expect tab.count(css("dialog")) == 0 and sentences(tab) == ["Ann added the behavior Refunds"]
    tab.click("Edit")
    tab.type("Product area (optional)", "Billing")
    tab.click("Save")
    expect sentences(tab) == ["Ann edited the behavior Refunds", "Ann added the behavior Refunds"]
  })
}

test "the overview counts each behavior's working tests, and puts the worst first" with test_tabs {
  play(() => {
    tab = open_shop().priya.open_tab("/")
    expect tab.texts(css("[data-cover=unguarded] h3")) == ["Gift cards", "Refunds"]
    expect tab.texts(css("[data-cover=one_guard] h3")) == ["Checking out", "Password reset"]
    expect tab.texts(css("[data-cover=guarded] h3")) == ["Product search", "Signing in"]
    expect tab.texts(css("section h2")) == ["Unguarded", "One guard left", "Guarded"]
    expect tab.texts(css(".tally")) == [
      "No tests yet",
      "0 of 2 tests working",
      "1 of 3 tests working",
      "1 of 1 test working",
      "2 of 3 tests working",
      "3 of 3 tests working",
    ]
    expect tab.texts(css(".stats dd")) == [
      "2",
      "of 6 behaviors",
      "2",
      "with no test to spare",
      "0",
      "for over a week",
      "2",
      "of 5 in quarantine",
      "1",
      "waiting for the lead",
    ]

    tab.type("Search", "accounts")
    expect tab.texts(css(".behavior h3")) == ["Password reset", "Signing in"]
    tab.type("Search", "checking")
    expect tab.texts(css(".outlook span")) == ["1 overdue", "Next back Mar 20", "1 request waiting"]
    for status in ["overdue", "quarantined", "waiting"] {
      expect tab.count(css(".segments [data-status={status}]")) == 1
    }
  })
}

// The shop has several figures that are equal. Here each is different.
test "no figure is mistaken for another, and the next return is the earliest" with test_tabs {
  play(() => {
    ann = developer("Ann")
    for name in ["Faxing", "Printing", "Sharing"] { _ = add_behavior(ann, name) }
    pay = add_behavior(ann, "Paying")
    _ = add_test(ann, "cash", [copy pay])
    for day in [1, 2, 20, 6, 9] {
      _ = switch_off(ann, add_test(ann, "due {day}", [copy pay]), until: day)
    }

    wait(48h)
    tab = ann.open_tab("/")
    expect tab.texts(css(".stats dt + dd")) == ["3", "1", "0", "2", "0"]
    expect tab.texts(css("nav .badge")) == ["2 overdue"]
    expect tab.texts(css(".outlook span")) == ["2 overdue", "Next back Mar 6"]
    segments = ["working", "overdue", "quarantined"].map(
      status => tab.count(css(".segments [data-status={status}]"))
    )
    expect segments == [1, 2, 3]
  })
}

test "a search narrows the overview's cards, and not its figures" with test_tabs {
  play(() => {
    ann = Team().ann
    _ = add_behavior(ann, "Refunds", "Billing")
    tab = ann.open_tab("/")
    tab.type("Search", "billing")
    expect tab.texts(css(".behavior h3")) == ["Refunds"]
    tab.type("Search", "zebra")
    expect tab.is_visible("No behavior matches that search.") and tab.count(css(".behavior")) == 0
    expect tab.texts(css(".stats > :first-child > *")) == ["Unguarded", "1", "of 2 behaviors"]
  })
}

test "an overview that's left open overnight shows what has become overdue" with test_tabs {
  play(() => {
    shop = open_shop()
    wait(14h + 55m)
    tab = shop.priya.open_tab("/?search=catalog")
    expect tab.is_visible("Next back Mar 10")
    expect becomes_true(10m, () => tab.is_visible("1 overdue"))
    expect tab.texts(css(".stats dt + dd")) == ["2", "2", "0", "3", "1"]
  })
}

test "a behavior gains a guard with each test that's added or linked to it" with test_tabs {
  play(() => {
    ann = developer("Ann")
    _ = add_test(ann, "journey", [], "smoke")
    tab = ann.open_tab("/behaviors/{add_behavior(ann, "Paying")}")
    expect tab.texts(css(".cover-summary h2")) == ["Unguarded"]
    tab.click("Add a test")
    tab.type("Name", "card")
    tab.click("Add test")
    expect tab.texts(css(".cover-summary h2, .tally")) == ["One guard left", "1 of 1 test working"]
    tab.click("Link a test")
    tab.type("Test to link", "r")
    expect tab.texts(role(:option)) == ["smoke > journey"]
    tab.click(role(:option))
    tab.click("Link")
    expect tab.texts(css(".cover-summary h2, .tally")) == ["Guarded", "2 of 2 tests working"]

    tab.click("Edit")
    tab.type("Name", "Buying")
    tab.click("Save")
    expect sentences(tab) == [
      "Ann edited the behavior Buying, which was called “Paying”",
      "Ann linked journey to Paying",
      "Ann added the test card",
      "Ann added the behavior Paying",
    ]
  })
}

test "a behavior's screen lists just its own tests" with test_tabs {
  play(() => {
    tab = open_shop().tomas.open_tab("/")
    tab.click("Refunds")
    expect tab.is_visible("All its tests are in quarantine, so nothing would notice if it broke.")
    expect tab.texts(css("td .test-name")) == ["refunds part of an order", "refunds a whole order"]
    expect tab.texts(css("td .status")) == ["Overdue", "In quarantine"]
  })
}

test "only a lead can delete a behavior, and only one that has no tests" with test_tabs {
  play(() => {
    (ann, lead) = (developer("Ann"), signed_in("lead"))
    (pay, fax) = (add_behavior(ann, "Paying"), add_behavior(ann, "Faxing"))
    _ = add_test(ann, "card", [copy pay])
    expect not ann.open_tab("/behaviors/{fax}").is_visible("Delete")
    expect ann.send(Server.behaviors.delete(Seen.of(Named { id: fax, name: "Faxing" }))) fails e
      and e.kind is :forbidden
    expect not lead.open_tab("/behaviors/{pay}").is_visible("Delete")
    expect lead.send(Server.behaviors.delete(Seen.of(Named { id: pay, name: "Paying" }))) fails e
      and e.message.contains("still has tests")

    tab = lead.open_tab("/behaviors/{fax}")
    tab.click("Delete")
    tab.click("Delete it")
    expect tab.texts(css(".behavior h3")) == ["Paying"]
    tab.click("History")
    expect sentences(tab)[0] == "Quality Lead deleted the behavior Faxing"
    expect tab.texts(css(".sentence a")) == ["card", "Paying"]
  })
}
