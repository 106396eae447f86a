import test_tabs { css }
import server/scenarios
import ./main { play }
import ./people { developer }

with scenarios

test "a developer adds a behavior, but not a blank one, or the same one twice" with test_tabs {
  play(() => {
    tab = developer("ann").open_tab("/")
    expect tab.is_visible("Start with what must never break")
    tab.click("Add a behavior")
    tab.type("Name", "\u{a0} ")
    tab.click("Add behavior")
    expect tab.is_visible("Enter a name of up to 200 characters.")
    tab.type("Name", "Checking out")
    tab.click("Add behavior")

    tab.click("Add a behavior")
    tab.type("Name", " checking OUT")
    tab.click("Add behavior")
    expect tab.is_visible("There's already a behavior with that name.")
    tab.click("Cancel")
    expect tab.texts(css(".behavior h3")) == ["Checking out"]
  })
}
