// Choosing a test by searching for it.
import test_tabs { BrowserTab, css, role }
import server/scenarios { wait }
import ./main { play }
import ./runner { FourTests, Team }

with scenarios

fn open_merge(team: Team) -> BrowserTab {
  tab = team.ann.open_tab("/tests/{team.card}")
  tab.click("Merge into…")
  tab
}

test "Enter chooses nothing to merge into until the search has answered" with test_tabs {
  play(() => {
    tab = open_merge(FourTests().team)
    expect tab.texts(role(:option)) == ["pay > amex", "pay > visa", "pay > wallet"]
    if each(false, true) {
      tab.set_network(:offline)
      tab.type("Test to keep", "wallet")
    } else {
      tab.set_network(:late_reply(2s), only: "wallet")
      tab.paste("Test to keep", "wallet")
    }

    tab.press("enter")
    tab.set_network(:ok)
    wait(40s)
    expect tab.texts(role(:option)) == ["pay > wallet"]
    expect tab.texts(css(".outcome p")) == ["Choose a test, to see which behaviors it will gain."]
    expect tab.is_disabled("Merge")
    tab.press("enter")
    expect tab.texts(css(".outcome p"))[0] == "pay > wallet gains Refunds."
  })
}
