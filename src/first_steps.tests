// Follows the example in README.md, step by step. If one changes, change the other.
import test_tabs { BrowserTab, css, open_tab }
import server/scenarios
import ./main { play }
import ./people_fixtures { sign_in_by_form }

with scenarios, test_tabs

fn cover_of_paying(tab: BrowserTab) -> List<Text> { tab.texts(css(".cover-summary h2, .tally")) }

test "from an empty register, a second quarantine waits for the lead" {
  set_time_limit(2m)
  play(() => {
    tab = open_tab("/")
    sign_in_by_form(tab, "lead", "a-password")
    tab.click("Add a behavior")
    tab.type("Name", "Paying")
    tab.click("Add behavior")
    expect cover_of_paying(tab) == ["Unguarded", "No tests yet"]

    for name in ["card", "wallet"] {
      tab.click("Add a test")
      tab.type("Name", name)
      tab.type("Suite or file (optional)", "pay")
      tab.click("Add test")
    }

    expect cover_of_paying(tab) == ["Guarded", "2 of 2 tests working"]

    tab.click("Quarantine card")
    tab.type("How does it fail?", "Times out")
    tab.click("Switch it off")
    expect cover_of_paying(tab) == ["One guard left", "1 of 2 tests working"]

    tab.click("Quarantine wallet")
    expect tab.has_text(css("dialog .alert"), "This is the last guard of Paying,")
    tab.type("How does it fail?", "Times out")
    tab.click("Ask the lead")
    expect tab.texts(css("td .status")) == ["In quarantine", "Waiting for the lead"]
    expect cover_of_paying(tab) == ["One guard left", "1 of 2 tests working"]

    tab.click(css("nav [href='/requests']"))
    expect tab.is_visible("This would leave Paying unguarded.")
    tab.click("Approve wallet")
    tab.click("Approve it")

    tab.click(css("nav [href='/quarantine']"))
    tab.click("Copy the skip list")
    expect tab.copied() == "pay > card\npay > wallet"

    tab.click("Restore card")
    tab.click("Switch it on")
    tab.click(css("nav [href='/']"))
    expect tab.texts(css("[data-cover=one_guard] h3")) == ["Paying"]
  })
}
