import test_tabs { BrowserTab, css }
import server/scenarios { becomes_true }
import ./fixtures { add_behavior, add_test }
import ./main { play }
import ./people { developer }

with scenarios

pub fn sentences(tab: BrowserTab) -> List<Text> { tab.texts(css(".timeline .sentence")) }

test "the history comes a page at a time, newest first" with test_tabs {
  play(() => {
    ann = developer("Ann")
    tab = ann.open_tab("/history")
    expect tab.is_visible("Nothing has happened yet.")
    for number in 1..=22 { _ = add_behavior(ann, "B{number}") }

    tab.reload()
    expect sentences(tab).size == 20 and sentences(tab)[19] == "Ann added the behavior B3"
    tab.click("Older")
    expect sentences(tab) == ["Ann added the behavior B2", "Ann added the behavior B1"]
    tab.click("Newer")
    expect sentences(tab)[0] == "Ann added the behavior B22"
  })
}

test "a note shows on its test and on that test's behavior, and on no other" with test_tabs {
  play(() => {
    (ann, bo) = (developer("Ann"), developer("Bo"))
    (pay, search) = (add_behavior(ann, "Paying"), add_behavior(ann, "Searching"))
    (tab, watcher) =
      (bo.open_tab("/tests/{add_test(ann, "card", [copy pay])}"), ann.open_tab("/behaviors/{pay}"))
    tab.type("Note", "Only fails on Mondays.")
    tab.click("Add note")
    expect sentences(tab) == ["Bo wrote a note on card", "Ann added the test card"]
    expect tab.value("Note") == ""
    expect becomes_true(5s, () => watcher.is_visible("Only fails on Mondays."))
    watcher.visit("/behaviors/{search}")
    expect sentences(watcher) == ["Ann added the behavior Searching"]
  })
}
