import test_tabs { BrowserTab, css }
import server/scenarios
import ./behaviors { BehaviorDetails }
import ./main { play }
import ./people { developer }

with scenarios

pub fn sentences(tab: BrowserTab) -> List<Text> { tab.texts(css(".timeline .sentence")) }

test "the history comes a page at a time, newest first" with test_tabs {
  play(() => {
    ann = developer("Ann")
    tab = ann.open_tab("/history")
    expect tab.is_visible("Nothing has happened yet.")
    for number in 1..=22 {
      _ = ann.send(Server.behaviors.add(BehaviorDetails { name: "B{number}" }))
    }

    tab.reload()
    expect sentences(tab).size == 20 and sentences(tab)[19] == "Ann added the behavior B3"
    tab.click("Older")
    expect sentences(tab) == ["Ann added the behavior B2", "Ann added the behavior B1"]
    tab.click("Newer")
    expect sentences(tab)[0] == "Ann added the behavior B22"
  })
}
