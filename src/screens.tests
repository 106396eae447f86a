// What a screen says when it has nothing to show.
import test_tabs { css }
import server/scenarios
import ./fixtures { Team, seen }
import ./main { play }
import ./people_fixtures { developer }
import ./removals

with scenarios

test "each screen says so when it has nothing to list" with test_tabs {
  play(() => {
    (path, words) = each(
      ("/quarantine", "Every test is switched on"),
      ("/tests", "No tests yet"),
      ("/requests", "Nothing is waiting"),
    )
    expect developer("Ann").open_tab(path).is_visible(words)
  })
}

test "an address that can't be shown says why, and leads back to the overview" with test_tabs {
  play(() => {
    Team { ann, bo, card, .. } = Team()
    expect bo.send(Server.removals.delete(seen(bo, card), "Old")) is :done
    (path, words): (Text, Str) = each(
      ("/tests/{card}", "That test isn't in the register any more."),
      ("/people", "You don't have permission to do that."),
      ("/nowhere", "There's nothing at this address."),
    )
    tab = ann.open_tab(path)
    expect tab.is_visible(words)
    tab.click("Go to the register")
    expect tab.address() == "/" and tab.texts(css(".behavior h3")) == ["Paying"]
  })
}
