// What a screen says when it has nothing to show.
import test_tabs
import server/scenarios
import ./main { play }
import ./people_fixtures { developer }

with scenarios

test "each screen says so when it has nothing to list" with test_tabs {
  play(() => {
    (path, words) = each(
      ("/quarantine", "Every test is switched on"),
      ("/tests", "No tests yet"),
      ("/requests", "Nothing is waiting"),
    )
    expect developer("Ann").open_tab(path).is_visible(words)
  })
}
