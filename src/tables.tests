// Each row's buttons have to be in view, with no scrolling sideways. These tests need Chromium.
import test_tabs { BrowserTab, css }
import server/scenarios
import ./main { play }
import ./shop { open_shop }

with scenarios, test_tabs

// Whether each button in a table's rows is within the window's width.
fn are_in_view(tab: BrowserTab, width: Int) -> List<Bool> {
  boxes = tab.bounding_boxes(css("td .actions > button, td .actions > .button"))
  boxes.map(box => box.width > 0.0 and box.x >= 0.0 and box.x + box.width <= F64(width))
}

test "the shop's five Restore buttons are in view, in a window that's opened narrow or narrowed" {
  set_time_limit(2m)
  play(() => {
    tab = open_shop().priya.open_tab("/")
    widths: List<Int> = if each(false, true) { [800] } else { [1280, 960, 800, 700, 390] }
    tab.resize(widths[0], 800)
    tab.visit("/quarantine")
    for width in widths {
      tab.resize(width, 800)
      expect are_in_view(tab, width) == List.filled(5, true)
    }
  })
}
