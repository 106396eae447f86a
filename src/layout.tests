// How screens and their tables are laid out. Above all, each button has to be in view, with no
// scrolling sideways. These tests need Chromium.
import test_tabs { BrowserTab, css }
import server/scenarios
import ./fixtures { add_behavior, add_test, new_runner, put_report, switch_off }
import ./main { play }
import ./people_fixtures { developer, give_name, joined, signed_in }
import ./shop { open_shop }

with scenarios, test_tabs

test "each screen fits its window, when every text is one word of the greatest length" {
  set_time_limit(3m)
  play(() => {
    (lead, word) = (signed_in("lead"), "w".repeat(199))
    give_name(lead, "lead", word[..100])
    pay = add_behavior(lead, word, word)
    ids = List.filled_by(2, i => add_test(lead, "{word}{i}", [copy pay], word))
    for id in ids { _ = switch_off(lead, id, reason: word.repeat(5)) }
    cases = List.filled_by(3, i => "<testcase classname='{word}' name='{word}{i}'/>")
    report = "<testsuite>{cases.join("")}</testsuite>"
    expect put_report(new_runner(lead, word), word[..100], report).status() == 200

    tab = lead.open_tab("/")
    paths: List<Text> = [
      "/",
      "/tests",
      "/quarantine",
      "/requests",
      "/runner",
      "/history",
      "/people",
      "/behaviors/{pay}",
    ]
    var too_wide = List<(Text, Int)>()
    for width in [1280, 390] {
      tab.resize(width, 800)
      for path in paths + ids.map(id => Text("/tests/{id}")) {
        tab.visit(path)
        if tab.overflows_horizontally(css("html"))
            or tab.bounding_boxes(css("button")).any(box => box.x + box.width > F64(width)) {
          too_wide.push((path, width))
        }
      }
    }

    expect too_wide == []
  })
}

// ## Tables

test "a behavior's long name doesn't push the list's buttons out of the window" {
  play(() => {
    ann = developer("Ann")
    _ = add_test(ann, "card", [add_behavior(ann, "pay_by_card_".repeat(16))])
    tab = ann.open_tab("/tests")
    tab.resize(1280, 800)
    button = tab.bounding_box("Quarantine card")
    expect button.x + button.width <= 1280.0
  })
}

// Whether each button in a table's rows is within the window's width, and that of the box that the
// table scrolls in.
fn are_in_view(tab: BrowserTab, width: Int) -> List<Bool> {
  frame = tab.bounding_box(css("div:has(> table)"))
  (left, right) = (max(frame.x, 0.0), min(frame.x + frame.width, F64(width)))
  boxes = tab.bounding_boxes(css("td .actions :is(button, a)"))
  boxes.map(box => left <= box.x and box.x + box.width <= right)
}

test "the shop's five Restore buttons are in view, in a window that's opened narrow or narrowed" {
  set_time_limit(2m)
  play(() => {
    tab = open_shop().priya.open_tab("/")
    widths: List<Int> = if each(false, true) { [800] } else { [1280, 960, 800, 700, 390] }
    tab.resize(widths[0], 800)
    tab.visit("/quarantine")
    for width in widths {
      tab.resize(width, 800)
      expect are_in_view(tab, width) == List.filled(5, true)
    }
  })
}

// A table has least room at about 1080, where it stops being cards. The side bar comes at 768.
const all_widths = [
  1600, 1280, 1101, 1100, 1080, 1024, 960, 900, 800, 768, 767, 700, 641, 640, 500, 390,
]

test "every table's buttons are in view at any width, however long its texts are" {
  set_time_limit(5m)
  play(() => {
    (lead, word) = (open_shop().lead, "w".repeat(199))
    give_name(lead, "lead", word[..100])
    _ = joined(word[..64], called: word[..100])
    long = add_behavior(lead, word)
    ids = List.filled_by(3, i => add_test(lead, "{word}{i}", [copy long], word))
    for id in ids { _ = switch_off(lead, id, until: 20, reason: word.repeat(5)) }

    tab = lead.open_tab("/")
    paths: List<Text> = ["/tests", "/quarantine", "/people", "/behaviors/{long}"]
    var out_of_view = List<(Text, Int)>()
    for path in paths {
      for run in [all_widths.sorted(), all_widths.sorted().reversed()] {
        tab.resize(run[0], 800)
        tab.visit(path)
        for width in run {
          tab.resize(width, 800)
          if are_in_view(tab, width).has(false) { out_of_view.push((path, width)) }
        }
      }
    }

    expect out_of_view == []
  })
}

// A phone's toolbar is laid out otherwise, and has no Columns button.
test "a table's Columns button is on the same row as its search box" {
  set_time_limit(2m)
  play(() => {
    tab = open_shop().priya.open_tab(each("/quarantine", "/tests"))
    for width in all_widths.filter(it => it > 640) {
      tab.resize(width, 800)
      expect (width, tab.bounding_box("Columns").y) == (width, tab.bounding_box("Search").y)
    }
  })
}

test "at 800 pixels, Columns stays on that row once a filter has brought Reset" {
  set_time_limit(2m)
  play(() => {
    (path, filter, choice) = each(("/quarantine", "Owner", "Tomas"), ("/tests", "Marks", "Flaky"))
    tab = open_shop().priya.open_tab(path)
    tab.resize(800, 800)
    tab.click("Filter by {filter}")
    tab.click(choice)
    expect tab.is_visible("Reset") and tab.bounding_box("Columns").y == tab.bounding_box("Search").y
  })
}

// On a card, a cell's label is drawn at its top.
test "a card's due date is in line with its label, as its owner is" {
  set_time_limit(2m)
  play(() => {
    tab = open_shop().priya.open_tab("/quarantine")
    tab.resize(each(800, 390), 800)
    drops = [".due b", ".owner"].map(value => {
      cell = tab.bounding_boxes(css("td:has({value})"))[0]
      tab.bounding_boxes(css("td {value}"))[0].y - cell.y
    })

    expect drops[0] == drops[1]
  })
}
