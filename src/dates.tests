// Return dates, as the screens show them.
import test_tabs { css }
import server/scenarios
import ./main { play }
import ./people { developer }
import ./shop { open_shop }

with scenarios

test "the quarantine lists what's switched off, with the most overdue first" with test_tabs {
  play(() => {
    tab = open_shop().priya.open_tab("/quarantine")
    expect tab.is_visible("5 tests are switched off, and 2 are overdue.")
    expect tab.texts(css("nav .danger")) == ["2"]
    expect tab.texts(css("td .test-name")) == [
      "refunds part of an order",
      "pays with a saved card",
      "forgives a typo",
      "refunds a whole order",
      "applies a coupon",
    ]
    expect tab.texts(css(".due b"))
      == ["6 days overdue", "1 day overdue", "Today", "In 2 days", "In 10 days"]
    expect tab.texts(css(".due small")) == ["Mar 4", "Mar 9", "Mar 10", "Mar 12", "Mar 20"]
    expect tab.texts(css("td .owner")) == ["Tomas", "Priya", "Priya", "Priya", "Tomas"]
    expect tab.texts(css("td .badge")) == [
      "Refunds: unguarded", "Checking out", "Product search", "Refunds: unguarded", "Checking out",
    ]
  })
}

test "a restored test leaves the quarantine and the skip list, and guards again" with test_tabs {
  play(() => {
    tab = open_shop().priya.open_tab("/quarantine")
    tab.click("Restore refunds part of an order")
    tab.click("Switch it on")
    expect tab.is_visible("The test is back on guard.")
    expect tab.is_visible("4 tests are switched off, and 1 is overdue.")
    expect not tab.has_text(css("table"), "unguarded")
    tab.click("Copy the skip list")
    expect tab.copied() == """
      api/refund_test.py > refunds a whole order
      api/search_test.py > forgives a typo
      e2e/checkout.spec.ts > applies a coupon
      e2e/checkout.spec.ts > pays with a saved card
      """
  })
}

test "each screen says so when it has nothing to list" with test_tabs {
  play(() => {
    (path, words) = each(
      ("/quarantine", "Every test is switched on"),
      ("/tests", "No tests yet"),
      ("/requests", "Nothing is waiting"),
    )
    expect developer("Ann").open_tab(path).is_visible(words)
  })
}
