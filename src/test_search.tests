// Merge into… and Link a test have to find the same tests, in the same order.
import test_tabs { role }
import server/scenarios
import ./catalog
import ./fixtures { Pay, add_test }
import ./main { play }
import ./search_fixtures { add_crowd, is_allowed_by, open_link, open_merge }

with scenarios

test "both dialogs offer the first 50 tests that have every word, and a whole line before those"
    with test_tabs {
  set_time_limit(5m)
  play(() => {
    pay = Pay()
    add_crowd(pay.team.ann)
    _ = add_test(pay.team.ann, "a refund", [], "pay")
    others = pay.team.ann.send(Server.catalog.list(:all)).filter(it => it.id != pay.team.card)
    lines = others.map(it => Text("pay > {it.test.details.name}"))
    dialogs = [
      (open_merge(pay.team.ann, pay.team.card), "Test to keep"),
      (open_link(pay), "Test to link"),
    ]
    for first in ["", "PAY >", "refund", "4"] {
      for second in ["", "Refund", "case 1", "wállet", "card"] {
        search = " {first} {second}"
        plain = search.replace("á", "a").trim().lower_ascii()
        matches = lines.filter(line => is_allowed_by(plain, line)).sorted()
        expected = matches.filter(line => line == plain) + matches.filter(line => line != plain)
        for (tab, field) in dialogs {
          tab.press_in(field, "ctrl+a")
          tab.paste(field, search)
          expect tab.texts(role(:option)) == expected[..min(expected.size, 50)]
        }
      }
    }
  })
}
