// The skip list goes to a test runner, so a wrong line in it switches off the wrong test.
import test_tabs
import server/scenarios { TestClient }
import ./fixtures { add_behavior, add_test, switch_off }
import ./main { play }
import ./people { developer }

with scenarios, test_tabs

fn skip_list(client: TestClient) -> Text {
  tab = client.open_tab("/quarantine")
  tab.click("Copy the skip list")
  tab.copied() else panic("nothing was copied")
}

test "a last guard can't be listed again under its full name" {
  play(() => {
    ann = developer("Ann")
    _ = add_test(ann, "card", [add_behavior(ann, "Paying")], "shop")
    expect add_test(ann, "shop > card", []) fails e and e.field == "name"
  })
}

test "a name has one line in the skip list, with no spaces round it" {
  play(() => {
    ann = developer("Ann")
    _ = switch_off(ann, add_test(ann, "cash\nshop > card", []))
    _ = switch_off(ann, add_test(ann, " coupon ", [], "shop "))
    expect skip_list(ann) == "cash shop > card\nshop > coupon"
  })
}
