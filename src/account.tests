import test_tabs { css, open_tab }
import server/scenarios { anonymous, checkpoint, move_clock, wait }
import ./fixtures { Team, sentences }
import ./main { play }
import ./people_fixtures { joined, mailed_code, post_join, sign_in_by_form }

test "signing in takes the right password, which its owner can change" with scenarios, test_tabs {
  play(() => {
    (_, tab) = (joined("ann"), open_tab("/"))
    sign_in_by_form(tab, "ann", "a-wrong-one")
    expect tab.is_visible("Those details don't match an account.")
    sign_in_by_form(tab, "ann", "a-password")
    tab.visit("/account")
    tab.type("Current password", "a-password")
    tab.type("New password", "another-password")
    tab.click("Change password")
    expect tab.is_visible("Your password has been changed.")
  })
}

test "nobody joins without the code that was mailed to their address" with scenarios {
  play(() => {
    since = checkpoint()
    _ = post_join("ann", none)
    code = if anyone_may_join { mailed_code("ann", since) } else { "" }
    refusal = if anyone_may_join { "That code is wrong" } else { "You need an invitation" }
    expect post_join("bo", code).contains(refusal)
    expect anonymous().send(Server.account.sign_in("bo@example.com", "a-password")) fails _
  })
}

test "what's typed outlasts its session, and isn't sent by signing in again"
    with scenarios, test_tabs {
  play(() => {
    Team { ann, card, .. } = Team()
    tab = ann.open_tab("/tests/{card}")
    tab.type("Note", "Fails on Mondays.")
    move_clock(24h * 31)
    tab.click("Add note")
    expect tab.has_text(css("dialog"), "Your session has ended.")
    sign_in_by_form(tab, "ann", "a-password")
    wait(5s)
    expect tab.count(css("dialog")) == 0 and tab.value("Note") == "Fails on Mondays."
    expect sentences(tab) == ["Ann added the test card"]
  })
}
