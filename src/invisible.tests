// A new name or reason has to have something in it that can be seen.
import server/scenarios
import ./account { signed_in }
import ./fixtures { add_behavior, add_test }
import ./main { play }
import ./people { give_name }
import ./rows { Reason }

with scenarios

test "U+3164 alone is neither a reason nor a name" {
  play(() => {
    lead = signed_in("lead")
    expect add_test(lead, "\u{3164}", []) fails e and e.field == "name"
    expect add_behavior(lead, "\u{3164}") fails e and e.field == "name"
    expect give_name(lead, "lead", "\u{3164}") fails e and e.field == "name"
    expect Reason.of("\u{3164}") is none
  })
}
