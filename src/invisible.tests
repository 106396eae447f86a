// A new name or reason has to have something in it that can be seen.
import calls { Edit }
import json
import test_tabs
import server/scenarios { Reply, TestClient, anonymous }
import ./account
import ./behaviors { BehaviorDetails }
import ./catalog
import ./fixtures { add_behavior, add_test, edit_test, editing }
import ./main { play }
import ./people
import ./people_fixtures { developer, give_name, id_of, renaming, signed_in }
import ./rows { Reason }
import ./shown { TestDetails }

with scenarios

test "U+3164 alone is neither a reason nor a name" {
  play(() => {
    lead = signed_in("lead")
    expect add_test(lead, "\u{3164}", []) fails e and e.field == "name"
    expect add_behavior(lead, "\u{3164}") fails e and e.field == "name"
    expect give_name(lead, "lead", "\u{3164}") fails e and e.field == "name"
    expect Reason.of("\u{3164}") is none
  })
}

test "a name can't be made of spaces that have no width" {
  play(() => {
    ann = developer("Ann")
    card = add_test(ann, "card", [])
    for blank in ["\u{200b}", " \u{200c}\u{200d} ", "\u{2060}"] {
      expect add_behavior(ann, blank) fails e and e.field == "name"
      expect add_test(ann, blank, []) fails e and e.field == "name"
      expect edit_test(ann, card, name: blank) fails e and e.field == "name"
    }
  })
}

test "a reason can't be made of spaces that have no width" with test_tabs {
  play(() => {
    ann = developer("Ann")
    tab = ann.open_tab("/tests/{add_test(ann, "card", [])}")
    tab.click("Quarantine card")
    tab.type("How does it fail?", "\u{200b}")
    tab.click("Switch it off")
    expect tab.is_visible("Write a few words, in up to 1,000 characters.")
  })
}

// From Unicode's own lists: Cc, White_Space, Default_Ignorable_Code_Point, and then U+2800.
fn is_listed(code: Int) -> Bool {
  code is 0..=0x1f | 0x7f..=0x9f
    or code is 0x20 | 0xa0 | 0x1680 | 0x2000..=0x200a | 0x2028 | 0x2029 | 0x202f | 0x205f | 0x3000
    or code is 0xad | 0x34f | 0x61c | 0x115f | 0x1160 | 0x17b4 | 0x17b5 | 0x180b..=0x180f
    or code is 0x200b..=0x200f | 0x202a..=0x202e | 0x2060..=0x206f | 0x3164 | 0xfe00..=0xfe0f
    or code is 0xfeff | 0xffa0 | 0xfff0..=0xfff8 | 0x1bca0..=0x1bca3 | 0x1d173..=0x1d17a
    or code is 0xe0000..=0xe0fff | 0x2800
}

test "of all characters, just the listed ones aren't enough for a reason" {
  set_time_limit(2m)
  for code in 0..=0x10ffff {
    char = Char.of(code) else continue
    expect (code, Reason.of("{char}") is none) == (code, is_listed(code))
  }
}

type Entrance =
  | new_behavior
  | behavior_edit
  | new_test
  | test_edit
  | joining
  | invitation
  | renaming
  | reason

fn enter(lead: TestClient, entrance: Entrance, name: Str) -> Reply {
  match entrance {
    :new_behavior => lead.post_call(Server.behaviors.add(BehaviorDetails { name }))
    :behavior_edit => {
      change = Edit.of(BehaviorDetails { name: "Paying" }, BehaviorDetails { name })
      lead.post_call(Server.behaviors.update(add_behavior(lead, "Paying"), change))
    }
    :new_test => lead.post_call(Server.catalog.add(TestDetails { name }, []))
    :test_edit => lead.post_call(editing(lead, add_test(lead, "card", []), name: name))
    :joining =>
      anonymous().post_call(Server.account.join(name, "a@example.com", "a-password", none))
    :invitation => lead.post_call(Server.people.invite(name, "a@example.com", :developer))
    :renaming => lead.post_call(renaming(id_of(lead, "lead"), "Quality Lead", name))
    // This is written out, since a Reason couldn't hold what's refused.
    :reason => lead.post(
      "/_calls/removals/quarantine",
      `{"id": "ID", "due": "2027-03-08", "reason": TEXT}`
        .replace("ID", add_test(lead, "card", []))
        .replace("TEXT", json.encode(Text(name))),
    )
  }
}

test "wherever a name or a reason is entered, it's accepted just if some of it can be seen" {
  set_time_limit(3m)
  play(() => {
    lead = signed_in("lead")
    (text, status) = each(
      ("\u{3164}", 400),
      ("\u{ad}", 400),
      ("\u{2800}", 400),
      ("\u{0}", 400),
      (" \u{fe0f}\u{2800}\u{7}\u{e0041}", 400),
      ("支払い", 200),
      ("\u{2764}\u{fe0f}", 200),
      ("\u{3164}a\u{ad}", 200),
    )
    expect enter(lead, Entrance.all[each(0..Entrance.all.size)], text).status() == status
  })
}
