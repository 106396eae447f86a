import test_tabs { BrowserTab, css, open_tab }
import server/scenarios { anonymous, becomes_true, checkpoint, wait }
import ./fixtures { Team }
import ./main { play }
import ./people_fixtures {
  id_of, invited, join_by_form, joined, mailed_code, person, sign_in_by_form, signed_in,
}
import ./reset

test "a newcomer sees the register once a lead lets them in" with scenarios, test_tabs {
  play(() => {
    newcomer = open_tab("/")
    join_by_form(newcomer, "ann")
    expect newcomer.is_visible("You're nearly in")
    office = signed_in("lead").open_tab("/people")
    expect office.texts(css("nav .badge")) == ["1 new"]
    office.click("Let in ann@example.com")
    expect office.texts(css("td .badge")) == ["Developer", "Quality lead"]
    expect becomes_true(15s, () => newcomer.is_visible("Add a behavior"))
  })
}

test "a lead invites another, demotes them, and disables them" with scenarios, test_tabs {
  play(() => {
    (office, since) = (signed_in("lead").open_tab("/"), checkpoint())
    office.click("People")
    office.click("Invite someone")
    office.type("Their name", "ann")
    office.type("Their email", "ann@example.com")
    office.type("Their role", "Quality lead")
    office.click("Invite")
    anonymous().send(Server.reset.set_password(mailed_code("ann", since), "a-password"))

    ann = signed_in("ann")
    expect ann.send(Server.people.list()).size == 2
    office.click("Change ann@example.com")
    office.click("Make developer")
    expect ann.send(Server.people.list()) fails e and e.kind is :forbidden
    office.click("Change ann@example.com")
    office.click("Disable account")
    expect ann.send(Server.people.list()) fails e and e.kind is :signed_out
  })
}

fn badges_of(office: BrowserTab, name: Str) -> List<Text> {
  office.texts(css("tr:has([aria-label='Change {name}@example.com']) .badge"))
}

test "someone who is disabled and then enabled has to sign in again, and keeps their role"
    with scenarios, test_tabs {
  play(() => {
    Team { bo, lead, .. } = Team()
    (office, tab) = (lead.open_tab("/people"), open_tab("/"))
    office.click("Change bo@example.com")
    office.click("Disable account")
    expect badges_of(office, "bo") == ["Developer", "Disabled"]
    sign_in_by_form(tab, "bo", "a-password")
    expect tab.is_visible("That account has been disabled.")

    office.click("Change bo@example.com")
    office.click("Enable account")
    expect badges_of(office, "bo") == ["Developer"]
    expect bo.send(Server.account.me()) fails e and e.kind is :signed_out
    expect signed_in("bo").send(Server.account.me()).role is :developer
  })
}

fn accept_by_form(code: Str, browser: Str) -> BrowserTab {
  tab = open_tab("/reset#{code}", browser: browser)
  tab.type("Password", "a-password")
  tab.click("Set password")
  tab
}

test "a disabled lead's invitations work until they're withdrawn" with scenarios, test_tabs {
  play(() => {
    ((lea, lea_id), lead, since) = (invited("Lea", :lead), Team().lead, checkpoint())
    lea.send(Server.people.invite("Cy", "cy@example.com", :developer))
    lea.send(Server.people.invite("Di", "di@example.com", :developer))
    (for_cy, for_di) = (mailed_code("cy", since), mailed_code("di", since))
    lead.send(Server.people.set_disabled(lea_id, true))

    office = lead.open_tab("/people")
    expect badges_of(office, "di") == ["Developer", "Invited"]
    office.click("Change di@example.com")
    office.click("Withdraw invitation")
    expect not office.has_text(css("table"), "di@example.com")
    expect accept_by_form(for_di, "di").is_visible("This link has been used or has expired.")
    expect accept_by_form(for_cy, "cy").is_visible("Sign in with it")
    expect signed_in("cy").send(Server.account.me()).role is :developer
  })
}

test "a developer can't invite anyone, or give themselves a role" with scenarios {
  play(() => {
    (ann, ann_id) = invited("ann")
    inviting = Server.people.invite("cy", "cy@example.com", :developer)
    expect ann.send(inviting) fails e and e.kind is :forbidden
    held = Seen.of(HeldRole { id: ann_id, role: :developer })
    expect ann.send(Server.people.set_role(held, :lead)) fails e and e.kind is :forbidden
  })
}

test "a lead can disable another, even the first, but not themselves" with scenarios {
  play(() => {
    ((ann, ann_id), first) = (invited("ann", :lead), signed_in("lead"))
    ann.send(Server.people.set_disabled(id_of(ann, "lead"), true))
    expect first.send(Server.people.list()) fails e and e.kind is :signed_out
    expect ann.send(Server.people.set_disabled(ann_id, true)) fails e and e.kind is :forbidden
  })
}

test "letting someone in doesn't demote them, if they've just been made a lead"
    with scenarios, test_tabs {
  play(() => {
    (_, (bo, _), lead) = (joined("ann"), invited("bo", :lead), signed_in("lead"))
    (slow, quick) = (lead.open_tab("/people"), bo.open_tab("/people"))
    slow.set_network(:late_request(5s))
    slow.click("Let in ann@example.com")
    quick.click("Change ann@example.com")
    quick.click("Make quality lead")
    wait(10s)
    expect person(lead, "ann").role is :lead
  })
}

table Decision | label: Str {
  to_developer | "Make developer"
  to_lead      | "Make quality lead"
  disable      | "Disable account"
}

fn Decision.holds_of(self, person: Person) -> Bool {
  match self {
    :to_developer => person.role is :developer
    :to_lead => person.role is :lead
    :disable => person.is_disabled
  }
}

test "of two leads' decisions about someone, the first holds, and the second holds or is refused"
    with scenarios, test_tabs {
  set_time_limit(2m)
  play(() => {
    (_, (bo, _), lead) = (joined("ann"), invited("bo", :lead), signed_in("lead"))
    (first, second) = (Decision.all[each(0..3)], Decision.all[each(0..3)])
    (slow, quick) = (lead.open_tab("/people"), bo.open_tab("/people"))
    slow.set_network(:late_request(5s))
    for tab in [slow, quick] { tab.click("Change ann@example.com") }
    slow.click(second.label)
    quick.click(first.label)
    wait(20s)
    ann = person(lead, "ann")
    expect first.holds_of(ann)
    expect second.holds_of(ann) or slow.has_text(css("body"), "has changed since")
  })
}

test "a lead who has been disabled can still be demoted" with scenarios {
  play(() => {
    ((_, id), lead) = (invited("ann", :lead), signed_in("lead"))
    lead.send(Server.people.set_disabled(id, true))
    lead.send(Server.people.set_role(Seen.of(HeldRole { id, role: :lead }), :developer))
    expect person(lead, "ann").role is :developer
  })
}
