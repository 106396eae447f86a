// People's names: who may change one, and that each means one person on the team.
import tasks
import test_tabs { BrowserTab, css }
import server/scenarios { TestClient, start }
import ./fixtures { add_behavior, add_test, approving, seen, sentences, switch_off }
import ./main { play }
import ./people
import ./people_fixtures {
  developer, give_name, give_role, id_of, invited, joined, person, renaming, signed_in,
}
import ./requests
import ./roles { Role }

with scenarios

fn rename_by_form(office: BrowserTab, name: Str, new_name: Str) {
  office.click("Change {name}@example.com")
  office.click("Rename")
  office.type("New name", new_name)
  office.click("Save")
}

test "a developer can't rename themselves, even to a name that's free" with test_tabs {
  play(() => {
    (_, (bo, bo_id)) = (developer("Ann"), invited("Bo"))
    expect bo.send(renaming(bo_id, "Bo", each("Ann", "Bob"))) fails e and e.kind is :forbidden
    tab = bo.open_tab("/account")
    expect tab.texts(css("main h2, main button")) == ["Bo", "Change password"]
    expect tab.is_visible("Only a quality lead can change it.")
  })
}

test "a lead renames someone to a free name, and the history says so" with test_tabs {
  play(() => {
    ((_, ann_id), bo, lead) = (invited("Ann"), developer("Bo"), signed_in("lead"))
    _ = add_test(bo, "card", [])
    if each(false, true) { lead.send(Server.people.set_disabled(ann_id, true)) }
    office = lead.open_tab("/people")
    rename_by_form(office, "bo", " aNN ")
    expect office.has_text(css("dialog"), "Someone on the team is already called “aNN”,")
    expect office.attribute("New name", "aria-invalid") == "true"
    office.type("New name", "Bob")
    office.click("Save")
    expect sentences(bo.open_tab("/history"))
      == ["Quality Lead renamed Bo to Bob", "Bob added the test card"]

    // Saving a name as it is adds no event.
    for _ in 0..2 { rename_by_form(office, "bo", "BOB") }
    expect sentences(bo.open_tab("/history"))[..2]
      == ["Quality Lead renamed Bob to BOB", "Quality Lead renamed Bo to Bob"]
  })
}

test "the first lead puts their own name in place of the one they're given" with test_tabs {
  play(() => {
    tab = signed_in("lead").open_tab("/account")
    tab.click("the People screen")
    rename_by_form(tab, "lead", "Mina")
    expect tab.has_text(css(".me"), "Mina")
    tab.click("Change lead@example.com")
    expect tab.texts(test_tabs.role(:menuitem)) == ["Rename"]
    tab.visit("/history")
    expect sentences(tab) == ["Mina renamed Quality Lead to Mina"]
  })
}

test "a name that a colleague used to have gives none of their rights" {
  play(() => {
    (ann, bo, lead) = (developer("Ann"), developer("Bo"), signed_in("lead"))
    card = add_test(bo, "card", [add_behavior(ann, "Paying")])
    _ = switch_off(ann, card)
    (colleague, name) = each(("ann", "Ann"), ("lead", "Quality Lead"))
    give_name(lead, colleague, "Mina")
    give_name(lead, "bo", name)
    expect bo.send(Server.requests.withdraw(seen(bo, card))) fails e and e.kind is :forbidden
    expect bo.send(approving(bo, card)) fails e and e.kind is :forbidden
  })
}

test "of two leads who rename two people to one name at once, just one succeeds" {
  play(() => {
    leads = [signed_in("lead"), invited("Cy", :lead).0]
    renamings = ["Ann", "Bo"].map(name => renaming(invited(name).1, name, "Sam"))
    simulate(only: [], () => {
      replies = tasks.map_index(2, i => leads[i].post_call(renamings[i]))
      expect replies.count(reply => reply.status() == 200) == 1
      expect replies.count(reply => reply.contains("already called")) == 1
      expect leads[0].send(Server.people.list()).count(it => it.name == "Sam") == 1
    })
  })
}

test "a renaming that comes late doesn't undo another, or outlive a withdrawn invitation" {
  play(() => {
    lead = signed_in("lead")
    lead.send(Server.people.invite("Bo", "bo@example.com", :developer))
    late = renaming(id_of(lead, "bo"), "Bo", "Bob")
    give_name(lead, "bo", "Boris")
    expect lead.send(late) fails e and e.code == "changed_elsewhere"
    lead.send(Server.people.withdraw(id_of(lead, "bo")))
    expect lead.send(late) fails e and e.kind is :not_found
    give_name(lead, "lead", "Boris")
  })
}

test "inviting someone again is only in the history if it renames them" with test_tabs {
  play(() => {
    lead = signed_in("lead")
    for name in ["Bo", "Bo", "Bob"] {
      lead.send(Server.people.invite(name, "bo@example.com", :developer))
    }

    expect sentences(lead.open_tab("/history")) == ["Quality Lead renamed Bo to Bob"]
  })
}

test "a newcomer can join under a colleague's name, and is let in once renamed" with test_tabs {
  play(() => {
    while_free = joined("cy", called: "Ann").open_tab("/").screen()
    (_, kim, lead) = (developer("Ann"), joined("kim", called: "Ann"), signed_in("lead"))
    expect kim.open_tab("/").screen() == while_free
    office = lead.open_tab("/people")
    office.click("Let in kim@example.com")
    expect office.has_text(css("body"), "Someone on the team is already called “Ann”,")
    expect person(lead, "kim").role is :newcomer
    rename_by_form(office, "kim", "Ann K")
    office.click("Let in kim@example.com")
    expect person(lead, "kim").role is :developer
  })
}

test "nobody is invited or let in under a name that the team has" {
  play(() => {
    (_, _, lead) = (joined("cy"), developer("Bo"), signed_in("lead"))
    expect lead.send(Server.people.invite("Bo", "bo2@example.com", :developer)) fails e
      and e.field == "name"

    // A newcomer's name blocks nobody.
    lead.send(Server.people.invite("Cy", "cy2@example.com", :developer))
    expect give_role(lead, "cy", each(:developer, :lead)) fails e and e.kind is :invalid
  })
}

test "an invisible character makes two names differ" {
  play(() => {
    (_, _, lead) = (developer("Ann"), joined("kim", called: "Ann\u{200b}"), signed_in("lead"))
    give_role(lead, "kim", :developer)
    expect person(lead, "kim").role is :developer
  })
}

test "a new ADMIN_EMAIL adds a lead under the first free name" {
  play(() => {
    _ = joined("mal", called: "Quality Lead 2")
    lead = signed_in("lead")
    lead.send(Server.people.invite("QUALITY LEAD 3", "bo@example.com", :developer))
    for name in ["second", "third", "third"] { start(["ADMIN_EMAIL={name}@example.com"]) }
    expect lead.send(Server.people.list()).filter(it => it.role is :lead).map(it => it.name)
      == ["Quality Lead", "Quality Lead 2", "Quality Lead 4"]
  })
}

// ## Any run of changes to the team

// `meaning` is the same for the spellings of one name.
table Spelling | text: Str        | meaning: Str {
  zoe          | "Zoë"            | "zoë"
  shouted      | " ZOE\u{308} "   | "zoë"
  second_lead  | "quality lead 2" | "quality lead 2"
}

type Mailbox = a | b | c | d

type Change =
  | join(Spelling)
  | invite(Spelling, Role)
  | rename(Spelling)
  | give_role(Role)
  | disable
  | add_by_restart

data Account { name: Text, meaning: Text, role: Role, is_invited: Bool = false }

// The accounts other than the first lead's.
data Team { accounts: Map<Mailbox, Account> = Map() }

fn Team.count_called(self, meaning: Str) -> Int {
  @accounts.count((_, it) => it.role is not :newcomer and it.meaning == meaning)
}

// The account as the change would leave it, or none if the change doesn't apply to it.
fn Team.wanted(self, mailbox: Mailbox, change: Change) -> Account? {
  match (change, @accounts.get(mailbox)) {
    (:join(it), none) => Account { name: it.text, meaning: it.meaning, role: :newcomer }
    (:invite(it, role), was) if was?.is_invited != false => Account {
      name: it.text,
      meaning: it.meaning,
      role,
      is_invited: true,
    }
    (:rename(it), some(was)) => Account { ..was, name: it.text, meaning: it.meaning }
    (:give_role(role), some(was)) => Account { ..was, role }
    (:disable, some(was)) => Account { ..was, is_invited: false }
    (:add_by_restart, none) => {
      var number = 2
      while @count_called("quality lead {number}") > 0 { number += 1 }
      Account { name: "Quality Lead {number}", meaning: "quality lead {number}", role: :lead }
    }
    else => none
  }
}

fn send(lead: TestClient, mailbox: Str, change: Change) {
  match change {
    :join(it) => _ = joined(mailbox, called: it.text)
    :invite(it, role) => lead.send(Server.people.invite(it.text, "{mailbox}@example.com", role))
    :rename(it) => give_name(lead, mailbox, it.text)
    :give_role(role) => give_role(lead, mailbox, role)
    :disable => lead.send(Server.people.set_disabled(id_of(lead, mailbox), true))
    :add_by_restart => start(["ADMIN_EMAIL={mailbox}@example.com"])
  }
}

test "a change is refused just if two people on the team would have one name" (
  steps: [(Mailbox, Change); 24],
) {
  set_time_limit(5m)
  play(() => {
    lead = signed_in("lead")
    var team = Team {}
    for (mailbox, change) in steps {
      wanted = team.wanted(mailbox, change) else continue
      var tried = copy team
      tried.accounts[mailbox] = wanted
      if tried.count_called(wanted.meaning) > 1 {
        expect send(lead, mailbox.name, change) fails e and e.message.contains("already called")
      } else {
        send(lead, mailbox.name, change)
        team = tried
      }

      expect lead.send(Server.people.list())[1..].map(it => (Text(it.name), it.role))
        == team.accounts.values().map(it => (it.name, it.role))
    }
  })
}
