// People's names: who may change one, and that each means one person on the team.
import calls { Edit }
import server/scenarios { TestClient, start }
import ./account { joined, signed_in }
import ./main { play }
import ./people { developer, give_role, id_of }
import ./roles { Role }

with scenarios

test "a developer can't rename themselves, even to a name that's free" {
  play(() => {
    (_, bo) = (developer("Ann"), developer("Bo"))
    expect bo.send(Server.account.rename(Edit.of("Bo", each("Ann", "Bob")))) fails _
  })
}

test "nobody is invited or let in under a name that the team has" {
  play(() => {
    (_, _, lead) = (joined("cy"), developer("Bo"), signed_in("lead"))
    expect lead.send(Server.people.invite("Bo", "bo2@example.com", :developer)) fails e
      and e.field == "name"

    // A newcomer's name blocks nobody.
    lead.send(Server.people.invite("Cy", "cy2@example.com", :developer))
    expect give_role(lead, "cy", each(:developer, :lead)) fails e and e.kind is :invalid
  })
}

test "a new ADMIN_EMAIL adds a lead under the first free name" {
  play(() => {
    _ = joined("mal", called: "Quality Lead 2")
    lead = signed_in("lead")
    lead.send(Server.people.invite("QUALITY LEAD 3", "bo@example.com", :developer))
    for name in ["second", "third", "third"] { start(["ADMIN_EMAIL={name}@example.com"]) }
    expect lead.send(Server.people.list()).filter(it => it.role is :lead).map(it => it.name)
      == ["Quality Lead", "Quality Lead 2", "Quality Lead 4"]
  })
}

// ## Any run of changes to the team

// `meaning` is the same for the spellings of one name.
table Spelling | text: Str        | meaning: Str {
  zoe          | "Zoë"            | "zoë"
  shouted      | " ZOE\u{308} "   | "zoë"
  second_lead  | "quality lead 2" | "quality lead 2"
}

type Mailbox = a | b | c | d

type Change = join(Spelling) | invite(Spelling, Role) | give_role(Role) | disable | add_by_restart

data Account { name: Text, meaning: Text, role: Role, is_invited: Bool = false }

// The accounts other than the first lead's.
data Team { accounts: Map<Mailbox, Account> = Map() }

fn Team.count_called(self, meaning: Str) -> Int {
  @accounts.count((_, it) => it.role is not :newcomer and it.meaning == meaning)
}

// The account as the change would leave it, or none if the change doesn't apply to it.
fn Team.wanted(self, mailbox: Mailbox, change: Change) -> Account? {
  match (change, @accounts.get(mailbox)) {
    (:join(it), none) => Account { name: it.text, meaning: it.meaning, role: :newcomer }
    (:invite(it, role), was) if was?.is_invited != false => Account {
      name: it.text,
      meaning: it.meaning,
      role,
      is_invited: true,
    }
    (:give_role(role), some(was)) => Account { ..was, role }
    (:disable, some(was)) => Account { ..was, is_invited: false }
    (:add_by_restart, none) => {
      var number = 2
      while @count_called("quality lead {number}") > 0 { number += 1 }
      Account { name: "Quality Lead {number}", meaning: "quality lead {number}", role: :lead }
    }
    else => none
  }
}

fn send(lead: TestClient, mailbox: Str, change: Change) {
  match change {
    :join(it) => _ = joined(mailbox, called: it.text)
    :invite(it, role) => lead.send(Server.people.invite(it.text, "{mailbox}@example.com", role))
    :give_role(role) => give_role(lead, mailbox, role)
    :disable => lead.send(Server.people.set_disabled(id_of(lead, mailbox), true))
    :add_by_restart => start(["ADMIN_EMAIL={mailbox}@example.com"])
  }
}

test "a change is refused just if two people on the team would have one name" (
  steps: [(Mailbox, Change); 24],
) {
  set_time_limit(5m)
  play(() => {
    lead = signed_in("lead")
    var team = Team {}
    for (mailbox, change) in steps {
      wanted = team.wanted(mailbox, change) else continue
      var tried = copy team
      tried.accounts[mailbox] = wanted
      if tried.count_called(wanted.meaning) > 1 {
        expect send(lead, mailbox.name, change) fails e and e.message.contains("already called")
      } else {
        send(lead, mailbox.name, change)
        team = tried
      }

      expect lead.send(Server.people.list())[1..].map(it => (Text(it.name), it.role))
        == team.accounts.values().map(it => (it.name, it.role))
    }
  })
}
