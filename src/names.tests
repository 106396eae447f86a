// People's names: who may change one, and that each means one person on the team.
import calls { Edit }
import server/scenarios
import ./account { joined, signed_in }
import ./main { play }
import ./people { developer, give_role }

with scenarios

test "a developer can't rename themselves, even to a name that's free" {
  play(() => {
    (_, bo) = (developer("Ann"), developer("Bo"))
    expect bo.send(Server.account.rename(Edit.of("Bo", each("Ann", "Bob")))) fails _
  })
}

test "nobody is invited or let in under a name that the team has" {
  play(() => {
    (_, _, lead) = (joined("cy"), developer("Bo"), signed_in("lead"))
    expect lead.send(Server.people.invite("Bo", "bo2@example.com", :developer)) fails e
      and e.field == "name"

    // A newcomer's name blocks nobody.
    lead.send(Server.people.invite("Cy", "cy2@example.com", :developer))
    expect give_role(lead, "cy", each(:developer, :lead)) fails e and e.kind is :invalid
  })
}
