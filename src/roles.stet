// Each account has one role, which is saved as its rank (`user.role`). An export that takes `Staff`
// in place of `User` is for quality leads.

// Whoever joins is a newcomer, until a lead lets them in.
pub type Role = newcomer | developer | lead

// The gap is for roles that are added later, since a saved rank can't change its meaning.
pub table Role.rank(self) -> Int {
  :newcomer  => 0
  :developer => 1
  :lead      => 5
}

pub fn is_on_team(rank: Int) -> Bool { rank >= Role.developer.rank() }
pub fn is_lead(rank: Int) -> Bool { rank >= Role.lead.rank() }

pub fn with_rank(rank: Int) -> Role {
  if is_lead(rank) { :lead } else if is_on_team(rank) { :developer } else { :newcomer }
}

// The rules and the mutations both ask these, so only a claim would notice a mistake in one.
claim every role: Role {
  with_rank(role.rank()) == role
    and is_on_team(role.rank()) == (role != :newcomer)
    and is_lead(role.rank()) == (role == :lead)
}
