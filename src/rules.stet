// The rules that every change has to follow, whichever mutation made it. If one is broken, nothing
// is saved. state.tests breaks each of them on purpose.
part of state

pub State is saved_state.Stored {
  keeps_members = true
  keeps_jobs = true
  staff_role = Role.lead.rank()  // The lowest rank for an export that takes `Staff`.

  fn rules(before: State, after: State, edit tx: Tx) {
    State { names, behaviors } = after

    only_own_name = names.all_changes(before.names, (member_id, _, _) => member_id == tx.user_id)
    tx.guard_rule(
      "only a lead can set someone else's name",
      only_own_name or roles.is_lead(tx.role),
    )

    only_team =
      roles.is_on_team(tx.role) or behaviors.all_changes(before.behaviors, (_, _, _) => false)
    kept_only_team = tx.keeps_rule("only the team can change the register", only_team)
    proved require kept_only_team
  }
}
