// The rules that every change has to follow, whichever mutation made it. If one is broken, nothing
// is saved. Each `proved require` also proves that no mutation tries to, and state.tests breaks
// each rule on purpose.
//
// They have the groups and numbers of NOTES.md, and conditions.stet and state.tests have the same
// groups. What a saved change can't show is checked where it's decided:
//
//   Rules 1 to 5   who may read and call what      access.stet, access.tests and keys.tests
//   Rule 7         letting someone in              people.set_role
//   Rule 8         a reason or a note              rows.Reason
//   Rule 9         what's unguarded                guards.stet
//   Rule 10        what the lead was shown         requests.approve
//   Rules 11 to 13 the exact day                   removals.stet and dates.stet
//   Rule 17        each key's event                keys.tests
//   Rule 20        counting whole                  accepting_reports.stet
//   Rule 21        an entry's result               results.by_match_key and junit.tests
//   Rule 22        marks are advice                model.tests and marks.tests
//   Rule 23        merging                         merging.stet
//   Rule 24        searching for a test            merge_dialog.tests and link_a_test.tests
//   Rule 25        typing a behavior               behavior_picker.tests
//   Rules 26, 27   the build job                   test/build_job.py
part of state

pub State is saved_state.Stored {
  keeps_members = true
  keeps_jobs = true
  staff_role = Role.lead.rank()  // The lowest rank for an export that takes `Staff`.

  fn rules(before: State, after: State, edit tx: Tx) {
    // A new table won't compile until it's listed here, as a reminder to give it rules.
    State { names: _, behaviors: _, tests: _, history: _, reports: _, results: _, unlisted: _ } =
      after

    // Who may see and do what. This group has no function of its own, since `rules` needs a
    // `proved require` here to pass the other groups' lines on to the mutations.
    // Rule 2
    var kept = tx.keeps_rule(
      "only the team can change the register",
      only_team_changes_register(before, after, tx),
    )
    proved require kept

    // Rule 4
    kept = tx.keeps_rule(
      "only a lead can delete a behavior",
      only_lead_deletes_behaviors(before, after, tx),
    )
    proved require kept

    check_names(before, after, edit tx)
    check_guards(before, after, edit tx)
    check_quarantines(before, after, edit tx)
    check_requests(before, after, edit tx)
    check_history(before, after, edit tx)
    check_reports(before, after, edit tx)
  }

  // These are also asked of all the rows, when this build first starts on data that another saved.
  fn invariants(before: State, after: State, edit checks: saved_state.Checks) {
    var kept = checks.keeps_rule(
      "a test is only linked to behaviors that exist",
      links_only_to_behaviors(before, after),
    )
    proved require kept

    // Rule 4
    kept = checks.keeps_rule(
      "a behavior that has tests isn't deleted",
      keeps_tested_behaviors(before, after),
    )
    proved require kept
  }
}

fn check_names(before: State, after: State, edit tx: Tx) {
  // Rule 6
  var kept =
    tx.keeps_rule("only a lead can change a name", only_lead_changes_names(before, after, tx))
  proved require kept

  // Rule 7
  kept = tx.keeps_rule(
    "nobody on the team is given a teammate's name",
    gives_no_taken_name(before, after, tx),
  )
  proved require kept

  // Rule 8
  kept = tx.keeps_rule("a new name is visible", gives_only_visible_names(before, after))
  proved require kept
}

fn check_guards(before: State, after: State, edit tx: Tx) {
  // Rule 10
  kept = tx.keeps_rule(
    "a last guard only goes by a request that a lead approves",
    keeps_last_guards(before, after, tx),
  )
  proved require kept
}

fn check_quarantines(before: State, after: State, edit tx: Tx) {
  // Rule 11
  var kept = tx.keeps_rule(
    "a test in quarantine isn't deleted or unlinked",
    keeps_quarantined_tests(before, after),
  )
  proved require kept

  kept = tx.keeps_rule(
    "a test only leaves quarantine when someone restores it",
    only_restoring_ends_quarantine(before, after),
  )
  proved require kept

  kept = tx.keeps_rule(
    "only a lead can move an overdue test's date",
    only_lead_moves_passed_dates(before, after, tx),
  )
  proved require kept

  // Rule 12
  kept = tx.keeps_rule("a new return date hasn't passed", sets_no_past_date(before, after, tx))
  proved require kept

  kept =
    tx.keeps_rule("a new return date is within 90 days", sets_no_distant_date(before, after, tx))
  proved require kept

  // Rule 13
  kept = tx.keeps_rule(
    "only a lead can keep a behavior unguarded for longer",
    only_lead_prolongs_gaps(before, after, tx),
  )
  proved require kept

  kept = tx.keeps_rule(
    "only a lead can stretch a quarantine past 90 days",
    only_lead_prolongs_past_limit(before, after, tx),
  )
  proved require kept

  // Rule 14
  kept = tx.keeps_rule(
    "nobody promises a date in someone else's name",
    respects_owners(before, after, tx),
  )
  proved require kept

  kept = tx.keeps_rule(
    "a running quarantine only has its return date moved",
    keeps_quarantine_terms(before, after),
  )
  proved require kept

  kept = tx.keeps_rule(
    "a request or a quarantine begins with its true dates",
    begins_with_true_dates(before, after, tx),
  )
  proved require kept
}

fn check_requests(before: State, after: State, edit tx: Tx) {
  // Rule 15
  var kept = tx.keeps_rule(
    "a request is made by its author, and ended by them or a lead",
    respects_authors(before, after, tx),
  )
  proved require kept

  // Rule 16
  kept = tx.keeps_rule(
    "a waiting test keeps guarding until a lead approves",
    keeps_waiting_tests(before, after, tx),
  )
  proved require kept
}

fn check_history(before: State, after: State, edit tx: Tx) {
  // Rule 17
  var kept = tx.keeps_rule("every change goes in the history", records_each_change(before, after))
  proved require kept

  kept = tx.keeps_rule("every renaming goes in the history", records_each_renaming(before, after))
  proved require kept

  kept = tx.keeps_rule("an event says just what happened", only_adds_true_events(before, after, tx))
  proved require kept

  kept = tx.keeps_rule(
    "an event names each behavior that it costs a guard",
    records_each_loss(before, after),
  )
  proved require kept

  // Rule 18, and the "whoever made it" of rule 17
  kept = tx.keeps_rule(
    "the history is never rewritten or forged",
    only_adds_own_events(before, after, tx),
  )
  proved require kept
}

fn check_reports(before: State, after: State, edit tx: Tx) {
  // Rule 19
  var kept =
    tx.keeps_rule("a report changes nothing in the register", reports_leave_register(before, after))
  proved require kept

  // Rule 20
  kept = tx.keeps_rule(
    "an accepted report is never replaced or forgotten",
    keeps_accepted_reports(before, after),
  )
  proved require kept

  kept = tx.keeps_rule(
    "results only come with a new report, and only go with their test",
    only_reports_give_results(before, after),
  )
  proved require kept
}
