// The rules that every change has to follow, whichever mutation made it. If one is broken, nothing
// is saved. Each `proved require` also proves that no mutation tries to, and state.tests breaks
// each rule on purpose.
part of state

pub State is saved_state.Stored {
  keeps_members = true
  keeps_jobs = true
  staff_role = Role.lead.rank()  // The lowest rank for an export that takes `Staff`.

  fn rules(before: State, after: State, edit tx: Tx) {
    // A new table won't compile until it's listed here, as a reminder to give it rules.
    State { names, behaviors, tests: _, history: _, reports, results: _, unlisted: _ } = after
    by_lead = roles.is_lead(tx.role)

    only_joining =
      names.all_changes(before.names, (id, old_name, _) => old_name is none and id == tx.user_id)
    kept_names = tx.keeps_rule("only a lead can change a name", only_joining or by_lead)
    proved require kept_names

    names_are_free = gives_no_taken_name(before, after, tx)
    kept_distinct = tx.keeps_rule("nobody on the team is given a teammate's name", names_are_free)
    proved require kept_distinct

    kept_visible = tx.keeps_rule("a new name is visible", gives_only_visible_names(before, after))
    proved require kept_visible

    kept_team = tx.keeps_rule(
      "only the team can change the register",
      is_register_unchanged(before, after) or roles.is_on_team(tx.role),
    )
    proved require kept_team

    guards_are_left = keeps_last_guards(before, after, tx)
    kept_guards =
      tx.keeps_rule("a last guard only goes by a request that a lead approves", guards_are_left)
    proved require kept_guards

    kept_quarantines = tx.keeps_rule(
      "a test in quarantine isn't deleted or unlinked",
      keeps_quarantined_tests(before, after),
    )
    proved require kept_quarantines

    gaps_dont_grow = only_lead_prolongs_gaps(before, after, tx)
    kept_dates =
      tx.keeps_rule("only a lead can keep a behavior unguarded for longer", gaps_dont_grow)
    proved require kept_dates

    dates_are_ahead = sets_no_past_date(before, after, tx)
    kept_ahead = tx.keeps_rule("a new return date hasn't passed", dates_are_ahead)
    proved require kept_ahead

    dates_are_near = sets_no_distant_date(before, after, tx)
    kept_near = tx.keeps_rule("a new return date is within 90 days", dates_are_near)
    proved require kept_near

    overdue_stays = only_lead_moves_passed_dates(before, after, tx)
    kept_overdue = tx.keeps_rule("only a lead can move an overdue test's date", overdue_stays)
    proved require kept_overdue

    limit_holds = only_lead_prolongs_past_limit(before, after, tx)
    kept_limit = tx.keeps_rule("only a lead can stretch a quarantine past 90 days", limit_holds)
    proved require kept_limit

    requests_are_own = respects_authors(before, after, tx)
    kept_requests = tx.keeps_rule(
      "a request is made by its author, and ended by them or a lead",
      requests_are_own,
    )
    proved require kept_requests

    promises_are_own = respects_owners(before, after, tx)
    kept_promises = tx.keeps_rule("nobody promises a date in someone else's name", promises_are_own)
    proved require kept_promises

    terms_stay = keeps_quarantine_terms(before, after)
    kept_terms = tx.keeps_rule("a running quarantine only has its return date moved", terms_stay)
    proved require kept_terms

    starts_are_true = begins_with_true_dates(before, after, tx)
    kept_starts =
      tx.keeps_rule("a request or a quarantine begins with its true dates", starts_are_true)
    proved require kept_starts

    waiting_tests_stay = keeps_waiting_tests(before, after, tx)
    kept_waiting =
      tx.keeps_rule("a waiting test keeps guarding until a lead approves", waiting_tests_stay)
    proved require kept_waiting

    behaviors_stay = behaviors.all_changes(before.behaviors, (_, _, kept) => kept is not none)
    kept_behaviors = tx.keeps_rule("only a lead can delete a behavior", behaviors_stay or by_lead)
    proved require kept_behaviors

    kept_restoring = tx.keeps_rule(
      "a test only leaves quarantine when someone restores it",
      only_restoring_ends_quarantine(before, after),
    )
    proved require kept_restoring

    kept_record =
      tx.keeps_rule("every change goes in the history", records_each_change(before, after))
    proved require kept_record

    kept_renamings =
      tx.keeps_rule("every renaming goes in the history", records_each_renaming(before, after))
    proved require kept_renamings

    history_is_true = only_adds_own_events(before, after, tx)
    kept_history = tx.keeps_rule("the history is never rewritten or forged", history_is_true)
    proved require kept_history

    events_are_true = only_adds_true_events(before, after, tx)
    kept_truth = tx.keeps_rule("an event says just what happened", events_are_true)
    proved require kept_truth

    losses_are_told = records_each_loss(before, after)
    kept_losses =
      tx.keeps_rule("an event names each behavior that it costs a guard", losses_are_told)
    proved require kept_losses

    kept_apart = tx.keeps_rule(
      "a report changes nothing in the register",
      not adds_report(before, after) or is_register_unchanged(before, after),
    )
    proved require kept_apart

    reports_stay = reports.all_old_rows(before.reports, _ => false)
    kept_reports = tx.keeps_rule("an accepted report is never replaced or forgotten", reports_stay)
    proved require kept_reports

    kept_results = tx.keeps_rule(
      "results only come with a new report, and only go with their test",
      only_reports_give_results(before, after),
    )
    proved require kept_results
  }

  fn invariants(before: State, after: State, edit checks: saved_state.Checks) {
    State { behaviors, tests, .. } = after

    links_are_good = tests.all_changes(before.tests, (_, old_test, new_test) => {
      current = new_test else return true
      current.behavior_ids.all(id => behaviors.has(id) or old_test?.behavior_ids.has(id) == true)
    })

    kept_links = checks.keeps_rule("a test is only linked to behaviors that exist", links_are_good)
    proved require kept_links

    no_tests_left = behaviors.all_changes(before.behaviors, (id, _, kept) => {
      kept is not none or tests.count_by(it => it.linked, id) == 0
    })

    kept_tested = checks.keeps_rule("a behavior that has tests isn't deleted", no_tests_left)
    proved require kept_tested
  }
}
