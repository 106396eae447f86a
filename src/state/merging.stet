// Merging a duplicate into the test that's kept.
part of state

// Links the kept test to the duplicate's behaviors, and deletes the duplicate.
pub fn State.merge(edit self, edit tx: Tx, duplicate_id: Text, kept_id: Text) {
  // It happens whole or not at all.
  claim if fails { identical(self, old self) }
  claim if succeeds {
    @tests.row(duplicate_id) is none
      and @results.row(duplicate_id) is none
      and (old @tests).row(duplicate_id) is some(gone)
      and (old @tests).row(kept_id) is some(was)
      and @tests.row(kept_id) is some(merged)
      and merged == Test { ..was, behavior_ids: merged.behavior_ids }
      and every id: Text {
        merged.behavior_ids.has(id) == (was.behavior_ids.has(id) or gone.behavior_ids.has(id))
      }
  }

  // No link comes twice.
  claim if (old @tests).row(kept_id) is some(was) and has_each_once(was.behavior_ids) {
    @tests.row(kept_id) is some(merged) and has_each_once(merged.behavior_ids)
  }

  // It changes no other test, and no results but the duplicate's.
  claim identical(self, State { ..old self, tests: @tests, results: @results, history: @history })
  claim every id: Text {
    if id != duplicate_id {
      @results.row(id) == (old @results).row(id)
        and (id == kept_id or @tests.row(id) == (old @tests).row(id))
    }
  }

  // The history has the deletion, and the linking if there was any.
  claim if succeeds {
    @has_gained_event(old self, duplicate_id, :removed(:delete))
      and (@tests.row(kept_id) == (old @tests).row(kept_id)
        or @has_gained_event(old self, kept_id, :linked))
  }

  // No behavior is left unguarded by it.
  claim every behavior_id: Text {
    if (old self).is_guarded(behavior_id) { @is_guarded(behavior_id) }
  }

  // The proofs of two rules about the history rest on these.
  claim every id: Text {
    if @tests.row(id) != (old @tests).row(id) { has_new_event(old self, self, :a_test, id) }
  }

  claim if succeeds {
    every key: Text {
      if @history.row(key) is some(event) and (old @history).row(key) != event {
        tells_of_losses(event, old self, self)
      }
    }
  }

  (duplicate, kept) = @pair_to_merge(duplicate_id, kept_id)
  gained = @new_links(kept.behavior_ids, duplicate.behavior_ids)
  if not gained.is_empty() { @add_links(edit tx, kept_id, kept, gained) }

  // Each of the duplicate's behaviors now has another guard.
  prove every id in duplicate.behavior_ids { @has_other_guard(id, duplicate_id) }

  reason = merge_reason(kept)
  request = Request { removal: :delete, reason, author_id: tx.user_id, asked_at: tx.now }
  @carry_out(duplicate_id, duplicate, request, tx.now)
  prove every id in duplicate.behavior_ids { @is_guarded(id) }
  @record_test(edit tx, :removed(:delete), duplicate_id, duplicate, note: reason)
  proof event_is_found(old self, self, duplicate_id, :removed(:delete))
  if not gained.is_empty() {
    proof event_is_found(old self, self, kept_id, :linked)
  }
}

// Returns the duplicate and the kept test, or says why they can't be merged. A merge never waits
// for the lead, so it's refused wherever linking and then deleting would be refused or would wait.
fn State.pair_to_merge(self, duplicate_id: Text, kept_id: Text) -> (Test, Test) {
  claim if succeeds {
    duplicate_id != kept_id
      and @tests.row(duplicate_id) == result.0
      and @tests.row(kept_id) == result.1
      and result.0.standing is :working
  }

  // A kept test that's in quarantine can't take over, so each behavior has to have another guard.
  claim if succeeds and result.1.is_quarantined() {
    every id in result.0.behavior_ids { @has_other_guard(id, duplicate_id) }
  }

  if duplicate_id == kept_id { fail calls.invalid("A test can't be merged into itself.") }
  duplicate = @tests.get(duplicate_id)
    else fail calls.not_found("The duplicate isn't in the register any more.")
  kept = @tests.get(kept_id)
    else fail calls.not_found("The test to keep isn't in the register any more.")

  @check_removable(duplicate, :delete)
  if kept.is_quarantined() and @last_guard_of(duplicate) is [behavior_id, ..] {
    name = @behavior(behavior_id).name
    fail calls.invalid(
      "This is the last guard of {name}, and the test to keep is in quarantine. Restore that one first."
    )
  }

  prove every id in duplicate.behavior_ids {
    if kept.is_quarantined() { @has_other_guard(id, duplicate_id) }
  } by {
    second_guard_exists(self, id, duplicate_id)
  }

  (duplicate, kept)
}

fn merge_reason(kept: Test) -> Reason {
  Reason.of("Merged into {full_name(kept.suite, kept.name)}")
    else panic("a test's line is far shorter than a reason may be")
}

// ## For claims

spec fn State.has_other_guard(self, behavior_id: Text, test_id: Text) -> Bool {
  any other: Text {
    other != test_id and @tests.row(other)?.guards(behavior_id) == true
  }
}

// Of a behavior's first two guards, at most one is the given test.
proof fn second_guard_exists(db: State, behavior_id: Text, test_id: Text) {
  claim if db.guard_count(behavior_id) > 1 { db.has_other_guard(behavior_id, test_id) }

  ids = db.tests.rows_with(it => it.guarding, behavior_id).keys()
  if db.guard_count(behavior_id) > 1 {
    prove ids.size > 1 and ids[0] != ids[1]
    prove db.tests.row(ids[0])?.guards(behavior_id) == true
    prove db.tests.row(ids[1])?.guards(behavior_id) == true
  }
}
