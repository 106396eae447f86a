// Merging a duplicate into the test that's kept.
part of state

// Links the kept test to the duplicate's behaviors, and deletes the duplicate.
pub fn State.merge(edit self, edit tx: Tx, duplicate_id: Text, kept_id: Text) {
  (duplicate, kept) = @pair_to_merge(duplicate_id, kept_id)
  gained = @new_links(kept.behavior_ids, duplicate.behavior_ids)
  if not gained.is_empty() { @add_links(edit tx, kept_id, kept, gained) }

  reason = merge_reason(kept)
  request = Request { removal: :delete, reason, author_id: tx.user_id, asked_at: tx.now }
  @carry_out(duplicate_id, duplicate, request, tx.now)
  @record_test(edit tx, :removed(:delete), duplicate_id, duplicate, note: reason)
}

// Returns the duplicate and the kept test, or says why they can't be merged. A merge never waits
// for the lead, so it's refused wherever linking and then deleting would be refused or would wait.
fn State.pair_to_merge(self, duplicate_id: Text, kept_id: Text) -> (Test, Test) {
  if duplicate_id == kept_id { fail calls.invalid("A test can't be merged into itself.") }
  duplicate = @tests.get(duplicate_id)
    else fail calls.not_found("The duplicate isn't in the register any more.")
  kept = @tests.get(kept_id)
    else fail calls.not_found("The test to keep isn't in the register any more.")

  @check_removable(duplicate, :delete)
  if kept.is_quarantined() and @last_guard_of(duplicate) is [behavior_id, ..] {
    name = @behaviors.get(behavior_id)?.name else "a behavior"
    fail calls.invalid(
      "This is the last guard of {name}, and the test to keep is in quarantine. Restore that one first."
    )
  }

  (duplicate, kept)
}

fn merge_reason(kept: Test) -> Reason {
  Reason.of("Merged into {full_name(kept.suite, kept.name)}")
    else panic("a test's line is far shorter than a reason may be")
}
