// Counting the tests that guard a behavior. No count is saved, so none can fall out of date.
part of state

// What the brief means by unguarded, in terms of the rows and not of an index.
spec fn State.has_all_in_quarantine(self, behavior_id: Text) -> Bool {
  every id: Text {
    if @tests.row(id) is some(test) and test.behavior_ids.has(behavior_id) {
      test.standing is :quarantined(_)
    }
  }
}

fn State.guard_count(self, behavior_id: Text) -> Int {
  claim (result == 0) == @has_all_in_quarantine(behavior_id)

  // What's counted is just the behavior's tests that are out of quarantine.
  spec counted = @tests.rows_with(it => it.guarding, behavior_id)
  claim result == min(counted.size(), 1 << 50)
  claim every id: Text {
    counted.has(id)
      == (@tests.row(id) is some(test)
        and test.behavior_ids.has(behavior_id)
        and test.standing is not :quarantined(_))
  }

  @tests.count_by(it => it.guarding, behavior_id)
}

fn State.is_guarded(self, behavior_id: Text) -> Bool {
  claim result != @has_all_in_quarantine(behavior_id)

  @guard_count(behavior_id) > 0
}

// The ids of the behaviors that this test guards, and no other does.
fn State.last_guard_of(self, test: Test) -> List<Text> {
  test.behavior_ids.filter(id => test.guards(id) and @guard_count(id) <= 1)
}

// The ids of the behaviors that this removal would leave unguarded, if it were made now.
fn State.would_unguard(self, test: Test, removal: Removal) -> List<Text> {
  @last_guard_of(test).filter(id => removal.affects(id))
}
