// Merging a test that's in the register twice.
import calls { Seen }
import server/backend { Tx, User }
import ./events { Named }
import ./shown { TestDetails }
import ./state { Register, State }
import ./rows

// All that the dialog shows of either test. Its status may change without stopping the merge.
pub data Side { id: Text, details: TestDetails, behaviors: List<Named> }

pub data Merge { duplicate: Side, kept: Side }

// The behaviors that the kept test will gain.
pub fn Merge.gains(self) -> List<Named> {
  @duplicate.behaviors.filter(behavior => not @kept.behaviors.has(behavior))
}

// This fails, saying why, if the merge would be refused.
fn Merge.new(register: Register, duplicate_id: Text, kept_id: Text) -> Merge {
  (duplicate, kept) = register.pair_to_merge(duplicate_id, kept_id)
  Merge { duplicate: Side(register, duplicate_id, duplicate), kept: Side(register, kept_id, kept) }
}

fn Side.new(register: Register, id: Text, saved: rows.Test) -> Side {
  Side { id, details: shown.details_of(saved), behaviors: register.named(saved.behavior_ids) }
}

export query preview(user: User, db: State, duplicate_id: Text, kept_id: Text) -> Merge {
  Merge(db.register(user), duplicate_id, kept_id)
}

export mutation merge(user: User, edit db: State, edit tx: Tx, seen: Seen<Merge>) {
  Merge { duplicate, kept } = seen.value
  current = Merge(db.register(user), duplicate.id, kept.id)
  changed = if current.duplicate != duplicate { "the duplicate" } else { "the test to keep" }
  seen.check_unchanged(
    current,
    message: "The name, suite or behaviors of {changed} have changed since you saw them.",
  )
  db.merge(edit tx, duplicate.id, kept.id)
}
