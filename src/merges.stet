// The routes for merging a test that's in the register twice. state/merging.stet makes the merge.
import calls { Seen }
import server/backend { Tx, User }
import ../share/test_names { full_name }
import ../share/test_search { best_matches }
import ./events { Named }
import ./shown { TestDetails }
import ./state { Register, State }
import ./roles
import ./rows

// All that the dialog shows of either test. Its status may change without stopping the merge.
pub data Side { id: Text, details: TestDetails, behaviors: List<Named> }

pub data Merge { duplicate: Side, kept: Side }

// This fails, saying why, if the merge would be refused.
fn Merge.new(register: Register, duplicate_id: Text, kept_id: Text) -> Merge {
  (duplicate, kept) = register.pair_to_merge(duplicate_id, kept_id)
  Merge { duplicate: Side(register, duplicate_id, duplicate), kept: Side(register, kept_id, kept) }
}

fn Side.new(register: Register, id: Text, saved: rows.Test) -> Side {
  Side { id, details: shown.details_of(saved), behaviors: register.named(saved.behavior_ids) }
}

// Finds the other tests that match, and names each by its skip-list line.
export query candidates(user: User, db: State, duplicate_id: Text, search: Text) -> List<Named> {
  others = db.register(user).tests().filter_map(((id, test)) => {
    if id == duplicate_id { none } else { Named { id, name: full_name(test.suite, test.name) } }
  })

  best_matches(others, search, test => test.name)
}

// A refusal is a result here, since an open dialog would keep its last one if the query failed.
pub type Prospect = possible(Merge) | refused(why: Text)

export query preview(user: User, db: State, duplicate_id: Text, kept_id: Text) -> Prospect {
  register = db.register(user)
  merge = Merge(register, duplicate_id, kept_id) catch refusal { return :refused(refusal.message) }
  :possible(merge)
}

export mutation merge(user: User, edit db: State, edit tx: Tx, seen: Seen<Merge>) {
  spec sent = seen.value

  // Only the team merges, and only two different tests that are still as they were shown.
  claim if succeeds {
    roles.is_on_team(user.role)
      and sent.duplicate.id != sent.kept.id
      and is_as_saved(old db, (old db).register(user), sent.duplicate)
      and is_as_saved(old db, (old db).register(user), sent.kept)
  }

  // Anyone on the team can merge a working test into another that's out of quarantine.
  claim if roles.is_on_team(user.role)
      and sent.duplicate.id != sent.kept.id
      and is_as_saved(old db, (old db).register(user), sent.duplicate)
      and is_as_saved(old db, (old db).register(user), sent.kept)
      and (old db).saved_test(sent.duplicate.id) is some(gone)
      and gone.standing is :working
      and (old db).saved_test(sent.kept.id)?.is_quarantined() == false
      and every id in gone.behavior_ids { (old db).saved_behavior(id) is not none } {
    succeeds
  }

  // What goes is the one that they called the duplicate, and no third test changes.
  claim if succeeds { db.saved_test(sent.duplicate.id) is none }
  claim every other: Text {
    if fails or (other != sent.duplicate.id and other != sent.kept.id) {
      db.saved_test(other) == (old db).saved_test(other)
    }
  }

  Merge { duplicate, kept } = seen.value
  current = Merge(db.register(user), duplicate.id, kept.id)
  changed = if current.duplicate != duplicate { "the duplicate" } else { "the test to keep" }
  seen.check_unchanged(
    current,
    message: "The name, suite or behaviors of {changed} have changed since you saw them.",
  )
  db.merge(edit tx, duplicate.id, kept.id)
}

spec fn is_as_saved(db: State, register: Register, side: Side) -> Bool {
  db.saved_test(side.id) is some(test)
    and side.details == TestDetails { name: test.name, suite: test.suite }
    and side.behaviors == register.named(test.behavior_ids)
}
