// Adding to the register, and editing it.
part of state

// ## Behaviors

fn State.behavior(self, id: Text) -> Behavior {
  @behaviors.get(id) else fail calls.not_found("That behavior isn't in the register any more.")
}

pub fn State.add_behavior(edit self, edit tx: Tx, behavior: Behavior) -> Text {
  id = tx.new_id()
  @check_behavior_name(id, behavior)
  @behaviors.insert(id, behavior)
  @record(edit tx, :behavior_added, Named { id, name: behavior.name })
  id
}

pub fn State.update_behavior(edit self, edit tx: Tx, id: Text, behavior: Behavior) {
  saved = @behavior(id)
  if behavior == saved { return }
  @check_behavior_name(id, behavior)
  @behaviors.put(id, behavior)
  @record(edit tx, :behavior_edited(saved.name), Named { id, name: behavior.name })
}

pub fn State.delete_behavior(edit self, edit tx: Tx, id: Text) {
  saved = @behavior(id)
  if @tests.count_by(it => it.linked, id) > 0 {
    fail calls.invalid("This behavior still has tests. Unlink or delete them first.")
  }

  @behaviors.remove(id)
  @record(edit tx, :behavior_deleted, Named { id, name: saved.name })
}

fn State.check_behavior_name(self, id: Str, behavior: Behavior) {
  if @behaviors.get(id)?.name != behavior.name { check_visible(behavior.name) }
  if @behaviors.has_conflict(id, behavior) {
    fail calls.invalid("There's already a behavior with that name.", field: "name")
  }
}

// The saved types allow an invisible name, so that a row in older data can still be read and
// edited. This is for a new one.
pub fn check_visible(name: Str) {
  if not is_visible(name) { fail calls.invalid("Enter a name.", field: "name") }
}

// ## Tests

fn State.test(self, id: Text) -> Test {
  @tests.get(id) else fail calls.not_found("That test isn't in the register any more.")
}

pub fn State.add_test(
  edit self,
  edit tx: Tx,
  name: Name,
  suite: Group,
  behavior_ids: [Text],
) -> Text {
  // It adds one working test, and one event that says so.
  claim if succeeds {
    @tests.differs_only_at(old @tests, result)
      and (old @tests).row(result) is none
      and @tests.row(result) is some(test)
      and test.name == name
      and is_visible(test.name)
      and test.standing is :working
      and every id in test.behavior_ids { @behaviors.row(id) is not none }
      and any key: Text {
        @history.differs_only_at(old @history, key)
          and (old @history).row(key) is none
          and @history.row(key) is some(event)
          and event.action is :test_added
          and event.subject == Named { id: result, name }
          and event.actor_id == tx.user_id
          and event.at == tx.now
      }
  }

  id = tx.new_id()
  added = Test { name, suite, behavior_ids: @new_links([], behavior_ids) }
  @check_test_name(id, added)
  @tests.insert(id, added)
  @record_test(edit tx, :test_added, id, added)
  id
}

pub fn State.rename_test(edit self, edit tx: Tx, id: Text, name: Name, suite: Group) {
  saved = @test(id)
  renamed = Test { ..saved, name, suite }
  if renamed == saved { return }
  @check_test_name(id, renamed)
  @tests.put(id, renamed)
  @record_test(edit tx, :test_edited(saved.name), id, renamed)
}

pub fn State.link_test(edit self, edit tx: Tx, id: Text, behavior_ids: [Text]) {
  saved = @test(id)
  added = @new_links(saved.behavior_ids, behavior_ids)
  if added.is_empty() {
    fail calls.invalid("Choose a behavior that this test isn't linked to yet.")
  }

  @add_links(edit tx, id, saved, added)
}

fn State.add_links(edit self, edit tx: Tx, id: Text, saved: Test, added: [Text]) {
  @tests.put(id, Test { ..saved, behavior_ids: saved.behavior_ids + added })
  @record(edit tx, :linked, Named { id, name: saved.name }, behavior_ids: added)
}

// Returns each of the wanted ids that isn't linked yet, once.
fn State.new_links(self, linked: [Text], wanted: [Text]) -> List<Text> {
  claim succeeds == every id in wanted { @behaviors.row(id) is not none }
  claim if succeeds {
    has_each_once(result)
      and every id: Text { result.has(id) == (wanted.has(id) and not linked.has(id)) }
  }

  var added = List<Text>()
  for id in wanted {
    _ = @behavior(id)
    if not linked.has(id) and not added.has(id) { added.push(id) }
  }

  added
}

// If two tests had one line in the skip list, quarantining either would switch off both.
fn State.check_test_name(self, id: Str, test: Test) {
  if @tests.get(id)?.name != test.name { check_visible(test.name) }
  namesakes = @tests.all_with_key(it => it.match_key, test.match_key()).keys()
  if namesakes.any(other => other != id) {
    fail calls.invalid("“{full_name(test.suite, test.name)}” is already listed.", field: "name")
  }
}

// ## The history

pub fn State.add_note(edit self, edit tx: Tx, id: Text, note: Reason) {
  @record_test(edit tx, :noted, id, @test(id), note: note)
}

pub fn State.record_key(edit self, edit tx: Tx, action: Action, key: Named) {
  require action is :key_created | :key_revoked

  @record(edit tx, action, key)
}

fn State.record(
  edit self,
  edit tx: Tx,
  action: Action,
  subject: Named,
  behavior_ids: [Text] = [],
  note: Str = "",
) {
  behaviors = @named(behavior_ids)
  @history.insert(tx.new_id(), Event {
    at: tx.now,
    actor_id: tx.user_id,
    action,
    subject,
    behaviors,
    note,
  })
}

fn State.record_test(edit self, edit tx: Tx, action: Action, id: Text, test: Test, note: Str = "") {
  concerned = test.behavior_ids.filter(behavior_id => action.concerns(behavior_id))
  @record(edit tx, action, Named { id, name: test.name }, behavior_ids: concerned, note: note)
}

fn State.named(self, behavior_ids: [Text]) -> List<Named> {
  // No behavior that's in the register is left out.
  claim every id in behavior_ids {
    if @behaviors.row(id) is some(behavior) { result.has(Named { id, name: behavior.name }) }
  }

  behavior_ids.filter_map(id => Named { id, name: (try @behaviors.get(id)).name })
}
