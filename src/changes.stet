// Adding to the register, and editing it.
part of state

pub fn State.add_behavior(edit self, edit tx: Tx, behavior: Behavior) -> Text {
  id = tx.new_id()
  @check_behavior_name(id, behavior)
  @behaviors.insert(id, behavior)
  id
}

fn State.check_behavior_name(self, id: Str, behavior: Behavior) {
  if @behaviors.has_conflict(id, behavior) {
    fail calls.invalid("There's already a behavior with that name.", field: "name")
  }
}
