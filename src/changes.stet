// Adding to the register, and editing it.
part of state

pub fn State.add_behavior(edit self, edit tx: Tx, behavior: Behavior) -> Text {
  id = tx.new_id()
  @check_behavior_name(id, behavior)
  @behaviors.insert(id, behavior)
  @record(edit tx, :behavior_added, Named { id, name: behavior.name })
  id
}

fn State.check_behavior_name(self, id: Str, behavior: Behavior) {
  if @behaviors.has_conflict(id, behavior) {
    fail calls.invalid("There's already a behavior with that name.", field: "name")
  }
}

fn State.record(
  edit self,
  edit tx: Tx,
  action: Action,
  subject: Named,
  behavior_ids: [Text] = [],
  note: Str = "",
) {
  behaviors = @named(behavior_ids)
  @history.insert(tx.new_id(), Event {
    at: tx.now,
    actor_id: tx.user_id,
    action,
    subject,
    behaviors,
    note,
  })
}

fn State.named(self, behavior_ids: [Text]) -> List<Named> {
  behavior_ids.filter_map(id => Named { id, name: (try @behaviors.get(id)).name })
}
