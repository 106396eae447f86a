// The product's important behaviors, and how well each is guarded.
import server/backend { Tx, User }
import ./rows { Group, Name, Note }
import ./state { State }

pub data BehaviorDetails { name: Name, area: Group = "", description: Note = "" }

pub data Behavior { key id: Text, details: BehaviorDetails }

fn details_of(saved: rows.Behavior) -> BehaviorDetails {
  BehaviorDetails { name: saved.name, area: saved.area, description: saved.description }
}

fn row_for(details: BehaviorDetails) -> rows.Behavior {
  rows.Behavior { name: details.name, area: details.area, description: details.description }
}

export query list(user: User, db: State) -> List<Behavior> {
  db.register(user).behaviors().map(((id, saved)) => Behavior { id, details: details_of(saved) })
}

export mutation add(user: User, edit db: State, edit tx: Tx, details: BehaviorDetails) -> Text {
  state.check_on_team(user)
  db.add_behavior(edit tx, row_for(details))
}
