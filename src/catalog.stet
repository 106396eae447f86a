// The list of automated tests, and the behaviors that each one guards.
import calls { Edit }
import server/backend { Now, ServerZone, Tx, User }
import ./dates
import ./shown { ListedTest, TestDetails }
import ./state { State }

pub type Selection = all | waiting | quarantined | of_behavior(id: Text)

export query list(
  user: User,
  db: State,
  now: Now,
  zone: ServerZone,
  selection: Selection,
) -> List<ListedTest> {
  register = db.register(user)
  today = dates.today(now, zone)
  found = match selection {
    :all => register.tests()
    :waiting => register.waiting_tests()
    :quarantined => register.quarantined_tests()
    :of_behavior(id) => register.tests_of(id)
  }

  found.map(((id, saved)) => ListedTest(user, register, id, saved, now, today, zone))
}

export query one(user: User, db: State, now: Now, zone: ServerZone, id: Text) -> ListedTest {
  register = db.register(user)
  ListedTest(user, register, id, register.test(id), now, dates.today(now, zone), zone)
}

export mutation add(
  user: User,
  edit db: State,
  edit tx: Tx,
  details: TestDetails,
  behavior_ids: List<Text>,
) -> Text {
  state.check_on_team(user)
  db.add_test(edit tx, details.name, details.suite, behavior_ids)
}

export mutation update(
  user: User,
  edit db: State,
  edit tx: Tx,
  id: Text,
  change: Edit<TestDetails>,
) -> TestDetails {
  details = change.over(shown.details_of(db.register(user).test(id)))
  db.rename_test(edit tx, id, details.name, details.suite)
  details
}

export mutation link(user: User, edit db: State, edit tx: Tx, id: Text, behavior_ids: List<Text>) {
  state.check_on_team(user)
  db.link_test(edit tx, id, behavior_ids)
}
