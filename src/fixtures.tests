// Short ways for a scene to set up the register, and to read it back.
import calls { ExportCall, Seen }
import time { Date }
import server/scenarios { TestClient }
import ./behaviors { BehaviorDetails }
import ./catalog
import ./merges { Merge, Side }
import ./removals
import ./requests { Approval }
import ./shown { ListedTest, Status, Test, TestDetails }
import ./state { Outcome }

pub fn add_behavior(client: TestClient, name: Str, area: Str = "") -> Text {
  client.send(Server.behaviors.add(BehaviorDetails { name, area }))
}

pub fn add_test(client: TestClient, name: Str, behavior_ids: List<Text>, suite: Str = "") -> Text {
  client.send(Server.catalog.add(TestDetails { name, suite }, behavior_ids))
}

pub fn listed(client: TestClient, id: Str) -> ListedTest { client.send(Server.catalog.one(id)) }

pub fn status(client: TestClient, id: Str) -> Status { listed(client, id).status }

pub fn seen(client: TestClient, id: Str) -> Seen<Test> { Seen.of(listed(client, id).test) }

// A scene starts on March 1, 2027. The day may run on into another month.
pub fn march(day: Int) -> Date {
  Date { year: 2027, month: 3, day: 1 }.plus_days(day - 1) else panic("that's too far off")
}

// `until` is a day in March.
pub fn switch_off(
  client: TestClient,
  id: Str,
  until: Int = 8,
  reason: Str = "Times out",
) -> Outcome {
  client.send(Server.removals.quarantine(id, reason, march(until)))
}

// The call that approves a test's request, as the client sees it now.
pub fn approving(client: TestClient, id: Str, note: Str = "") -> ExportCall<()> {
  ListedTest { test, would_unguard, .. } = listed(client, id)
  Server.requests.approve(Seen.of(Approval { test, would_unguard }), note)
}

// The call that merges two tests, as the client sees them now.
pub fn merging(client: TestClient, duplicate_id: Str, kept_id: Str) -> ExportCall<()> {
  (duplicate, kept) =
    (side_of(listed(client, duplicate_id).test), side_of(listed(client, kept_id).test))
  Server.merges.merge(Seen.of(Merge { duplicate, kept }))
}

pub fn side_of(test: Test) -> Side {
  Side { id: test.id, details: test.details, behaviors: test.behaviors }
}
