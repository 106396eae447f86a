// Short ways for a scene to set up the register, and to read it back.
import server/scenarios { TestClient }
import ./behaviors { BehaviorDetails }
import ./catalog
import ./shown { ListedTest, TestDetails }

pub fn add_behavior(client: TestClient, name: Str, area: Str = "") -> Text {
  client.send(Server.behaviors.add(BehaviorDetails { name, area }))
}

pub fn add_test(client: TestClient, name: Str, behavior_ids: List<Text>, suite: Str = "") -> Text {
  client.send(Server.catalog.add(TestDetails { name, suite }, behavior_ids))
}

pub fn listed(client: TestClient, id: Str) -> ListedTest { client.send(Server.catalog.one(id)) }
