// Compares the server with a plain model of NOTES.md, over random runs of what a team might do.
import server/scenarios { TestClient, wait }
import ./behaviors
import ./catalog
import ./fixtures {
  add_behavior, add_test, approving, march, merging, new_runner, report, seen, switch_off,
}
import ./junit { Ending }
import ./main { play }
import ./people_fixtures { developer, signed_in }
import ./removals
import ./requests
import ./shown { ListedTest }

// With so few of each, random steps often meet at a last guard.
type Person = ann | bo | lead
type Feature = paying | searching
type Check = card | journey | words
type Days = Int where 0 <= it <= 2

// How many days from today a date is moved to. Each is near one end of what's allowed.
type Ahead = soon(Days) | short_of_limit(Days)

table Ahead.days(self) -> Int {
  :soon(days)           => days
  :short_of_limit(days) => 90 - days
}

type Ask = quarantine(Days) | unlink(Feature) | delete

type Move =
  | ask(Ask)
  | approve
  | decline
  | withdraw
  | restore
  | reschedule(Ahead)
  | link(Feature)
  | merge(into: Check)
  | report(Ending)
  | sleep

data Step { who: Person, check: Check, move: Move }

// Days are counted from the start of March.
data Pending { author: Person, ask: Ask, day: Int }
data Promise { owner: Person, began: Int, first_due: Int }

data Entry {
  features: List<Feature>,
  due: Int? = none,
  promise: Promise? = none,
  pending: Pending? = none,
}

data Model { entries: Map<Check, Entry>, today: Int = 1 }

fn Model.guards(self, feature: Feature) -> Int {
  @entries.count((_, entry) => entry.due is none and entry.features.has(feature))
}

fn Model.carry_out(edit self, check: Check, pending: Pending) {
  edit entry = @entries.get(check) else never
  entry.pending = none
  match pending.ask {
    :quarantine(days) => {
      entry.due = pending.day + days
      entry.promise = Promise {
        owner: pending.author,
        began: @today,
        first_due: pending.day + days,
      }
    }
    :unlink(feature) => entry.features.retain(it => it != feature)
    :delete => _ = @entries.swap_remove(check)
  }
}

// The model tries a removal on a copy, and sees what that leaves unguarded.
fn Model.cost(self, check: Check, pending: Pending) -> List<Feature> {
  var tried = copy self
  tried.carry_out(check, pending)
  Feature.all.filter(it => @guards(it) > 0 and tried.guards(it) == 0)
}

fn Model.merge(edit self, duplicate: Check, into: Check) {
  gone = @entries.swap_remove(duplicate) else never
  edit kept = @entries.get(into) else never
  for feature in gone.features {
    if not kept.features.has(feature) { kept.features.push(feature) }
  }
}

fn Model.is_safe_to_merge(self, duplicate: Check, into: Check) -> Bool {
  var tried = copy self
  tried.merge(duplicate, into)
  Feature.all.all(it => @guards(it) == 0 or tried.guards(it) > 0)
}

fn Model.allows(self, step: Step) -> Bool {
  if step.move is :report(_) | :sleep { return true }
  entry = @entries.get(step.check) else return false
  is_free = entry.due is none and entry.pending is none
  match step.move {
    :ask(:unlink(feature)) => is_free and entry.features.has(feature)
    :ask(_) => is_free
    :approve => step.who is :lead
      and entry.pending is some(pending)
      and (pending.ask is not :quarantine(days) or pending.day + days >= @today)
    :decline => step.who is :lead and entry.pending is not none
    :withdraw => entry.pending?.author == step.who
    :restore => entry.due is not none
    :reschedule(ahead) => @allows_moving(step.who, entry, @today + ahead.days())
    :link(feature) => not entry.features.has(feature)
    :merge(into) =>
      is_free and into != step.check and @entries.has(into) and @is_safe_to_merge(step.check, into)
    :report(_) | :sleep => true
  }
}

fn Model.allows_moving(self, who: Person, entry: Entry, to: Int) -> Bool {
  (some(due), some(promise)) = (entry.due, entry.promise) else return false
  if who is :lead { return to != due }
  if due < @today { return false }
  to < due or (due < to <= promise.began + 90 and entry.features.all(it => @guards(it) > 0))
}

fn Model.apply(edit self, step: Step) {
  if step.move is :report(_) { return }  // No report changes the register.
  if step.move is :sleep {
    @today += 1
    return
  }

  var entry = copy (@entries.get(step.check) else never)
  match step.move {
    :ask(ask) => {
      pending = Pending { author: step.who, ask, day: @today }
      if @cost(step.check, pending).is_empty() { return @carry_out(step.check, pending) }
      entry.pending = pending
    }
    :approve => return @carry_out(step.check, entry.pending else never)
    :decline | :withdraw => entry.pending = none
    :restore => entry = Entry { features: entry.features }
    :reschedule(ahead) => entry.due = @today + ahead.days()
    :link(feature) => entry.features.push(feature)
    :merge(into) => return @merge(step.check, into)
    :report(_) | :sleep => {}
  }

  @entries[step.check] = entry
}

fn send(client: TestClient, step: Step, check_ids: [Text], feature_ids: [Text], today: Int) {
  id = check_ids[Int(step.check)]
  match step.move {
    :ask(:quarantine(days)) => _ = switch_off(client, id, until: today + days)
    :ask(:unlink(feature)) =>
      _ = client.send(Server.removals.unlink(seen(client, id), feature_ids[Int(feature)], "Why"))
    :ask(:delete) => _ = client.send(Server.removals.delete(seen(client, id), "Why"))
    :approve => client.send(approving(client, id))
    :decline => client.send(Server.requests.decline(seen(client, id), "Why"))
    :withdraw => client.send(Server.requests.withdraw(seen(client, id)))
    :restore => client.send(Server.removals.restore(seen(client, id), ""))
    :reschedule(ahead) =>
      client.send(Server.removals.reschedule(seen(client, id), march(today + ahead.days()), "Why"))
    :link(feature) => client.send(Server.catalog.link(id, [feature_ids[Int(feature)]]))
    :merge(into) => client.send(merging(client, id, check_ids[Int(into)]))
    :report(ending) => report(client, Check.all.map(check => (check.name, ending)))
    :sleep => wait(24h)
  }
}

fn expect_same(model: Model, client: TestClient) {
  counts = Feature.all.map(feature => model.guards(feature))
  expect client.send(Server.behaviors.list()).map(behavior => behavior.guard_count) == counts
  totals = client.send(Server.behaviors.totals())
  expect totals.unguarded == counts.count(count => count == 0)
  expect totals.one_guard == counts.count(count => count == 1)
  expect totals.waiting == model.entries.count((_, entry) => entry.pending is not none)
  expect totals.quarantined == model.entries.count((_, entry) => entry.due is not none)
  expect totals.overdue
    == model.entries.count((_, entry) => entry.due is some(due) and due < model.today)

  tests = client.send(Server.catalog.list(:all))
  expect tests.size == model.entries.size
  for listed in tests { expect_same_test(model, listed) }
}

fn expect_same_test(model: Model, listed: ListedTest) {
  check = Check.from_name(listed.test.details.name) else never
  entry = model.entries.get(check) else never
  expect listed.test.behaviors.map(it => it.name) == entry.features.map(it => Text(it.name))
  expect listed.test.request?.author == entry.pending.map(it => name_of(it.author))

  quarantine = listed.test.quarantine
  expect quarantine?.due == entry.due.map(due => march(due))
  expect quarantine?.first_due == entry.promise.map(it => march(it.first_due))
  expect quarantine?.owner == entry.promise.map(it => name_of(it.owner))

  cost = entry.pending.map(pending => model.cost(check, pending)) else []
  expect listed.would_unguard.map(it => it.name).sorted() == cost.map(it => Text(it.name))
}

table name_of(person: Person) -> Text {
  :ann  => "Ann"
  :bo   => "Bo"
  :lead => "Quality Lead"
}

table first_features(check: Check) -> List<Feature> {
  :card    => [:paying]
  :journey => [:paying, :searching]
  :words   => [:searching]
}

test "the server allows what the model does, and counts as it does" (steps: [Step; 40])
    with scenarios {
  set_time_limit(5m)
  play(() => {
    var clients = [developer("Ann"), developer("Bo"), signed_in("lead")]
    runner = new_runner(clients[2])
    feature_ids = Feature.all.map(feature => add_behavior(clients[0], feature.name))
    check_ids = Check.all.map(check => {
      add_test(clients[0], check.name, first_features(check).map(it => feature_ids[Int(it)]), "pay")
    })

    var model = Model {
      entries: Map.of(Check.all, check => (check, Entry { features: first_features(check) })),
    }

    for step in steps {
      // A session lasts 30 days, and a run may last 40.
      if model.today == 25 and step.move is :sleep {
        clients = [signed_in("ann"), signed_in("bo"), signed_in("lead")]
      }

      person = clients[Int(step.who)]
      client = if step.move is :report(_) { runner } else { person }
      if model.allows(step) {
        send(client, step, check_ids, feature_ids, model.today)
        model.apply(step)
        expect_same(model, person)
      } else {
        expect send(client, step, check_ids, feature_ids, model.today) fails e
          and e.kind is :invalid | :forbidden | :not_found
      }
    }
  })
}
