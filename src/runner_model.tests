// Compares results, marks and unlisted tests with a plain model of NOTES.md, over random runs.
import time
import server/scenarios { TestClient, checkpoint, move_clock }
import ./behaviors
import ./fixtures {
  add_behavior, add_test, approving, edit_test, listed, merging, new_runner, offered, put_report,
  report, report_of, seen, skip_list_for, verdicts,
}
import ./junit { Ending }
import ./main { play }
import ./marks { Mark }
import ./people_fixtures { signed_in }
import ./removals
import ./results { Verdict }
import ./shown { ListedTest, TestDetails }

type Check = card | cash | wallet
type Times = Int where 1 <= it <= 10

// Time passes 25 hours at a time, so that no moment falls on the limit of 168.
type Spans = Int where 1 <= it <= 7

type Step =
  | report([(Check, Ending); 3])
  | passes(Check, Times)
  | switch(Check)  // Adds it, quarantines it or restores it.
  | delete(Check)
  | merge(duplicate: Check, into: Check)
  | rename(from: Check, to: Check)
  | sleep(Spans)

// All that has happened to a test, each with its hour.
type Happening = added | quarantined | restored | ran(Verdict)
data Story { id: Text, log: List<(Happening, Int)> }

data Model {
  stories: Map<Check, Story> = Map(),
  unlisted_at: Map<Check, Int> = Map(),
  first_report: Int? = none,
  hour: Int = 0,
  runs: Int = 0,
}

fn Story.is_quarantined(self) -> Bool {
  @log.count(it => it.0 is :quarantined) > @log.count(it => it.0 is :restored)
}

fn Story.verdicts_since(self, start: Happening) -> List<Verdict> {
  from = @log.find_last_where(it => it.0 == start) else 0
  @log[from..].filter_map(it => if it.0 is :ran(verdict) { verdict } else { none })
}

fn last(count: Int, all: [Verdict]) -> List<Verdict> { all[max(all.size - count, 0)..] }

fn Model.marks(self, story: Story) -> List<Mark> {
  if story.is_quarantined() {
    is_ready = last(10, story.verdicts_since(:quarantined)) == List.filled(10, Verdict.passed)
    return if is_ready { [:ready_to_return] } else { [] }
  }

  var marks = List<Mark>()
  letters = last(20, story.verdicts_since(:restored)).map(it => it.name).join("")
  switches = ["passedfailed", "failedpassed"].sum(it => letters.split_text(it).list().size - 1)
  if letters.contains("flaky") or switches >= 3 { marks.push(:flaky) }
  if @first_report is some(first)
      and @hour - first > 168
      and story.log.all(it => it.0 is :quarantined or @hour - it.1 > 168) {
    marks.push(:not_running)
  }

  marks
}

fn Model.report(edit self, runner: TestClient, entries: [(Check, Ending)]) {
  var matched = 0, unlisted = 0
  for check in Check.all.filter(check => entries.any(it => it.0 == check)) {
    if edit @stories.get(check) is some(story) {
      matched += 1
      _ = @unlisted_at.swap_remove(check)
      was_retried = entries.has((check, :flaky))
      has_passed = was_retried or entries.has((check, :passed))
      has_failed = was_retried or entries.has((check, :failed))
      match (has_passed, has_failed) {
        (true, true) => story.log.push((:ran(:flaky), @hour))
        (true, false) => story.log.push((:ran(:passed), @hour))
        (false, true) => story.log.push((:ran(:failed), @hour))
        (false, false) => {}
      }
    } else {
      unlisted += 1
      @unlisted_at[check] = @hour
    }
  }

  @first_report = @first_report else @hour
  @runs += 1
  reply = put_report(runner, "build-{@runs}", report_of(entries.map(it => (it.0.name, it.1))))
  expect (reply.int_at("matched"), reply.int_at("unlisted")) == (matched, unlisted)
}

fn Model.switch(edit self, lead: TestClient, paying: Text, check: Check) {
  edit story = @stories.get(check) else {
    id = add_test(lead, check.name, [paying], "pay")
    @stories[check] = Story { id, log: [(:added, @hour)] }
    return
  }

  if story.is_quarantined() {
    lead.send(Server.removals.restore(seen(lead, story.id), ""))
    story.log.push((:restored, @hour))
  } else {
    tomorrow = time.date((Moment.checked_from_ms(checkpoint().at) else never) + 24h)
    outcome = lead.send(Server.removals.quarantine(story.id, "Why", tomorrow))
    if outcome is :sent_to_lead { lead.send(approving(lead, story.id)) }
    story.log.push((:quarantined, @hour))
  }
}

fn Model.take_step(edit self, lead: TestClient, runner: TestClient, paying: Text, step: Step) {
  match step {
    :report(entries) => @report(runner, entries)
    :passes(check, times) => for _ in 0..times { @report(runner, [(check, :passed)]) }
    :switch(check) => @switch(lead, paying, check)
    :delete(check) => {
      if @stories.get(check)?.is_quarantined() != false { return }
      id = (@stories.swap_remove(check) else never).id
      outcome = lead.send(Server.removals.delete(seen(lead, id), "Why"))
      if outcome is :sent_to_lead { lead.send(approving(lead, id)) }
    }
    :merge(duplicate, into) => {
      (some(gone), some(kept)) = (@stories.get(duplicate), @stories.get(into)) else return
      is_last_guard = @stories.count((_, story) => not story.is_quarantined()) == 1
      if duplicate == into or gone.is_quarantined() or is_last_guard { return }
      lead.send(merging(lead, gone.id, kept.id))
      _ = @stories.swap_remove(duplicate)
    }
    :rename(from, to) => {
      if @stories.has(to) { return }
      story = @stories.swap_remove(from) else return
      edit_test(lead, story.id, name: to.name)
      @stories[to] = story
    }
    :sleep(spans) => {
      move_clock(25h * spans)
      @hour += 25 * spans
    }
  }
}

fn Model.expect_same(self, lead: TestClient, runner: TestClient) {
  for check, story in @stories {
    expect verdicts(lead, story.id) == last(20, story.verdicts_since(:added))
    ListedTest { test, marks, .. } = listed(lead, story.id)
    expect marks == @marks(story) and test.details == TestDetails { name: check.name, suite: "pay" }
  }

  guards = @stories.values().filter(story => not story.is_quarantined())
  is_idle = not guards.is_empty() and guards.all(story => @marks(story).has(:not_running))
  expect lead.send(Server.behaviors.list()).map(it => (it.guard_count, it.is_idle))
    == [(guards.size, is_idle)]
  in_gray = lead.send(Server.behaviors.list())[0].tests.filter(it => it.is_not_running)
  silent = guards.filter(story => @marks(story).has(:not_running))
  expect in_gray.map(it => it.id).sorted() == silent.map(it => it.id).sorted()

  on_offer = Check.all.filter(check => {
    not @stories.has(check) and @unlisted_at.get(check) is some(hour) and @hour - hour <= 168
  })

  expect offered(lead) == on_offer.map(check => Text(check.name))
  skipped = Check.all.filter(check => @stories.get(check)?.is_quarantined() == true)
  expect skip_list_for(runner) == skipped.map(check => "pay > {check.name}\n").join("")
}

test "the server keeps the results, and gives the marks, that the model does" (steps: [Step; 30])
    with scenarios {
  set_time_limit(5m)
  play(() => {
    var lead = signed_in("lead"), model = Model {}
    (runner, paying) = (new_runner(lead), add_behavior(lead, "Paying"))
    for check in [Check.card, Check.wallet] { model.switch(lead, paying, check) }
    for step in steps {
      model.take_step(lead, runner, paying, step)
      if step is :sleep(_) { lead = signed_in("lead") }  // A run may outlast a session.
      model.expect_same(lead, runner)
    }
  })
}
