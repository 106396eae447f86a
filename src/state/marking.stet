// Finding the results and times that a test's marks go by. marks.stet decides the marks from those.
part of state

fn State.marks_of(self, id: Text, test: Test, now: Moment) -> List<Mark> {
  (kept, spell) = (@results_of(id), @spell_of(id))
  verdicts = kept.filter(result => result.spell == spell).map(result => result.verdict)
  marks_for(test.is_quarantined(), verdicts, @silent_since(id, kept).map(since => now - since))
}

// The overview asks this of every test, and for most a recent result saves reading the history.
fn State.is_not_running(self, id: Text, test: Test, now: Moment) -> Bool {
  if @results_of(id).last() is some(latest) and now - latest.at <= longest_silence { return false }
  @marks_of(id, test, now).has(:not_running)
}

// Whether the behavior has guards, and each of them is Not running.
fn State.has_idle_guards(self, behavior_id: Text, now: Moment) -> Bool {
  ids = @tests.all_with_key(it => it.guarding, behavior_id).keys()
  not ids.is_empty() and ids.all(id => {
    @tests.get(id) is some(guard) and @is_not_running(id, guard, now)
  })
}

// The latest of the register's first report, the start of the test's spell, and its last result.
fn State.silent_since(self, id: Text, kept: [Result]) -> Moment? {
  var since = (try @reports.find(it => it.number, 0)).1.at
  for began in @history.all_with_key(it => it.began_spell, id).reversed().limit(1) {
    since = max(since, began.value().at)
  }

  if kept.last() is some(result) { max(since, result.at) } else { since }
}

fn State.results_of(self, test_id: Text) -> List<Result> { @results.get(test_id) else [] }

fn State.spell_of(self, test_id: Text) -> Int { @history.count_by(it => it.began_spell, test_id) }
