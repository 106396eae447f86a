// Taking in the test runner's reports, and marking tests by them.
part of state

pub fn State.accepted(self, _: Runner, run: Run) -> Report? { @reports.get(run) }

// Returns the report that has this RUN, which is an earlier one if there was any.
pub fn State.accept_report(
  edit self,
  runner: Runner,
  now: Moment,
  run: Run,
  digest: [u8; 32],
  tests: Map<Text, Reported>,
) -> Report {
  if @accepted(runner, run) is some(earlier) { return earlier }

  number = @reports.size()
  var counts = Counts { matched: 0, unlisted: 0 }
  for line, reported in tests {
    // Older data may have two tests with one line.
    ids = @tests.all_with_key(it => it.full_name, line).keys()
    if ids.is_empty() {
      spelling = reported.spelling else continue
      counts.unlisted += 1
      @unlisted.put(line, Unlisted { spelling, reported_at: now })
      continue
    }

    counts.matched += 1
    @unlisted.remove(line)
    verdict = reported.verdict else continue
    for id in ids {
      latest = Result { report: number, at: now, verdict, spell: @spell_of(id) }
      @results.put(id, with_result(@results_of(id), latest))
    }
  }

  // This clears more than the report has added, but never so much that the change is too large.
  _ = @unlisted.remove_range_by(
    it => it.reported_at,
    :before(now - offered_for),
    limit: counts.unlisted + 1_000,
  )

  report = Report { number, at: now, digest, counts }
  @reports.insert(run, report)
  report
}

fn State.is_listed(self, line: Text) -> Bool { @tests.count_by(it => it.full_name, line) > 0 }

// Adds each of these that's still unlisted, and returns how many that was.
pub fn State.add_unlisted(edit self, edit tx: Tx, lines: [Text], behavior_ids: [Text]) -> Int {
  var added = 0
  for line in lines {
    spelling = @unlisted.get(line)?.spelling else continue
    if @is_listed(line) { continue }
    _ = @add_test(edit tx, spelling.name, spelling.suite, behavior_ids)
    added += 1
  }

  added
}

fn State.results_of(self, test_id: Text) -> List<Result> { @results.get(test_id) else [] }

fn State.spell_of(self, test_id: Text) -> Int { @history.count_by(it => it.began_spell, test_id) }

fn State.marks_of(self, id: Text, test: Test, now: Moment) -> List<Mark> {
  (kept, spell) = (@results_of(id), @spell_of(id))
  verdicts = kept.filter(result => result.spell == spell).map(result => result.verdict)
  marks_for(test.is_quarantined(), verdicts, @silent_since(id, kept).map(since => now - since))
}

// Whether the behavior has guards, and each of them is Not running.
fn State.has_idle_guards(self, behavior_id: Text, now: Moment) -> Bool {
  ids = @tests.all_with_key(it => it.guarding, behavior_id).keys()
  not ids.is_empty() and ids.all(id => {
    @tests.get(id) is some(guard) and @marks_of(id, guard, now).has(:not_running)
  })
}

// The latest of the register's first report, the start of the test's spell, and its last result.
fn State.silent_since(self, id: Text, kept: [Result]) -> Moment? {
  var since = (try @reports.find(it => it.number, 0)).1.at
  for began in @history.all_with_key(it => it.began_spell, id).reversed().limit(1) {
    since = max(since, began.value().at)
  }

  if kept.last() is some(result) { max(since, result.at) } else { since }
}
