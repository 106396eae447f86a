// Taking in the test runner's reports, and marking tests by them.
part of state

pub fn State.accepted(self, _: Runner, run: Run) -> Report? { @reports.get(run) }

// Returns the report that has this RUN, which is an earlier one if there was any.
pub fn State.accept_report(
  edit self,
  runner: Runner,
  now: Moment,
  run: Run,
  digest: [u8; 32],
  tests: Map<Text, Reported>,
) -> Report {
  // A report changes no test, behavior, name or event.
  claim identical(self, State {
    ..old self,
    reports: @reports,
    results: @results,
    unlisted: @unlisted,
  })

  // It counts once. Any other under its RUN changes nothing, and is answered from the first.
  claim @reports.row(run) == result
  claim if (old @reports).row(run) is not none {
    identical(self, old self)
  } else {
    result.digest == digest
  }

  // It counts whole. Each listed test that it has a verdict for gains just that, and no other
  // test's results change.
  claim every id: Text {
    if (old @reports).row(run) is none
        and @tests.row(id) is some(test)
        and full_name_key(test) returns line {
      has_gained((old @results).row(id), @results.row(id), result.number, tests.get(line)?.verdict)
    }
  }

  // Whatever it says, no test loses all its results.
  claim every id: Text {
    if (old @results).row(id) is not none { @results.row(id) is not none }
  }

  if @accepted(runner, run) is some(earlier) { return earlier }

  number = @reports.size()
  var counts = Counts { matched: 0, unlisted: 0 }
  for line, reported in tests {
    invariant every id: Text {
      if @tests.row(id) is some(test) and full_name_key(test) returns its_line {
        so_far = if _rest.has(its_line) { none } else { tests.get(its_line)?.verdict }
        has_gained((old @results).row(id), @results.row(id), number, so_far)
      }
    }

    invariant every id: Text {
      if (old @results).row(id) is not none { @results.row(id) is not none }
    }

    // Older data may have two tests with one line.
    ids = @tests.all_with_key(it => it.full_name, line).keys()
    if ids.is_empty() {
      spelling = reported.spelling else continue
      counts.unlisted += 1
      @unlisted.put(line, Unlisted { spelling, reported_at: now })
      continue
    }

    counts.matched += 1
    @unlisted.remove(line)
    verdict = reported.verdict else continue
    @give_result(ids, number, now, verdict)
  }

  // This clears more than the report has added, but never so much that the change is too large.
  _ = @unlisted.remove_range_by(
    it => it.reported_at,
    :before(now - offered_for),
    limit: counts.unlisted + 1_000,
  )

  report = Report { number, at: now, digest, counts }
  @reports.insert(run, report)
  report
}

fn State.give_result(edit self, ids: [Text], report: Int, at: Moment, verdict: Verdict) {
  proved require every i in 0..ids.size {
    every j in 0..i { ids[i] != ids[j] }
  }

  claim identical(self, State { ..old self, results: @results })
  claim every id: Text {
    has_gained(
      (old @results).row(id),
      @results.row(id),
      report,
      if ids.has(id) { verdict } else { none },
    )
  }

  for done, id in ids {
    invariant every other: Text {
      so_far = if ids[..done].has(other) { some(verdict) } else { none }
      has_gained((old @results).row(other), @results.row(other), report, so_far)
    }

    latest = Result { report, at, verdict, spell: @spell_of(id) }
    @results.put(id, with_result(@results_of(id), latest))
  }
}

// Whether a test's results have gained just this report's verdict, and kept the last 20. With no
// verdict, they have to be as they were.
spec fn has_gained(was: List<Result>?, now: List<Result>?, report: Int, verdict: Verdict?) -> Bool {
  if verdict is none { return now == was }
  (earlier, kept) = (was else [], now else [])
  kept.last() is some(latest)
    and latest.report == report
    and latest.verdict == verdict
    and kept == (earlier + [latest])[max(earlier.size + 1 - 20, 0)..]
}

fn State.is_listed(self, line: Text) -> Bool { @tests.count_by(it => it.full_name, line) > 0 }

// Adds each of these that's still unlisted, and returns how many that was.
pub fn State.add_unlisted(edit self, edit tx: Tx, lines: [Text], behavior_ids: [Text]) -> Int {
  // A test that's already listed is left as it is, and nothing gains a result.
  claim every id: Text {
    if (old @tests).row(id) is some(listed) { @tests.row(id) == listed }
  }

  claim identical(@results, old @results)

  var added = 0
  for line in lines {
    invariant every id: Text {
      if (old @tests).row(id) is some(listed) { @tests.row(id) == listed }
    }

    // The rules about the history rest on these. Each new test has an event, and each is true.
    invariant every id: Text {
      if @tests.row(id) is not none and (old @tests).row(id) is none {
        any key: Text {
          (old @history).row(key) is none
            and @history.row(key) is some(event)
            and event.subject.id == id
            and event.action is :test_added
        }
      }
    }

    invariant every key: Text {
      if (old @history).row(key) is some(event) { @history.row(key) == event }
    }

    invariant every key: Text {
      if @history.row(key) is some(event) and (old @history).row(key) is none {
        event.action is :test_added
          and (old @tests).row(event.subject.id) is none
          and @tests.row(event.subject.id) is some(test)
          and test.name == event.subject.name
          and test.standing is :working
      }
    }

    spelling = @unlisted.get(line)?.spelling else continue
    if @is_listed(line) { continue }
    _ = @add_test(edit tx, spelling.name, spelling.suite, behavior_ids)
    added += 1
  }

  added
}

fn State.results_of(self, test_id: Text) -> List<Result> { @results.get(test_id) else [] }

fn State.spell_of(self, test_id: Text) -> Int { @history.count_by(it => it.began_spell, test_id) }

fn State.marks_of(self, id: Text, test: Test, now: Moment) -> List<Mark> {
  (kept, spell) = (@results_of(id), @spell_of(id))
  verdicts = kept.filter(result => result.spell == spell).map(result => result.verdict)
  marks_for(test.is_quarantined(), verdicts, @silent_since(id, kept).map(since => now - since))
}

// The overview asks this of every test, and for most a recent result saves reading the history.
fn State.is_not_running(self, id: Text, test: Test, now: Moment) -> Bool {
  if @results_of(id).last() is some(latest) and now - latest.at <= longest_silence { return false }
  @marks_of(id, test, now).has(:not_running)
}

// Whether the behavior has guards, and each of them is Not running.
fn State.has_idle_guards(self, behavior_id: Text, now: Moment) -> Bool {
  ids = @tests.all_with_key(it => it.guarding, behavior_id).keys()
  not ids.is_empty() and ids.all(id => {
    @tests.get(id) is some(guard) and @is_not_running(id, guard, now)
  })
}

// The latest of the register's first report, the start of the test's spell, and its last result.
fn State.silent_since(self, id: Text, kept: [Result]) -> Moment? {
  var since = (try @reports.find(it => it.number, 0)).1.at
  for began in @history.all_with_key(it => it.began_spell, id).reversed().limit(1) {
    since = max(since, began.value().at)
  }

  if kept.last() is some(result) { max(since, result.at) } else { since }
}
