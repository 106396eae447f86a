// Saving a report from the test runner, and the results that it gives.
part of state

pub fn State.accepted(self, _: Runner, run: Run) -> Report? { @reports.get(run) }

// Returns the report that has this RUN, which is an earlier one if there was any.
pub fn State.accept_report(
  edit self,
  runner: Runner,
  now: Moment,
  run: Run,
  digest: [u8; 32],
  tests: Map<Text, Reported>,
) -> Report {
  // A report changes no test, behavior, name or event.
  claim identical(self, State {
    ..old self,
    reports: @reports,
    results: @results,
    unlisted: @unlisted,
  })

  // It counts once. Any other under its RUN changes nothing, and is answered from the first.
  claim @reports.row(run) == result
  claim if (old @reports).row(run) is not none {
    identical(self, old self)
  } else {
    result.digest == digest
  }

  // It counts whole. Each listed test that it has a verdict for gains just that, and no other
  // test's results change.
  claim every id: Text {
    if (old @reports).row(run) is none
        and @tests.row(id) is some(test)
        and test.match_key() returns key {
      has_gained((old @results).row(id), @results.row(id), result.number, tests.get(key)?.verdict)
    }
  }

  // Whatever it says, no test loses all its results.
  claim every id: Text {
    if (old @results).row(id) is not none { @results.row(id) is not none }
  }

  if @accepted(runner, run) is some(earlier) { return earlier }

  number = @reports.size()
  var counts = Counts { matched: 0, unlisted: 0 }
  for key, reported in tests {
    invariant every id: Text {
      if @tests.row(id) is some(test) and test.match_key() returns its_key {
        so_far = if _rest.has(its_key) { none } else { tests.get(its_key)?.verdict }
        has_gained((old @results).row(id), @results.row(id), number, so_far)
      }
    }

    invariant every id: Text {
      if (old @results).row(id) is not none { @results.row(id) is not none }
    }

    // Older data may have two tests with one line.
    ids = @tests.all_with_key(it => it.match_key, key).keys()
    if ids.is_empty() {
      spelling = reported.spelling else continue
      counts.unlisted += 1
      @unlisted.put(key, Unlisted { spelling, reported_at: now })
      continue
    }

    counts.matched += 1
    @unlisted.remove(key)
    verdict = reported.verdict else continue
    @give_result(ids, number, now, verdict)
  }

  // This clears more than the report has added, but never so much that the change is too large.
  _ = @unlisted.remove_range_by(
    it => it.reported_at,
    :before(now - offered_for),
    limit: counts.unlisted + 1_000,
  )

  report = Report { number, at: now, digest, counts }
  @reports.insert(run, report)
  report
}

fn State.give_result(edit self, ids: [Text], report: Int, at: Moment, verdict: Verdict) {
  proved require has_each_once(ids)

  claim identical(self, State { ..old self, results: @results })
  claim every id: Text {
    has_gained(
      (old @results).row(id),
      @results.row(id),
      report,
      if ids.has(id) { verdict } else { none },
    )
  }

  for done, id in ids {
    invariant every other: Text {
      so_far = if ids[..done].has(other) { some(verdict) } else { none }
      has_gained((old @results).row(other), @results.row(other), report, so_far)
    }

    latest = Result { report, at, verdict, spell: @spell_of(id) }
    @results.put(id, with_result(@results_of(id), latest))
  }
}

// Whether a test's results have gained just this report's verdict, and kept the last 20. With no
// verdict, they have to be as they were.
spec fn has_gained(was: List<Result>?, now: List<Result>?, report: Int, verdict: Verdict?) -> Bool {
  if verdict is none { return now == was }
  (earlier, kept) = (was else [], now else [])
  kept.last() is some(latest)
    and latest.report == report
    and latest.verdict == verdict
    and kept == (earlier + [latest])[max(earlier.size + 1 - 20, 0)..]
}
