// Taking in the test runner's reports.
part of state

pub fn State.accepted(self, _: Runner, run: Run) -> Report? { @reports.get(run) }

// Returns the report that has this RUN, which is an earlier one if there was any.
pub fn State.accept_report(
  edit self,
  runner: Runner,
  now: Moment,
  run: Run,
  digest: [u8; 32],
  tests: Map<Text, Reported>,
) -> Report {
  if @accepted(runner, run) is some(earlier) { return earlier }

  number = @reports.size()
  var counts = Counts { matched: 0, unlisted: 0 }
  for line, reported in tests {
    // Older data may have two tests with one line.
    ids = @tests.all_with_key(it => it.full_name, line).keys()
    if ids.is_empty() {
      if reported.spelling is not none { counts.unlisted += 1 }
      continue
    }

    counts.matched += 1
    verdict = reported.verdict else continue
    for id in ids {
      @results.put(id, with_result(@results_of(id), Result { report: number, at: now, verdict }))
    }
  }

  report = Report { number, at: now, digest, counts }
  @reports.insert(run, report)
  report
}

fn State.results_of(self, test_id: Text) -> List<Result> { @results.get(test_id) else [] }
