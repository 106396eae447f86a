// What a test's results suggest. Marks are advice, and none is saved.
import ./results { Verdict }

pub type Mark = flaky | ready_to_return | not_running

const switches_when_flaky = 3
const passes_to_return = 10
pub const longest_silence = 168h

// `verdicts` are the test's kept results since it was last added, quarantined or restored, oldest
// first. `silence` is how long nothing has been heard of it, or none before the first report.
pub fn marks_for(is_quarantined: Bool, verdicts: [Verdict], silence: Duration?) -> List<Mark> {
  spec count = verdicts.size
  spec switch_count = range_list(1, count).count(i => verdicts[i] != verdicts[i - 1])
  claim result.has(:flaky) == (not is_quarantined and (verdicts.has(:flaky) or switch_count >= 3))
  claim result.has(:ready_to_return)
    == (is_quarantined and count >= 10 and every i in count - 10..count { verdicts[i] is :passed })
  claim result.has(:not_running) == (not is_quarantined and silence is some(span) and span > 168h)

  // A test that always passes, or that's simply broken, is never blamed on chance.
  claim if verdicts.all(it => it is :passed) or verdicts.all(it => it is :failed) {
    not result.has(:flaky)
  }

  // Nobody is advised to bring back a test that has just failed, or has another mark.
  claim if result.has(:ready_to_return) { verdicts.last() == :passed and result.size == 1 }

  var marks = List<Mark>()
  if is_quarantined {
    if has_recovered(verdicts) { marks.push(:ready_to_return) }
  } else {
    if is_flaky(verdicts) { marks.push(:flaky) }
    if silence is some(span) and span > longest_silence { marks.push(:not_running) }
  }

  marks
}

fn is_flaky(verdicts: [Verdict]) -> Bool {
  var switches = 0
  for i in 1..verdicts.size {
    if verdicts[i] != verdicts[i - 1] { switches += 1 }
  }

  verdicts.has(:flaky) or switches >= switches_when_flaky
}

fn has_recovered(verdicts: [Verdict]) -> Bool {
  verdicts.size >= passes_to_return
    and verdicts[verdicts.size - passes_to_return..].all(verdict => verdict is :passed)
}
