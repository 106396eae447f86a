// What the test runner's reports say, and what's saved of them.
import server/store
import ../share/test_names { match_key }
import ../share/visibility { is_visible }
import ./junit { Ending, Entry }
import ./rows { Group, Name }

// ## What's saved

const run_letters = ascii_set_where(c => c is 'a'..='z' | 'A'..='Z' | '0'..='9' | '-' | '_')

// What a build job calls a report.
pub type Run = Text where 1 <= it.size <= 100 and it.bytes.all(byte => run_letters.has(byte))

// How many of a report's distinct tests were in the register, and how many weren't.
pub data Counts { matched: Int, unlisted: Int }

// Reports are numbered from 0, in order of arrival. `digest` is the SHA-256 of its bytes.
pub data Report { number: Int, at: Moment, digest: [u8; 32], counts: Counts }

pub data ReportIndexes { number: store.Index<Int> }

pub ReportIndexes is store.Indexes<Text, Report> {
  fn add_keys(edit self, _run: Text, report: Report) { @number.add_unique(report.number) }
}

pub type Verdict = passed | failed | flaky

// This has its report's number and not its RUN, since each report rewrites all of a test's results.
// `spell` is how many times the test had been added, quarantined or restored. That tells which
// results came since the last of those, even if the clock can't.
pub data Result { report: Int, at: Moment, verdict: Verdict, spell: Int }

const max_results = 20

// Results are kept oldest first.
pub fn with_result(kept: [Result], latest: Result) -> List<Result> {
  claim result == (kept + [latest])[max(kept.size + 1 - 20, 0)..]

  kept[max(kept.size - (max_results - 1), 0)..] + [latest]
}

pub data Spelling { name: Name, suite: Group }

// A test that wasn't in the register when it was last reported.
pub data Unlisted { spelling: Spelling, reported_at: Moment }

pub data UnlistedIndexes { reported_at: store.Index<Moment> }

pub UnlistedIndexes is store.Indexes<Text, Unlisted> {
  fn add_keys(edit self, _key: Text, test: Unlisted) { @reported_at.add(test.reported_at) }
}

pub const offered_for = 168h

// ## What one report says

// All of a report's entries for one test. `spelling` is the first that the register would accept.
pub data Reported { verdict: Verdict? = none, spelling: Spelling? = none }

pub fn by_match_key(entries: [Entry]) -> Map<Text, Reported> {
  claim every key: Text { result.get(key)?.verdict == verdict_for(entries, key) }

  // No failure is hidden behind a pass, and no test passes without having run.
  claim every key: Text {
    if result.get(key)?.verdict is some(:passed) {
      entries.all(it => match_key(it.suite, it.name) != key or it.ending is :passed | :skipped)
        and entries.any(it => match_key(it.suite, it.name) == key and it.ending is not :skipped)
    }
  }

  var tests = Map<Text, Reported>()
  for entry in entries {
    edit reported = tests.get_or_insert(match_key(entry.suite, entry.name), Reported {})
    reported.verdict = combined(reported.verdict, entry.ending)
    if reported.spelling is none { reported.spelling = spelling_of(entry) }
  }

  tests
}

spec fn verdict_for(entries: [Entry], key: Text) -> Verdict? {
  has_passed =
    entries.any(it => match_key(it.suite, it.name) == key and it.ending is :passed | :flaky)
  has_failed =
    entries.any(it => match_key(it.suite, it.name) == key and it.ending is :failed | :flaky)
  match (has_passed, has_failed) {
    (true, true) => :flaky
    (true, false) => :passed
    (false, true) => :failed
    (false, false) => none
  }
}

table combined(so_far: Verdict?, ending: Ending) -> Verdict? {
  _                     | :skipped => so_far
  none or some(:passed) | :passed  => :passed
  none or some(:failed) | :failed  => :failed
  _                     | _        => :flaky
}

fn spelling_of(entry: Entry) -> Spelling? {
  if not is_visible(entry.name) { return none }
  Spelling { name: try Name.of(entry.name), suite: try Group.of(entry.suite) }
}
