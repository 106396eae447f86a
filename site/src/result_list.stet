// A test's latest results: a strip to take in at a glance, and then each with its RUN and time.
import icons { Icon }
import locale
import ../../src/reports { RunResult }
import ../../src/results { Verdict }

table verdict_title(verdict: Verdict) -> Str {
  :passed => "Passed"
  :failed => "Failed"
  :flaky  => "Flaky"
}

table tone(verdict: Verdict) -> Literal {
  :passed => "is-good"
  :failed => "is-bad"
  :flaky  => "is-off"
}

// `results` has the oldest first.
pub view ResultList(results: List<RunResult>) {
  <section>
    <header><h2>"Results"</h2></header>
    if results.is_empty() {
      <p class="muted">"The test runner hasn't reported a result for this test."</p>
    } else {
      <div class="strip" aria-hidden="true">
        for result in results { <Square result={result}/> }
      </div>
      <p class="result-counts muted">
        "{summary(results)}. The newest is at the end of the strip."
      </p>
      <ol class="results">
        for result in results.reversed() {
          <li>
            <b class={tone(result.verdict)}>{verdict_title(result.verdict)}</b>
            <span class="suite">{result.run}</span>
            <small class="muted">{locale.date_time(result.at)}</small>
          </li>
        }
      </ol>
    }
  </section>
}

view Square(result: RunResult) {
  <span class={tone(result.verdict)} data-tip="{result.run}, {locale.date_time(result.at)}">
    match result.verdict {
      :passed => <Icon name={icons.check}/>
      :failed => <Icon name={icons.x}/>
      :flaky => <Icon name={icons.zap}/>
    }
  </span>
}

fn summary(results: [RunResult]) -> Text {
  Verdict.all
    .filter_map(verdict => {
      count = results.count(result => result.verdict == verdict)
      if count > 0 { Text("{count} {verdict.name}") } else { none }
    })
    .join(", ")
}
