// How well one behavior is guarded, at a glance.
import icons { Icon }
import locale
import ../../src/behaviors { Behavior, Cover, LinkedTest }
import ../../src/shown { Status }
import ./words { mark_title, status_title }

pub table cover_tone(cover: Cover) -> Literal {
  :unguarded => "is-bad"
  :one_guard => "is-off"
  :guarded   => "is-good"
}

pub view BehaviorCard(behavior: Behavior) {
  <li class="behavior card {cover_tone(behavior.cover)}">
    <div class="top">
      <div>
        <h3><a href="/behaviors/{behavior.id}">{behavior.details.name}</a></h3>
        <small class="muted">{behavior.details.area}</small>
      </div>
      <Shield cover={behavior.cover}/>
    </div>
    <GuardMeter behavior={behavior}/>
  </li>
}

pub view Shield(cover: Cover) {
  <span class="shield {cover_tone(cover)}">
    match cover {
      :unguarded => <Icon name={icons.shield_off}/>
      :one_guard => <Icon name={icons.shield_alert}/>
      :guarded => <Icon name={icons.shield_check}/>
    }
  </span>
}

// Each test has a segment of the bar, which is solid if it's working and hollow if it isn't. A
// solid one is gray if its test is Not running.
pub view GuardMeter(behavior: Behavior) {
  live working_first = behavior.tests.sorted_by(
    test => (test.status is :quarantined | :overdue, test.is_not_running, -Int(test.status))
  )
  live overdue = behavior.tests.count(test => test.status is :overdue)
  live waiting = behavior.tests.count(test => test.status is :waiting)

  <div class="guard-meter">
    <p class="tally">
      if behavior.tests.is_empty() {
        "No tests yet"
      } else {
        <b>"{behavior.guard_count}"</b>
        " of {behavior.tests.size.with_noun("test", "tests")} working"
      }
    </p>
    <div class="segments" aria-hidden="true">
      for test in @working_first {
        <span
          data-status={test.status.name}
          class.not-running={test.is_not_running}
          data-tip={tip_for(test)}
        ></span>
      }
    </div>
    <p class="outlook">
      if behavior.is_idle { <strong class="danger">"No guard is running"</strong> }
      if @overdue > 0 { <span class="danger">"{@overdue} overdue"</span> }
      if behavior.next_return is some(due) {
        <span>"Next back {locale.date(due, :month_and_day)}"</span>
      }
      if @waiting > 0 {
        <span class="primary">"{@waiting.with_noun("request", "requests")} waiting"</span>
      }
    </p>
  </div>
}

fn tip_for(test: LinkedTest) -> Text {
  tip = "{test.name}: {status_title(test.status)}"
  if test.is_not_running { "{tip}, but not running" } else { tip }
}

pub view Legend() {
  <div class="legend">
    <small><span data-status="working"></span>{status_title(:working)}</small>
    <small><span data-status="working" class="not-running"></span>{mark_title(:not_running)}</small>
    for status in [Status.quarantined, Status.overdue] key status {
      <small><span data-status={status.name}></span>{status_title(status)}</small>
    }
  </div>
}
