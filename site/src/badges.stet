// Small labels that several screens share.
import ../../src/marks { Mark }
import ../../src/shown { ListedTest, Status }
import ./words { mark_title, status_title }

table tone(status: Status) -> Literal {
  :overdue     => "danger"
  :quarantined => "warning"
  :waiting     => "primary"
  :working     => "success"
}

pub view StatusBadge(status: Status) {
  <span class="status {tone(status)}">{status_title(status)}</span>
}

table mark_tone(mark: Mark) -> Literal {
  :flaky           => "warning"
  :ready_to_return => "success"
  :not_running     => "danger"
}

table mark_hint(mark: Mark) -> Str {
  :flaky           => "It has been both passing and failing"
  :ready_to_return => "It has passed its last 10 runs in quarantine"
  :not_running     => "It has had no result for over a week"
}

pub view MarkBadges(marks: [Mark]) {
  if not marks.is_empty() {
    <span class="chips marks">
      for mark in marks {
        <span class="badge {mark_tone(mark)}" data-tip={mark_hint(mark)}>{mark_title(mark)}</span>
      }
    </span>
  }
}

// A link to each of a test's behaviors, which says if it's unguarded.
pub view BehaviorChips(listed: ListedTest) {
  <span class="chips">
    for behavior in listed.test.behaviors {
      is_unguarded = listed.unguarded.has(behavior)
      <a class="badge" class.danger={is_unguarded} href="/behaviors/{behavior.id}">
        {behavior.name}
        if is_unguarded { ": unguarded" }
      </a>
    }
    if listed.test.behaviors.is_empty() { <span class="muted">"None"</span> }
  </span>
}
