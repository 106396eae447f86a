// Small labels that several screens share.
import ../../src/shown { ListedTest, Status }
import ./words { status_title }

table tone(status: Status) -> Literal {
  :overdue     => "danger"
  :quarantined => "warning"
  :waiting     => "primary"
  :working     => "success"
}

pub view StatusBadge(status: Status) {
  <span class="status {tone(status)}">{status_title(status)}</span>
}

// A link to each of a test's behaviors, which says if it's unguarded.
pub view BehaviorChips(listed: ListedTest) {
  <span class="chips">
    for behavior in listed.test.behaviors {
      is_unguarded = listed.unguarded.has(behavior)
      <a class="badge" class.danger={is_unguarded} href="/behaviors/{behavior.id}">
        {behavior.name}
        if is_unguarded { ": unguarded" }
      </a>
    }
    if listed.test.behaviors.is_empty() { <span class="muted">"None"</span> }
  </span>
}
