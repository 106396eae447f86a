// Wording that several screens share.
import locale
import ../../share/test_names
import ../../src/behaviors { Cover }
import ../../src/events { Named }
import ../../src/marks { Mark }
import ../../src/roles { Role }
import ../../src/rows { Removal }
import ../../src/shown { Status, TestDetails }

pub table role_title(role: Role) -> Str {
  :newcomer  => "Waiting to be let in"
  :developer => "Developer"
  :lead      => "Quality lead"
}

pub table status_title(status: Status) -> Str {
  :overdue     => "Overdue"
  :quarantined => "In quarantine"
  :waiting     => "Waiting for the lead"
  :working     => "Working"
}

pub table mark_title(mark: Mark) -> Str {
  :flaky           => "Flaky"
  :ready_to_return => "Ready to return"
  :not_running     => "Not running"
}

pub table cover_title(cover: Cover) -> Str {
  :unguarded => "Unguarded"
  :one_guard => "One guard left"
  :guarded   => "Guarded"
}

pub fn full_name(details: TestDetails) -> Text { test_names.full_name(details.suite, details.name) }

pub fn names_of(things: [Named]) -> Text { locale.list(things.map(thing => thing.name)) }

pub table removal_verb(removal: Removal) -> Str {
  :quarantine(_) => "quarantine"
  :unlink(_)     => "unlink"
  :delete        => "delete"
}

// What follows that verb and the test's name.
pub fn removal_terms(removal: Removal, behavior: Str) -> Text {
  match removal {
    :quarantine(due) => " until {locale.date(due)}"
    :unlink(_) => " from {behavior}"
    :delete => ""
  }
}
