// Return dates. Days are those of the server's time zone, so that the whole team agrees on them.
import calls
import time { Date }
import server/backend { ServerZone }
import ../share/limits { max_quarantine_days }

// No place's clocks are further from UTC than these, though a slip in TZ can say so.
const most_behind = 12h
const most_ahead = 14h

pub fn today(now: Moment, zone: ServerZone) -> Date {
  spec seconds = zone.offset_at(now).seconds
  claim if -12 * 3600 <= seconds <= 14 * 3600 { result == time.date(now + 1s * seconds) }

  offset = 1s * zone.offset_at(now).seconds
  time.date(now + offset.clamp(-most_behind, most_ahead))
}

pub fn is_overdue(due: Date, today: Date) -> Bool {
  // A test has the whole of its return date.
  claim result == (today.day_number() >= due.day_number() + 1)

  time.days_between(today, due) < 0
}

// The last day to which a developer can put off the return of a quarantine that began then.
pub fn last_day(started_at: Moment, zone: ServerZone) -> Date {
  claim time.days_between(today(started_at, zone), result) == 90

  // The rules can't see the zone, and go by the one that's furthest ahead.
  claim time.days_between(time.date(started_at + 14h), result) <= 90

  today(started_at, zone).plus_days(max_quarantine_days) else panic("the calendar ends in 9999")
}

pub fn in_words(day: Date) -> Text { "{time.month_names[day.month - 1]} {day.day}, {day.year}" }

pub fn check_return_date(due: Date, today: Date) {
  claim succeeds == (0 <= due.day_number() - today.day_number() <= 90)

  if is_overdue(due, today) {
    fail calls.invalid("That date has already passed.", field: "due")
  }

  if time.days_between(today, due) > max_quarantine_days {
    fail calls.invalid("Promise a date within {max_quarantine_days} days.", field: "due")
  }
}
