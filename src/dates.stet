// Return dates. Days are those of the server's time zone, so that the whole team agrees on them.
import time { Date }
import server/backend { ServerZone }

pub fn today(now: Moment, zone: ServerZone) -> Date { zone.to_local(now).date }

pub fn is_overdue(due: Date, today: Date) -> Bool {
  // A test has the whole of its return date.
  claim result == (today.day_number() >= due.day_number() + 1)

  time.days_between(today, due) < 0
}
