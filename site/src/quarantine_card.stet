// Why a test is switched off, and when it's due back.
import avatar { Avatar }
import locale
import time { Date }
import widgets/relative_time { RelativeTime }
import ../../src/shown { ListedTest, Quarantine }

pub view QuarantineCard(listed: ListedTest, quarantine: Quarantine) {
  <article class="card stack">
    <div class="byline">
      <Avatar name={quarantine.owner}/>
      <div class="two-lines">
        <p class="ask">"{quarantine.owner} put this in quarantine"</p>
        <small><RelativeTime at={quarantine.started_at} is_past={true}/></small>
      </div>
      <div class="end"><DueDate listed={listed}/></div>
    </div>
    <p class="quote prose">{quarantine.reason}</p>
  </article>
}

// This draws nothing for a test that isn't in quarantine.
pub view DueDate(listed: ListedTest) {
  quarantine = listed.test.quarantine else return
  days_left = time.days_between(listed.today, quarantine.due)

  <div class="two-lines due">
    <b class.danger={listed.status is :overdue} class.warning={days_left == 0}>
      {countdown(days_left)}
    </b>
    <small>{locale.date(quarantine.due, :month_and_day)}</small>
  </div>
}

fn countdown(days_left: Int) -> Text {
  match days_left {
    0 => "Today"
    1 => "Tomorrow"
    _ if days_left > 0 => "In {days_left} days"
    else => "{(-days_left).with_noun("day", "days")} overdue"
  }
}
