// Why a test is switched off, and when it's due back.
import avatar { Avatar }
import calls { Seen }
import icons { Icon }
import locale
import time
import widgets/relative_time { RelativeTime }
import ../../src/removals
import ../../src/shown { ListedTest, Quarantine, Test }
import ./forms { Field, FormButtons, FormDialog, LongField }
import ./words { names_of }

pub view QuarantineCard(listed: ListedTest, quarantine: Quarantine) {
  live decision = calls.deciding_on(listed.test)
  var is_moving = false

  <div class="card stack">
    <div class="byline">
      <Avatar name={quarantine.owner}/>
      <div class="two-lines">
        <p class="ask">"{quarantine.owner} put this in quarantine"</p>
        <small><RelativeTime at={quarantine.started_at} is_past={true}/></small>
      </div>
      <div class="end"><DueDate listed={listed}/></div>
    </div>
    <p class="quote prose">{quarantine.reason}</p>
    <div class="row">
      <button on.click={@is_moving = true}>
        <Icon name={icons.calendar_clock}/>"Move the return date"
      </button>
    </div>
  </div>
  if @is_moving {
    <RescheduleDialog listed={listed} seen={@decision.seen} on.close={@is_moving = false}/>
  }
}

view RescheduleDialog(listed: ListedTest, seen: Seen<Test>, on.close) {
  <FormDialog title="Promise a new date" subject={listed.test.details.name} on.close={on.close()}>
    <form
      key={listed.id}
      on.submit={
        await Server.removals.reschedule(seen, form)
        on.close()
      }
    >
      if not listed.may_put_off {
        <p class="alert warning">
          "With {names_of(listed.unguarded)} unguarded, only the quality lead can make this later."
        </p>
      }
      <Field label="New return date" name="due" type="date" required/>
      <LongField label="What has changed?" name="reason" required/>
      <FormButtons submit="Move it" on.cancel={on.close()}/>
    </form>
  </FormDialog>
}

// This draws nothing for a test that isn't in quarantine.
pub view DueDate(listed: ListedTest) {
  quarantine = listed.test.quarantine else return
  days_left = time.days_between(listed.today, quarantine.due)

  <div class="two-lines due">
    <b class.danger={listed.status is :overdue} class.warning={days_left == 0}>
      {countdown(days_left)}
    </b>
    <small>{locale.date(quarantine.due, :month_and_day)}</small>
    if quarantine.first_due != quarantine.due {
      <small>"First promised {locale.date(quarantine.first_due, :month_and_day)}"</small>
    }
  </div>
}

fn countdown(days_left: Int) -> Text {
  match days_left {
    0 => "Today"
    1 => "Tomorrow"
    _ if days_left > 0 => "In {days_left} days"
    else => "{(-days_left).with_noun("day", "days")} overdue"
  }
}
