// Why a test is switched off, and when it's due back.
import avatar { Avatar }
import calls { Seen }
import icons { Icon }
import locale
import time
import widgets/relative_time { RelativeTime }
import ../../share/limits { max_quarantine_days }
import ../../src/removals
import ../../src/shown { ListedTest, Quarantine, Test }
import ./forms { Field, FormButtons, FormDialog, LongField }
import ./words { names_of }

pub view QuarantineCard(listed: ListedTest, quarantine: Quarantine) {
  var is_moving = false

  <div class="card stack">
    <div class="byline">
      <Avatar name={quarantine.owner}/>
      <div class="two-lines">
        <p class="ask">"{quarantine.owner} put this in quarantine"</p>
        <small><RelativeTime at={quarantine.started_at} is_past={true}/></small>
      </div>
      <div class="end"><DueDate listed={listed}/></div>
    </div>
    <p class="quote prose">{quarantine.reason}</p>
    // A dialog that's open at midnight stays, so that what's sent gets an answer.
    if listed.may_reschedule or @is_moving {
      <RescheduleButton listed={listed} is_open={edit @is_moving}/>
    } else {
      <p class="muted">"Only a quality lead can move an overdue test's date."</p>
    }
  </div>
}

// The decision begins with its button, so that a lead's move which brought that doesn't stop it.
view RescheduleButton(listed: ListedTest, edit is_open: Bool) {
  live decision = calls.deciding_on(listed.test)

  <div class="row">
    <button on.click={@is_open = true}>
      <Icon name={icons.calendar_clock}/>"Move the return date"
    </button>
  </div>
  if @is_open {
    <RescheduleDialog listed={listed} seen={@decision.seen} on.close={@is_open = false}/>
  }
}

view RescheduleDialog(listed: ListedTest, seen: Seen<Test>, on.close) {
  <FormDialog title="Promise a new date" subject={listed.test.details.name} on.close={on.close()}>
    <form
      key={listed.id}
      on.submit={
        await Server.removals.reschedule(seen, form)
        on.close()
      }
    >
      if not listed.may_put_off {
        <p class="alert warning">
          "With {names_of(listed.unguarded)} unguarded, only the quality lead can make this later."
        </p>
      } else if listed.may_reschedule and listed.last_day is some(last_day) {
        <p class="muted">
          "You can't put this off beyond {locale.date(last_day)}, which is {max_quarantine_days} days after its quarantine began."
        </p>
      }
      <Field label="New return date" name="due" type="date" required/>
      <LongField label="What has changed?" name="reason" required/>
      <FormButtons submit="Move it" on.cancel={on.close()}/>
    </form>
  </FormDialog>
}

// This draws nothing for a test that isn't in quarantine.
pub view DueDate(listed: ListedTest) {
  quarantine = listed.test.quarantine else return
  days_left = time.days_between(listed.today, quarantine.due)

  <div class="two-lines due">
    <b class.danger={listed.status is :overdue} class.warning={days_left == 0}>
      {countdown(days_left)}
    </b>
    <small>{locale.date(quarantine.due, :month_and_day)}</small>
    if quarantine.first_due != quarantine.due {
      <small>"First promised {locale.date(quarantine.first_due, :month_and_day)}"</small>
    }
  </div>
}

fn countdown(days_left: Int) -> Text {
  match days_left {
    0 => "Today"
    1 => "Tomorrow"
    _ if days_left > 0 => "In {days_left} days"
    else => "{(-days_left).with_noun("day", "days")} overdue"
  }
}
