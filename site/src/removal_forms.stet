// The dialogs that take a test off guard. Each warns if that needs the lead, but the page may be
// out of date, so it's the server's answer that says what happened.
import calls { Seen }
import router
import widgets/toasts
import ../../src/events { Named }
import ../../src/removals
import ../../src/shown { ListedTest, Test }
import ../../src/state { Outcome }
import ./forms { Field, FormButtons, FormDialog, LongField }
import ./words { names_of }

pub view QuarantineDialog(listed: ListedTest, on.close) {
  live next_week = listed.today.plus_days(7) else listed.today

  <FormDialog title="Put in quarantine" subject={listed.test.details.name} on.close={on.close()}>
    // allow(unchecked-edit): The date is only a suggestion, and nothing is replaced.
    <form
      key={listed.id}
      on.submit={
        outcome = await Server.removals.quarantine(listed.id, form)
        announce(outcome, "The test is now in quarantine.")
        on.close()
      }
    >
      <LastGuardWarning behaviors={listed.last_guard_of}/>
      <LongField label="How does it fail?" name="reason" required autofocus/>
      <Field label="Promise it back by" name="due" type="date" value="{@next_week}" required/>
      <FormButtons
        submit={submit_label("Switch it off", listed.last_guard_of)}
        on.cancel={on.close()}
      />
    </form>
  </FormDialog>
}

pub view UnlinkDialog(listed: ListedTest, seen: Seen<Test>, behavior: Named, on.close) {
  live at_risk = listed.last_guard_of.filter(it => it.id == behavior.id)

  <FormDialog
    title="Unlink from {behavior.name}"
    subject={listed.test.details.name}
    on.close={on.close()}
  >
    <form
      key={behavior.id}
      on.submit={
        outcome = await Server.removals.unlink(seen, behavior.id, form)
        announce(outcome, "The test has been unlinked.")
        on.close()
      }
    >
      <LastGuardWarning behaviors={@at_risk}/>
      <LongField label="Why doesn't it guard this?" name="reason" required autofocus/>
      <FormButtons submit={submit_label("Unlink it", @at_risk)} on.cancel={on.close()}/>
    </form>
  </FormDialog>
}

pub view DeleteDialog(listed: ListedTest, seen: Seen<Test>, on.close) {
  <FormDialog
    title="Delete from the register"
    subject={listed.test.details.name}
    on.close={on.close()}
  >
    <form
      on.submit={
        outcome = await Server.removals.delete(seen, form)
        announce(outcome, "The test has been deleted.")
        if outcome is :done { router.replace("/tests") } else { on.close() }
      }
    >
      <LastGuardWarning behaviors={listed.last_guard_of}/>
      <LongField label="Why isn't it needed?" name="reason" required autofocus/>
      <FormButtons submit={submit_label("Delete it", listed.last_guard_of)} on.cancel={on.close()}/>
    </form>
  </FormDialog>
}

view LastGuardWarning(behaviors: [Named]) {
  if not behaviors.is_empty() {
    <p class="alert warning" role="status">
      "This is the last guard of {names_of(behaviors)}, so it stays on until the quality lead approves."
    </p>
  }
}

fn submit_label(usual: Str, at_risk: [Named]) -> Text {
  if at_risk.is_empty() { usual } else { "Ask the lead" }
}

fn announce(outcome: Outcome, if_done: Str) {
  match outcome {
    :done => toasts.show(if_done, kind: :success)
    :sent_to_lead => toasts.show(sent_to_lead, kind: :warning, duration: 15s)
  }
}

const sent_to_lead = "That's a behavior's last guard, so the lead has been asked. Keep it running."
