// The buttons that switch a test off and on, in a table's row or on the test's own screen.
import calls { Seen }
import icons { Icon }
import widgets/toasts
import ../../src/removals
import ../../src/shown { ListedTest, Test }
import ./forms { FormButtons, FormDialog, LongField }
import ./removal_forms { QuarantineDialog }

pub view TestButtons(listed: ListedTest, is_in_row: Bool = false) {
  live name = listed.test.details.name
  live look: Literal = if is_in_row { "small" } else { "primary" }
  var is_quarantining = false

  <div class="actions">
    match listed.status {
      :working => <button
        class={@look}
        aria-label="Quarantine {@name}"
        on.click={@is_quarantining = true}
      >
        <Icon name={icons.pause}/>"Quarantine"
      </button>
      :quarantined | :overdue => <RestoreButton test={listed.test} look={@look}/>
      :waiting => if is_in_row {
        <a
          class="button small ghost"
          href="/tests/{listed.id}"
          aria-label="See request for {@name}"
        >
          "See request"
        </a>
      }
    }
  </div>
  if @is_quarantining {
    <QuarantineDialog listed={listed} on.close={@is_quarantining = false}/>
  }
}

// The decision begins with its button, so that the quarantine which brought that doesn't stop it.
view RestoreButton(test: Test, look: Literal) {
  live decision = calls.deciding_on(test)
  var is_restoring = false

  <button class={look} aria-label="Restore {test.details.name}" on.click={@is_restoring = true}>
    <Icon name={icons.play}/>"Restore"
  </button>
  if @is_restoring {
    <RestoreDialog seen={@decision.seen} on.close={@is_restoring = false}/>
  }
}

view RestoreDialog(seen: Seen<Test>, on.close) {
  <FormDialog
    title="Bring back from quarantine"
    subject={seen.value.details.name}
    on.close={on.close()}
  >
    <form
      key={seen.value.id}
      on.submit={
        await Server.removals.restore(seen, form)
        toasts.show("The test is back on guard.", kind: :success)
        on.close()
      }
    >
      if seen.value.quarantine is some(quarantine) {
        <p class="quote prose">"{quarantine.owner}: {quarantine.reason}"</p>
      }
      <LongField label="What fixed it? (optional)" name="note" autofocus/>
      <FormButtons submit="Switch it on" on.cancel={on.close()}/>
    </form>
  </FormDialog>
}
