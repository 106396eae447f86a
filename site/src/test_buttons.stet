// The buttons that switch a test off and on, in a table's row or on the test's own screen.
import calls { Seen }
import icons { Icon }
import widgets/toasts
import ../../src/removals
import ../../src/shown { ListedTest, Test }
import ./forms { FormButtons, FormDialog, LongField }
import ./removal_forms { QuarantineDialog }

type OpenDialog = quarantine | restore

pub view TestButtons(listed: ListedTest, is_in_row: Bool = false) {
  live name = listed.test.details.name
  live decision = calls.deciding_on(listed.test)
  live look: Literal = if is_in_row { "small" } else { "primary" }
  var open: OpenDialog? = none

  <div class="actions">
    match listed.status {
      :working => <button
        class={@look}
        aria-label="Quarantine {@name}"
        on.click={@open = :quarantine}
      >
        <Icon name={icons.pause}/>"Quarantine"
      </button>
      :quarantined | :overdue => <button
        class={@look}
        aria-label="Restore {@name}"
        on.click={@open = :restore}
      >
        <Icon name={icons.play}/>"Restore"
      </button>
      :waiting => if is_in_row {
        <a
          class="button small ghost"
          href="/tests/{listed.id}"
          aria-label="See request for {@name}"
        >
          "See request"
        </a>
      }
    }
  </div>
  match @open {
    some(:quarantine) => <QuarantineDialog listed={listed} on.close={@open = none}/>
    some(:restore) => <RestoreDialog seen={@decision.seen} on.close={@open = none}/>
    none => {}
  }
}

view RestoreDialog(seen: Seen<Test>, on.close) {
  <FormDialog
    title="Bring back from quarantine"
    subject={seen.value.details.name}
    on.close={on.close()}
  >
    <form
      key={seen.value.id}
      on.submit={
        await Server.removals.restore(seen, form)
        toasts.show("The test is back on guard.", kind: :success)
        on.close()
      }
    >
      if seen.value.quarantine is some(quarantine) {
        <p class="quote prose">"{quarantine.owner}: {quarantine.reason}"</p>
      }
      <LongField label="What fixed it? (optional)" name="note" autofocus/>
      <FormButtons submit="Switch it on" on.cancel={on.close()}/>
    </form>
  </FormDialog>
}
