// The dialog that merges a duplicate into the test that's kept.
import calls
import router
import widgets/toasts
import ../../share/test_search { is_match }
import ../../src/events { Named }
import ../../src/merges { Merge }
import ../../src/shown { Test }
import ./forms { FormButtons, FormDialog }
import ./pickers { KeptTestPicker }
import ./words { full_name, names_of }

pub view MergeDialog(duplicate: Test, on.close) {
  var typed = ""
  var kept: Named? = none

  <FormDialog
    title="Merge into another test"
    subject={full_name(duplicate.details)}
    on.close={on.close()}
  >
    <KeptTestPicker duplicate_id={duplicate.id} typed={edit @typed} chosen={edit @kept}/>
    if @kept is some(kept) {
      <Preview
        key={kept.id}
        duplicate_id={duplicate.id}
        kept_id={kept.id}
        search={@typed}
        on.cancel={on.close()}
      />
    } else {
      <NotReady on.cancel={on.close()}/>
    }
  </FormDialog>
}

view Preview(duplicate_id: Text, kept_id: Text, search: Text, on.cancel) {
  live preview = Server.merges.preview(duplicate_id, kept_id)

  match @preview {
    some(:possible(merge)) if not is_match(full_name(merge.kept.details), search) => <NotReady
      refusal="The test to keep has been renamed, and your search no longer finds it."
      on.cancel={on.cancel()}
    />
    some(:possible(merge)) => <Confirmation merge={merge} on.cancel={on.cancel()}/>
    some(:refused(why)) => <NotReady refusal={why} on.cancel={on.cancel()}/>
    none => <NotReady on.cancel={on.cancel()}/>
  }
}

view Confirmation(merge: Merge, on.cancel) {
  live decision = calls.deciding_on(merge)
  live gains = merge.duplicate.behaviors.filter(behavior => not merge.kept.behaviors.has(behavior))

  <form
    on.submit={
      await Server.merges.merge(@decision.seen)
      toasts.show("The tests have been merged.", kind: :success)
      router.replace("/tests/{merge.kept.id}")
    }
  >
    <div class="outcome" role="status">
      <p>
        <b>{full_name(merge.kept.details)}</b>
        if @gains.is_empty() { " gains no behaviors." } else { " gains {names_of(@gains)}." }
      </p>
      <p class="muted">"{full_name(merge.duplicate.details)} will be deleted, with its results."</p>
    </div>
    <FormButtons submit="Merge" on.cancel={on.cancel()}/>
  </form>
}

view NotReady(refusal: Text? = none, on.cancel) {
  <form>
    <div class="outcome">
      if refusal is some(why) {
        <p class="alert warning" role="alert">{why}</p>
      } else {
        <p class="muted">"Choose a test, to see which behaviors it will gain."</p>
      }
    </div>
    <FormButtons submit="Merge" is_disabled={true} on.cancel={on.cancel()}/>
  </form>
}
