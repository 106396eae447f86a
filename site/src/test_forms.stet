// The dialogs that add a test, edit one, and link one to behaviors.
import editing { Draft }
import text_search
import widgets/combobox { MultiSelect, Option }
import ../../src/behaviors
import ../../src/catalog
import ../../src/events { Named }
import ../../src/shown { Test, TestDetails }
import ./forms { Field, FormButtons, FormDialog }

pub view NewTestDialog(guarding: [Named] = [], on.close) {
  var draft = Draft<TestDetails>.blank()

  <FormDialog title="New test" on.close={on.close()}>
    <form
      edits={edit @draft}
      key={1}
      on.submit={
        _ = await Server.catalog.add(form)
        on.close()
      }
    >
      <TestFields details={edit @draft}/>
      <BehaviorPicker initial={guarding}/>
      <FormButtons submit="Add test" on.cancel={on.close()}/>
    </form>
  </FormDialog>
}

pub view EditTestDialog(test: Test, on.close) {
  var draft = Draft.of(test.details)

  <FormDialog title="Edit test" on.close={on.close()}>
    <form
      edits={edit @draft}
      key={test.id}
      on.submit={
        await Server.catalog.update(test.id, form)
        on.close()
      }
    >
      <TestFields details={edit @draft}/>
      <FormButtons submit="Save" on.cancel={on.close()}/>
    </form>
  </FormDialog>
}

pub view LinkDialog(test: Test, on.close) {
  <FormDialog title="Link to behaviors" subject={test.details.name} on.close={on.close()}>
    // allow(unchecked-edit): This only adds links, and replaces none.
    <form
      on.submit={
        await Server.catalog.link(test.id, form)
        on.close()
      }
    >
      <BehaviorPicker excluded={test.behaviors}/>
      <FormButtons submit="Link" on.cancel={on.close()}/>
    </form>
  </FormDialog>
}

view TestFields(edit details: Draft<TestDetails>) {
  <Field
    label="Name"
    value={edit @details.name}
    placeholder="pays with a saved card"
    required
    autofocus
  />
  <Field
    label="Suite or file (optional)"
    value={edit @details.suite}
    placeholder="e2e/checkout.spec.ts"
  />
}

pub view BehaviorPicker(initial: [Named] = [], excluded: [Named] = []) {
  var chosen = initial.map(behavior => Option { value: behavior.id, label: behavior.name })
  var typed = ""
  live known = Server.behaviors.list()
  live options = @known.map(all => {
    all
      .map(behavior => Option { value: behavior.id, label: behavior.details.name })
      .filter(option => text_search.contains(option.label, @typed))
      .filter(option => excluded.all(behavior => behavior.id != option.value))
  })

  // A fieldset that has its fields' name gets their message.
  <fieldset class="picker" name="behavior_ids">
    <label for="behavior-picker">"Behaviors that it guards"</label>
    <MultiSelect
      id="behavior-picker"
      name="behavior_ids"
      chosen={@chosen}
      options={@options}
      on.search={@typed = value}
      on.change={@chosen = value}
    />
    // The form only reads what's been picked, so this stops it from being sent without the rest.
    if not @typed.is_blank() {
      <input
        type="hidden"
        name="behavior_ids"
        form-problem="Pick a behavior from the list, or clear the text."
      />
    }
  </fieldset>
}
