// The dialogs that add a test, edit one, and link one to behaviors.
import editing { Draft }
import ../../src/catalog
import ../../src/events { Named }
import ../../src/shown { Test, TestDetails }
import ./forms { Field, FormButtons, FormDialog }
import ./pickers { BehaviorPicker }

pub view NewTestDialog(guarding: [Named] = [], on.close) {
  var draft = Draft<TestDetails>.blank()

  <FormDialog title="New test" on.close={on.close()}>
    <form
      edits={edit @draft}
      key={1}
      on.submit={
        _ = await Server.catalog.add(form)
        on.close()
      }
    >
      <TestFields details={edit @draft}/>
      <BehaviorPicker initial={guarding}/>
      <FormButtons submit="Add test" on.cancel={on.close()}/>
    </form>
  </FormDialog>
}

pub view EditTestDialog(test: Test, on.close) {
  var draft = Draft.of(test.details)

  <FormDialog title="Edit test" on.close={on.close()}>
    <form
      edits={edit @draft}
      key={test.id}
      on.submit={
        await Server.catalog.update(test.id, form)
        on.close()
      }
    >
      <TestFields details={edit @draft}/>
      <FormButtons submit="Save" on.cancel={on.close()}/>
    </form>
  </FormDialog>
}

pub view LinkToBehaviorsDialog(test: Test, on.close) {
  <FormDialog title="Link to behaviors" subject={test.details.name} on.close={on.close()}>
    // allow(unchecked-edit): This only adds links, and replaces none.
    <form
      on.submit={
        await Server.catalog.link(test.id, form)
        on.close()
      }
    >
      <BehaviorPicker excluded={test.behaviors}/>
      <FormButtons submit="Link" on.cancel={on.close()}/>
    </form>
  </FormDialog>
}

view TestFields(edit details: Draft<TestDetails>) {
  <Field
    label="Name"
    value={edit @details.name}
    placeholder="pays with a saved card"
    required
    autofocus
  />
  <Field
    label="Suite or file (optional)"
    value={edit @details.suite}
    placeholder="e2e/checkout.spec.ts"
  />
}
