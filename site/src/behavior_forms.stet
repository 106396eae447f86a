// The dialogs that add a behavior, edit one, and link a test to one.
import editing { Draft }
import router
import ../../src/behaviors { Behavior, BehaviorDetails }
import ../../src/catalog
import ../../src/events { Named }
import ./forms { Field, FormButtons, FormDialog, LongField }
import ./pickers { GuardPicker }

pub view NewBehaviorDialog(on.close) {
  var draft = Draft<BehaviorDetails>.blank()

  <FormDialog title="New behavior" on.close={on.close()}>
    <form
      edits={edit @draft}
      key={1}
      on.submit={
        id = await Server.behaviors.add(form)
        router.push("/behaviors/{id}")
      }
    >
      <BehaviorFields details={edit @draft}/>
      <FormButtons submit="Add behavior" on.cancel={on.close()}/>
    </form>
  </FormDialog>
}

pub view EditBehaviorDialog(behavior: Behavior, on.close) {
  var draft = Draft.of(behavior.details)

  <FormDialog title="Edit behavior" on.close={on.close()}>
    <form
      edits={edit @draft}
      key={behavior.id}
      on.submit={
        await Server.behaviors.update(behavior.id, form)
        on.close()
      }
    >
      <BehaviorFields details={edit @draft}/>
      <FormButtons submit="Save" on.cancel={on.close()}/>
    </form>
  </FormDialog>
}

pub view ChooseGuardDialog(behavior: Named, on.close) {
  fn link(test_id: Text) {
    await Server.catalog.link(test_id, [behavior.id])
    await on.close()
  }

  <FormDialog title="Choose a guard" subject={behavior.name} on.close={on.close()}>
    // allow(unchecked-edit): This only adds a link, and replaces none.
    <form on.submit={await link(form)}>
      <GuardPicker behavior={behavior}/>
      <FormButtons submit="Link" on.cancel={on.close()}/>
    </form>
  </FormDialog>
}

view BehaviorFields(edit details: Draft<BehaviorDetails>) {
  <Field label="Name" value={edit @details.name} placeholder="Checking out" required autofocus/>
  <Field label="Product area (optional)" value={edit @details.area} placeholder="Payments"/>
  <LongField label="What has to keep working? (optional)" value={edit @details.description}/>
}
