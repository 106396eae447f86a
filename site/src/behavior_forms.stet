// The dialogs that add a behavior and edit one.
import editing { Draft }
import ../../src/behaviors { BehaviorDetails }
import ./forms { Field, FormButtons, FormDialog, LongField }

pub view NewBehaviorDialog(on.close) {
  var draft = Draft<BehaviorDetails>.blank()

  <FormDialog title="New behavior" on.close={on.close()}>
    <form
      edits={edit @draft}
      key={1}
      on.submit={
        _ = await Server.behaviors.add(form)
        on.close()
      }
    >
      <BehaviorFields details={edit @draft}/>
      <FormButtons submit="Add behavior" on.cancel={on.close()}/>
    </form>
  </FormDialog>
}

view BehaviorFields(edit details: Draft<BehaviorDetails>) {
  <Field label="Name" value={edit @details.name} placeholder="Checking out" required autofocus/>
  <Field label="Product area (optional)" value={edit @details.area} placeholder="Payments"/>
  <LongField label="What has to keep working? (optional)" value={edit @details.description}/>
}
