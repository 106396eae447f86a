// The dialogs that add a behavior, edit one, and link a test to one.
import editing { Draft }
import router
import text_search
import widgets/combobox { Combobox }
import ../../share/test_search { best_matches }
import ../../src/behaviors { Behavior, BehaviorDetails }
import ../../src/catalog
import ../../src/events { Named }
import ./forms { Field, FormButtons, FormDialog, LongField }
import ./words { full_name }

pub view NewBehaviorDialog(on.close) {
  var draft = Draft<BehaviorDetails>.blank()

  <FormDialog title="New behavior" on.close={on.close()}>
    <form
      edits={edit @draft}
      key={1}
      on.submit={
        id = await Server.behaviors.add(form)
        router.push("/behaviors/{id}")
      }
    >
      <BehaviorFields details={edit @draft}/>
      <FormButtons submit="Add behavior" on.cancel={on.close()}/>
    </form>
  </FormDialog>
}

pub view EditBehaviorDialog(behavior: Behavior, on.close) {
  var draft = Draft.of(behavior.details)

  <FormDialog title="Edit behavior" on.close={on.close()}>
    <form
      edits={edit @draft}
      key={behavior.id}
      on.submit={
        await Server.behaviors.update(behavior.id, form)
        on.close()
      }
    >
      <BehaviorFields details={edit @draft}/>
      <FormButtons submit="Save" on.cancel={on.close()}/>
    </form>
  </FormDialog>
}

pub view LinkTestDialog(behavior: Named, on.close) {
  fn link(test_id: Text) {
    await Server.catalog.link(test_id, [behavior.id])
    await on.close()
  }

  <FormDialog title="Choose a guard" subject={behavior.name} on.close={on.close()}>
    // allow(unchecked-edit): This only adds a link, and replaces none.
    <form on.submit={await link(form)}>
      <TestPicker behavior={behavior}/>
      <FormButtons submit="Link" on.cancel={on.close()}/>
    </form>
  </FormDialog>
}

// The list and the choice both follow the field's text, so neither can have a test that it rules
// out.
view TestPicker(behavior: Named) {
  var typed = ""
  var picked_id = ""
  live known = Server.catalog.list(:all)
  live unlinked = (@known else [])
    .filter(listed => not listed.test.behaviors.has(behavior))
    .map(listed => Named { id: listed.id, name: full_name(listed.test.details) })
  live found = best_matches(@unlinked, @typed, test => test.name)

  // In older data two tests may share a line, and then the one that was picked counts.
  live named = @found.filter(test => text_search.equals_no_case(test.name, @typed))
  live chosen = @named.first_where(test => test.id == @picked_id) else @named.first()

  <div class="picker">
    <label for="test-picker">"Test to link"</label>
    <Combobox
      id="test-picker"
      name="test_id"
      text={@typed}
      options={@found}
      no_options={if @known is none { "Searching…" } else { "No matches" }}
      form-value={@chosen?.id else ""}
      form-problem={if @chosen is none and not @typed.is_empty() { "Choose one of the options." }}
      on.input={@typed = value}
      on.pick={(@typed, @picked_id) = (value.name, value.id)}
      required
    >
      view row(test) { {test.name} }
    </Combobox>
  </div>
}

view BehaviorFields(edit details: Draft<BehaviorDetails>) {
  <Field label="Name" value={edit @details.name} placeholder="Checking out" required autofocus/>
  <Field label="Product area (optional)" value={edit @details.area} placeholder="Payments"/>
  <LongField label="What has to keep working? (optional)" value={edit @details.description}/>
}
