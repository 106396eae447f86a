// One behavior, with its tests and what has happened to them.
import calls
import icons { Icon }
import router
import extra/data_table { actions_column, column }
import widgets/dialog
import ../../src/behaviors { Behavior }
import ../../src/catalog
import ../../src/events { Named }
import ../../src/shown { ListedTest }
import ./behavior_card { GuardMeter, Shield, cover_tone }
import ./behavior_forms { ChooseGuardDialog, EditBehaviorDialog }
import ./layout { Shell }
import ./test_forms { NewTestDialog }
import ./test_table { TestTable }
import ./timeline { Timeline }
import ./words { cover_title }

view BehaviorScreen(id: Text) at "/behaviors/{id}" in Shell {
  live behavior = await Server.behaviors.one(id)
  live tests = await Server.catalog.list(:of_behavior(id))
  live details = @behavior.details
  live named = Named { id, name: @details.name }
  var is_editing = false

  <title>{@details.name}</title>
  <header>
    <hgroup>
      <h1>{@details.name}</h1>
      if not @details.area.is_blank() { <p>{@details.area}</p> }
    </hgroup>
    if @behavior.may_delete { <DeleteButton behavior={@named}/> }
    <button on.click={@is_editing = true}><Icon name={icons.pencil}/>"Edit"</button>
  </header>
  if @is_editing {
    <EditBehaviorDialog behavior={@behavior} on.close={@is_editing = false}/>
  }
  if not @details.description.is_blank() { <p class="prose">{@details.description}</p> }
  <CoverSummary behavior={@behavior}/>
  <Tests behavior={@named} tests={@tests}/>
  <section>
    <h2>"History"</h2>
    <Timeline topic={:about(id)}/>
  </section>
}

view CoverSummary(behavior: Behavior) {
  <div class="card cover-summary {cover_tone(behavior.cover)}">
    <div>
      <Shield cover={behavior.cover}/>
      <hgroup><h2>{cover_title(behavior.cover)}</h2><p>{explanation(behavior)}</p></hgroup>
    </div>
    <GuardMeter behavior={behavior}/>
  </div>
}

fn explanation(behavior: Behavior) -> Text {
  match behavior.cover {
    :unguarded if behavior.tests.is_empty() =>
      "It has no tests, so nothing would notice if it broke."
    :unguarded => "All its tests are in quarantine, so nothing would notice if it broke."
    :one_guard => "Removing its last guard takes the quality lead's approval."
    :guarded => "It would still be guarded if one of its tests were switched off."
  }
}

view Tests(behavior: Named, tests: List<ListedTest>) {
  live columns = [
    column("name", "Test", cell_class: "wrap"),
    column("status", "Status"),
    column("due", "Due back"),
    column("reason", "Reason", sortable: false, cell_class: "wrap"),
    actions_column("Actions", width: 150),
  ]
  var is_adding = false
  var is_linking = false

  <section>
    <header>
      <h2>"Tests"</h2>
      <button on.click={@is_linking = true}><Icon name={icons.link}/>"Link a test"</button>
      <button class="primary" on.click={@is_adding = true}>
        <Icon name={icons.plus}/>"Add a test"
      </button>
    </header>
    if @is_adding {
      <NewTestDialog guarding={[behavior]} on.close={@is_adding = false}/>
    }
    if @is_linking {
      <ChooseGuardDialog behavior={behavior} on.close={@is_linking = false}/>
    }
    if tests.is_empty() {
      <p class="muted">
        "Add a test that would fail if this broke, or link one that's already listed."
      </p>
    } else {
      <TestTable tests={tests} columns={@columns} sort="status" has_toolbar={false}/>
    }
  </section>
}

view DeleteButton(behavior: Named) {
  live decision = calls.deciding_on(behavior)

  <button
    class="ghost"
    on.click={
      if await dialog.confirm(
        "Delete {behavior.name}?",
        accept: "Delete it",
        is_destructive: true,
      ) {
        await Server.behaviors.delete(@decision.seen)
        router.replace("/")
      }
    }
  >
    <Icon name={icons.trash}/>"Delete"
  </button>
}
