// One test, with what it guards, its results and what has happened to it.
import calls
import icons { Icon }
import ../../src/catalog
import ../../src/events { Named }
import ../../src/history
import ../../src/reports
import ../../src/shown { ListedTest }
import ./badges { MarkBadges, StatusBadge }
import ./layout { Shell }
import ./merge_dialog { MergeDialog }
import ./quarantine_card { QuarantineCard }
import ./removal_forms { DeleteDialog, UnlinkDialog }
import ./request_card { RequestCard }
import ./result_list { ResultList }
import ./test_buttons { TestButtons }
import ./test_forms { EditTestDialog, LinkToBehaviorsDialog }
import ./timeline { Timeline }

view TestScreen(id: Text) at "/tests/{id}" in Shell {
  live listed = await Server.catalog.one(id)
  live results = await Server.reports.results_of(id)
  live details = @listed.test.details
  var is_editing = false
  var is_merging = false

  <title>{@details.name}</title>
  <header>
    <hgroup>
      <h1>{@details.name}</h1>
      <p class="facts">
        <StatusBadge status={@listed.status}/>
        <MarkBadges marks={@listed.marks}/>
        if not @details.suite.is_blank() { <span class="suite">{@details.suite}</span> }
        if @listed.times_quarantined > 0 {
          <span>"Quarantined {@listed.times_quarantined.with_noun("time", "times")}"</span>
        }
      </p>
    </hgroup>
    if @listed.status is :working { <DeleteButton listed={@listed}/> }
    <button class="ghost" on.click={@is_merging = true}>
      <Icon name={icons.merge}/>"Merge into…"
    </button>
    <button on.click={@is_editing = true}><Icon name={icons.pencil}/>"Edit"</button>
    <TestButtons listed={@listed}/>
  </header>
  if @is_editing {
    <EditTestDialog test={@listed.test} on.close={@is_editing = false}/>
  }
  if @is_merging {
    <MergeDialog duplicate={@listed.test} on.close={@is_merging = false}/>
  }
  if @listed.test.request is some(request) { <RequestCard listed={@listed} request={request}/> }
  if @listed.test.quarantine is some(quarantine) {
    <QuarantineCard listed={@listed} quarantine={quarantine}/>
  }
  <div class="columns">
    <div class="stack">
      <Links listed={@listed}/>
      <ResultList results={@results}/>
    </div>
    <section>
      <header><h2>"History"</h2></header>
      <NoteForm test_id={id}/>
      <Timeline topic={:about(id)}/>
    </section>
  </div>
}

view DeleteButton(listed: ListedTest) {
  live decision = calls.deciding_on(listed.test)
  var is_deleting = false

  <button class="ghost" on.click={@is_deleting = true}><Icon name={icons.trash}/>"Delete"</button>
  if @is_deleting {
    <DeleteDialog listed={listed} seen={@decision.seen} on.close={@is_deleting = false}/>
  }
}

view Links(listed: ListedTest) {
  var is_linking = false

  <section>
    <header>
      <h2>"Behaviors"</h2>
      <button class="small" on.click={@is_linking = true}>
        <Icon name={icons.link}/>"Link a behavior"
      </button>
    </header>
    if @is_linking {
      <LinkToBehaviorsDialog test={listed.test} on.close={@is_linking = false}/>
    }
    if listed.test.behaviors.is_empty() {
      <p class="muted">"This test isn't linked to any behavior."</p>
    }
    <ul class="list links">
      for behavior in listed.test.behaviors { <LinkRow listed={listed} behavior={behavior}/> }
    </ul>
  </section>
}

view LinkRow(listed: ListedTest, behavior: Named) {
  <li>
    <div><a href="/behaviors/{behavior.id}">{behavior.name}</a></div>
    if listed.unguarded.has(behavior) { <span class="badge danger">"Unguarded"</span> }
    if listed.last_guard_of.has(behavior) {
      <span class="badge warning">"Last guard"</span>
    }
    if listed.status is :working { <UnlinkButton listed={listed} behavior={behavior}/> }
  </li>
}

view UnlinkButton(listed: ListedTest, behavior: Named) {
  live decision = calls.deciding_on(listed.test)
  var is_unlinking = false

  <button class="ghost small" aria-label="Unlink {behavior.name}" on.click={@is_unlinking = true}>
    "Unlink"
  </button>
  if @is_unlinking {
    <UnlinkDialog
      listed={listed}
      seen={@decision.seen}
      behavior={behavior}
      on.close={@is_unlinking = false}
    />
  }
}

view NoteForm(test_id: Text) {
  <form
    class="note-form"
    on.submit={
      await Server.history.add_note(test_id, form)
      form.reset()
    }
  >
    <div>
      <textarea
        name="note"
        aria-label="Note"
        placeholder="Seen it fail, or found a clue?"
        required
      ></textarea>
    </div>
    <button>"Add note"</button>
  </form>
}
