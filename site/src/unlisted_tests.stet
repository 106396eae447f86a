// The tests that the runner has reported and the register doesn't have, to tick and add.
import icons { Icon }
import locale
import extra/data_table { Query, ServerPage, column }
import extra/data_table/selection
import widgets/relative_time { RelativeTime }
import widgets/toasts
import ../../share/test_names { full_name }
import ../../src/reports { UnlistedTest }
import ./forms { FormButtons, FormDialog }
import ./pickers { BehaviorPicker }

pub view UnlistedTests(found: ServerPage<UnlistedTest>, query: Query, on.query: Query) {
  live columns = [
    column("name", "Test", cell_class: "wrap", also_shows: ["suite"]),
    column("reported_at", "Last reported", cell_class: "card-top"),
  ]
  live table = data_table.table(
    found.rows,
    test => test.line,
    @columns,
    query,
    default_sort: "name",
    server_total: found.total,
    is_loading: found.query != query,
    on.query: on.query(value),
  )

  // The table's own selection would lose its ticks at another page or search.
  var ticks = selection.empty<UnlistedTest>()
  live is_page_ticked = found.rows.all(test => @ticks.picked.has(test.line))
  var is_adding = false

  fn tick(tests: [UnlistedTest], is_ticked: Bool) {
    @ticks.set(tests.map(test => (test.line, test)), is_ticked)
  }

  <header>
    <hgroup>
      <h2>"Unlisted tests"</h2>
      <p>"Reported in the last week, and not in the register."</p>
    </hgroup>
    <button class="primary" disabled={@ticks.picked.is_empty()} on.click={@is_adding = true}>
      <Icon name={icons.plus}/>"Add the ticked tests"
    </button>
  </header>
  if @is_adding {
    <AddDialog
      tests={@ticks.picked.values().sorted_by(test => test.line)}
      on.add={@ticks = selection.empty()}
      on.close={@is_adding = false}
    />
  }
  <div class="stack">
    <div class="row table-tools">
      <data_table.Search table={@table}/>
      if not found.rows.is_empty() {
        <button on.click={tick(found.rows, not @is_page_ticked)}>
          if @is_page_ticked { "Untick this page" } else { "Tick this page" }
        </button>
      }
      <span class="muted end">"{@ticks.picked.size.with_commas()} ticked"</span>
      <button
        class="ghost"
        disabled={@ticks.picked.is_empty()}
        on.click={@ticks = selection.empty()}
      >
        "Clear"
      </button>
    </div>
    <data_table.Table
      table={@table}
      label="Unlisted tests"
      empty="There are none to add."
      class="in-pane"
    >
      view cell(test, field) {
        match field {
          "name" => <label class="tick">
            <input
              type="checkbox"
              aria-label={full_name(test.suite, test.name)}
              checked={@ticks.picked.has(test.line)}
              on.change={tick([test], checked)}
            />
            <span class="two-lines">
              <span class="test-name">{test.name}</span>
              if not test.suite.is_blank() { <small class="suite">{test.suite}</small> }
            </span>
          </label>
          else => <RelativeTime at={test.reported_at} is_past={true}/>
        }
      }
    </data_table.Table>
    <data_table.Footer table={@table}/>
  </div>
}

view AddDialog(tests: List<UnlistedTest>, on.add, on.close) {
  live match_keys = tests.map(test => test.line)

  <FormDialog title="Add to the register" subject={in_brief(tests)} on.close={on.close()}>
    <form
      on.submit={
        added = await Server.reports.add_unlisted(@match_keys, form)
        toasts.show(outcome(added, tests.size - added), kind: :success)
        on.add()
        on.close()
      }
    >
      <BehaviorPicker/>
      <FormButtons submit="Add" on.cancel={on.close()}/>
    </form>
  </FormDialog>
}

const max_named = 5

fn in_brief(tests: [UnlistedTest]) -> Text {
  var names = tests[..min(tests.size, max_named)].map(test => test.name)
  if tests.size > max_named { names.push("{(tests.size - max_named).with_commas()} more") }
  locale.list(names)
}

fn outcome(added: Int, left: Int) -> Text {
  done = "Added {added.with_noun("test", "tests")}."
  if left == 0 { done } else { "{done} {left.with_noun("was", "were")} no longer on offer." }
}
