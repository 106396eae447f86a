// The tests that are switched off, with the most overdue first.
import icons { Icon }
import extra/data_table { actions_column, column }
import ../../src/catalog
import ./copying { copy_and_tell }
import ./layout { Shell }
import ./test_table { TestTable }
import ./words { full_name }

view QuarantineScreen() at "/quarantine" in Shell {
  live tests = await Server.catalog.list(:quarantined)
  live overdue = @tests.count(listed => listed.status is :overdue)
  live columns = [
    column("name", "Test", cell_class: "wrap", also_shows: ["suite"]),
    column("due", "Due back"),
    column("reason", "Reason", sortable: false, cell_class: "wrap"),
    column("behaviors", "Behaviors", cell_class: "wrap"),
    column("owner", "Owner", filter: true),
    actions_column("Actions", width: 110),
  ]

  fn copy_skip_list() {
    lines = @tests.map(listed => full_name(listed.test.details)).sorted()
    await copy_and_tell(lines.join("\n"), "{lines.size.with_noun("test", "tests")} to skip")
  }

  <title>"Quarantine"</title>
  <header>
    <hgroup>
      <h1>"Quarantine"</h1>
      <p>
        "{@tests.size.with_noun("test is", "tests are")} switched off, and {@overdue.with_noun("is", "are")} overdue."
      </p>
    </hgroup>
    if not @tests.is_empty() {
      <button data-tip="One test to a line, for your test runner" on.click={await copy_skip_list()}>
        <Icon name={icons.clipboard_list}/>"Copy the skip list"
      </button>
    }
  </header>
  if @tests.is_empty() {
    <div class="empty">
      <Icon name={icons.circle_check}/>
      <h2>"Every test is switched on"</h2>
      <p>
        "If one starts failing at random, find it in " <a href="/tests">"the list of tests"</a> "."
      </p>
    </div>
  } else {
    <TestTable tests={@tests} columns={@columns} sort="due"/>
  }
}
