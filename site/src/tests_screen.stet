// Every test in the register.
import icons { Icon }
import extra/data_table { FilterOption, actions_column, column }
import ../../src/catalog
import ../../src/marks { Mark }
import ../../src/shown { Status }
import ./layout { Shell }
import ./test_forms { NewTestDialog }
import ./test_table { TestTable }
import ./words { mark_title, status_title }

view TestsScreen() at "/tests" in Shell {
  live tests = await Server.catalog.list(:all)
  live statuses =
    Status.all.map(status => FilterOption { value: status.name, label: status_title(status) })
  live marks = Mark.all.map(mark => FilterOption { value: mark.name, label: mark_title(mark) })
  live columns = [
    column("name", "Test", cell_class: "wrap", also_shows: ["suite"]),
    column("behaviors", "Behaviors", cell_class: "wrap"),
    column("status", "Status", options: @statuses),
    // Marks show under a test's name, so this is for their filter.
    column("marks", "Marks", options: @marks, hidden: true),
    column("times", "Times quarantined", searchable: false),
    actions_column("Actions", width: 140),
  ]
  var is_adding = false

  <title>"Tests"</title>
  <header>
    <hgroup><h1>"Tests"</h1><p>"The automated tests that guard the product."</p></hgroup>
    <button class="primary" on.click={@is_adding = true}>
      <Icon name={icons.plus}/>"Add a test"
    </button>
  </header>
  if @is_adding { <NewTestDialog on.close={@is_adding = false}/> }
  if @tests.is_empty() {
    <div class="empty">
      <Icon name={icons.flask_conical}/>
      <h2>"No tests yet"</h2>
      <p>"Add the tests that would fail if an important behavior broke."</p>
    </div>
  } else {
    <TestTable tests={@tests} columns={@columns} sort="status,name"/>
  }
}
