// A table of tests. Each screen chooses its columns from TestRow's fields.
import fields
import time { Date }
import extra/data_table { Column }
import ../../src/marks { Mark }
import ../../src/shown { ListedTest, Status }
import ./badges { BehaviorChips, MarkBadges, StatusBadge }
import ./quarantine_card { DueDate }
import ./test_buttons { TestButtons }

// The fields before `listed` are what the table sorts, searches and filters by.
data TestRow {
  name: Text,
  suite: Text,
  status: Status,
  marks: List<Mark>,
  behaviors: Text,
  times: Int,
  due: Date?,
  owner: Text,
  reason: Text,
  listed: ListedTest,
}

TestRow is fields.Fields

fn TestRow.new(listed: ListedTest) -> TestRow {
  TestRow {
    name: listed.test.details.name,
    suite: listed.test.details.suite,
    status: listed.status,
    marks: listed.marks,
    behaviors: listed.test.behaviors.map(behavior => behavior.name).join(", "),
    times: listed.times_quarantined,
    due: listed.test.quarantine?.due,
    owner: listed.test.quarantine?.owner else "",
    reason: listed.test.quarantine?.reason else listed.test.request?.reason else "",
    listed,
  }
}

pub view TestTable(
  tests: List<ListedTest>,
  columns: [Column],
  sort: Str,
  has_toolbar: Bool = true,
) {
  live records = tests.map(listed => TestRow(listed))
  live table = data_table.table(@records, row => row.listed.id, columns, default_sort: sort)

  <div class="stack">
    if has_toolbar { <data_table.Toolbar table={@table} class="table-tools"/> }
    <data_table.Table table={@table} label="Tests" class="in-pane">
      view cell(row, field) {
        match field {
          "name" => <NameCell row={row}/>
          "status" => <StatusBadge status={row.status}/>
          "marks" => <MarkBadges marks={row.marks}/>
          "behaviors" => <BehaviorChips listed={row.listed}/>
          "due" => <DueDate listed={row.listed}/>
          "owner" => <span class="owner">{row.owner}</span>
          "reason" => <span class="excerpt">{row.reason}</span>
          "actions" => <TestButtons listed={row.listed} is_in_row={true}/>
          else => "{@table.cell_text(row, field)}"
        }
      }
    </data_table.Table>
    if has_toolbar or @table.page_count > 1 { <data_table.Footer table={@table}/> }
  </div>
}

view NameCell(row: TestRow) {
  <div class="two-lines">
    <a class="test-name" href="/tests/{row.listed.id}">{row.name}</a>
    if not row.suite.is_blank() { <small class="suite">{row.suite}</small> }
    <MarkBadges marks={row.marks}/>
  </div>
}
