fn endings(report: Str) -> List<Ending> { entries(report).map(entry => entry.ending) }

fn refusal(report: [u8]) -> Text {
  _ = entries(report) catch e { return e.reason }
  "It was read."
}

table Child | markup: Str {
  failure   | `<failure message="timed out">at line 3</failure>`
  error     | `<error/>`
  retry     | `<flakyFailure type="Timeout"><stackTrace>at line 3</stackTrace></flakyFailure>`
  bad_retry | `<flakyError/>`
  skipped   | `<skipped/>`
  output    | `<system-out><![CDATA[<failure/>]]> &lt;error/&gt;</system-out>`
  comment   | `<!-- <failure/> -->`
  deeper    | `<properties status="notrun"><failure/><flakyError/><skipped/></properties>`
}

table Status | markup: Str {
  missing    | ""
  run        | `status="run"`
  not_run    | `status="notrun"`
  disabled   | `status='disabled'`
  capitals   | `status="NOTRUN"`
  padded     | `status=" disabled"`
  elsewhere  | `result="notrun"`
}

test "an entry ends as its status and its own children say, in whatever order they come" (
  cases: List<(Status, List<Child>)>,
) {
  var report = `<testsuite><testcase name="first"/>`, expected: List<Ending> = [:passed]
  for (status, children) in cases {
    inside = children.map(it => it.markup).join("")
    report += "<testcase name='a' {status.markup}>{inside}</testcase><error/>"
    expected.push(
      if children.has(:failure) or children.has(:error) {
        :failed
      } else if children.has(:retry) or children.has(:bad_retry) {
        :flaky
      } else if children.has(:skipped) or status is :not_run | :disabled {
        :skipped
      } else {
        :passed
      }
    )
  }

  expect endings(report + "</testsuite>") == expected
}

test "a testcase is found at any depth" {
  depth = each(0, 1, 2_000)
  report = "<s>".repeat(depth) + `<testcase name="a"><error/></testcase>` + "</s>".repeat(depth)
  expect endings(report) == [:failed]
}

expect endings(`<testcase name="a"><testcase name="b"><error/></testcase><skipped/></testcase>`)
  == [:skipped, :failed]

test "an entry's suite is its classname, and not its testsuite's name" {
  report = """
    <?xml version="1.0" encoding="UTF-8"?>
    <testsuite name="all" xmlns="urn:junit">
      <testcase name='a &gt; "b" &#233;' classname="pay &amp; go"/>
      <testcase name="bare"/>
      <testcase/>
    </testsuite>
    """
  expect entries(report) == [
    Entry { suite: "pay & go", name: `a > "b" é` },
    Entry { suite: "", name: "bare" },
    Entry { suite: "", name: "" },
  ]
}

test "a report is read in the encoding that it declares" {
  element = `<testcase name="é"/>`
  declared = `<?xml version="1.0" encoding="ISO-8859-1"?>` + element
  marked = "\u{feff}" + element
  latin_1 = declared.chars.list().map(char => u8(Int(char)))
  utf_16 = marked.chars.list().flat_map(char => [u8(Int(char) % 256), u8(Int(char) / 256)])
  for report in [latin_1, utf_16, concat([marked])] {
    expect entries(report) == [Entry { suite: "", name: "é" }]
  }
}

test "a report that's cut off anywhere is refused" {
  report = `<testsuites><testcase name="a"><error/></testcase><testcase name="b"/></testsuites>`
  expect refusal(report[..each(0..report.size)]).starts_with("The XML is broken: ")
}

test "a refusal says why" {
  expect refusal("<testsuites/>") == "The report has no testcase."
  expect refusal("<a>\n<testcase></a>")
    == "The XML is broken: this tag doesn't close the open element, on line 2, column 14."
  expect refusal(concat([`<testcase name="`, [255], `"/>`]))
    == "The XML is broken: it isn't valid UTF-8 or UTF-16."
}

test "an entity can't bring a file into a report" {
  report = `<!DOCTYPE a [<!ENTITY e SYSTEM "file:///etc/passwd">]><testcase name="&e;"/>`
  expect refusal(report).starts_with("The XML is broken: ")
}
