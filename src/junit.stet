// Reads the JUnit XML that test runners write.
import ./xml_tags

// A flaky entry failed, and then passed on a retry.
pub type Ending = passed | skipped | flaky | failed

// One `testcase` element. A test that was tried again may have several.
pub data Entry { suite: Text, name: Text, ending: Ending = :passed }

pub data Unreadable { reason: Text }

// Returns the entries in the order that they begin.
pub fn entries(report: [u8]) -> List<Entry> fails Unreadable {
  text = xml_tags.decoded(report)
    else fail Unreadable { reason: "The XML is broken: it isn't valid UTF-8 or UTF-16." }
  found = read_entries(text) catch e {
    fail Unreadable {
      reason: "The XML is broken: {e.message}, on line {e.line}, column {e.column}.",
    }
  }

  if found.is_empty() { fail Unreadable { reason: "The report has no testcase." } }
  found
}

fn read_entries(text: Str) -> List<Entry> {
  var found = List<Entry>()

  // For each element that's open, its position in `found` if it's a testcase.
  var open = List<Int?>()
  xml_tags.each_tag(text, tag => match tag {
    :open("testcase", attributes) => {
      open.push(found.size)
      found.push(Entry {
        suite: attributes.get("classname") else "",
        name: attributes.get("name") else "",
        ending: if attributes.get("status") is some("notrun" | "disabled") {
          :skipped
        } else {
          :passed
        },
      })
    }
    :open(element, _) => {
      if open.last() is some(some(parent)) { found[parent].add_child(element) }
      open.push(none)
    }
    :close => _ = open.pop()
  })

  found
}

fn Entry.add_child(edit self, element: Str) {
  match element {
    "failure" | "error" => @ending = :failed
    "flakyFailure" | "flakyError" if @ending is not :failed => @ending = :flaky
    "skipped" if @ending is :passed => @ending = :skipped
    else => {}
  }
}
