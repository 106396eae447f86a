// Reads the JUnit XML that test runners write.
import charset
import xml

pub type Ending = passed | skipped | failed

// One `testcase` element. A test that was tried again may have several.
pub data Entry { suite: Text, name: Text, ending: Ending = :passed }

pub data Unreadable { reason: Text }

// Elements may be nested to any depth.
const limits = xml.Limits { max_depth: Int.max_value() }

// Returns the entries in the order that they begin.
pub fn entries(report: [u8]) -> List<Entry> fails Unreadable {
  text = charset.decode_strict(report, charset.xml_encoding(report) else "utf-8") catch e {
    fail Unreadable { reason: "The XML is broken: {e}." }
  }

  found = read_entries(text) catch e { fail Unreadable { reason: "The XML is broken: {e}." } }
  if found.is_empty() { fail Unreadable { reason: "The report has no testcase." } }
  found
}

fn read_entries(text: Str) -> List<Entry> {
  var reader = xml.new_reader(text, limits), found = List<Entry>()

  // For each element that's open, its position in `found` if it's a testcase.
  var open = List<Int?>()
  while reader.next() is some(event) {
    match event {
      :open if reader.local_name == "testcase" => {
        open.push(found.size)
        found.push(Entry {
          suite: reader.attribute("classname") else "",
          name: reader.attribute("name") else "",
        })
      }
      :open => {
        if open.last() is some(some(parent)) { found[parent].add_child(reader.local_name) }
        open.push(none)
      }
      :close => _ = open.pop()
      :text => {}
    }
  }

  found
}

fn Entry.add_child(edit self, element: Str) {
  match element {
    "failure" | "error" => @ending = :failed
    "skipped" if @ending is :passed => @ending = :skipped
    else => {}
  }
}
