// The fields in which someone finds a test or a behavior by typing, and picks it.
//
// Both of those for a test search with share/test_search.stet, so they offer the same tests. They
// differ in where that runs, and each says why.
import text_search
import widgets/combobox { Combobox, MultiSelect, Option }
import ../../share/test_search { best_matches }
import ../../src/behaviors
import ../../src/catalog
import ../../src/events { Named }
import ../../src/merges
import ./words { full_name }

// Picks the test to merge into. A choice here takes Enter or a click on an option, which can wait
// for an answer. So the server searches, and the page never fetches what may be thousands of tests.
pub view KeptTestPicker(duplicate_id: Text, edit typed: Text, edit chosen: Named?) {
  // An earlier search's list isn't kept while this one is answered, or Enter could choose from it.
  live found = Server.merges.candidates(duplicate_id, @typed)

  <div class="picker open-list">
    <label for="kept-picker">"Test to keep"</label>
    <Combobox
      id="kept-picker"
      placeholder="Find it by name or suite"
      autofocus
      mode={:always_open}
      text={@typed}
      options={@found else []}
      no_options={if @found is none { "Searching…" } else { "No other test matches." }}
      on.input={
        @typed = value
        @chosen = none
      }
      on.pick={@chosen = value}
    >
      view row(candidate) {
        <span class="option" class.chosen={candidate.id == @chosen?.id}>{candidate.name}</span>
      }
    </Combobox>
  </div>
}

// Picks a test to link to a behavior. This fetches every test and searches in the page, since a
// whole line and Enter link that test at once, with no wait for an answer. Nor could the server's
// search leave out the tests that are already linked.
//
// The list and the choice both follow the field's text, so neither can have a test that it rules
// out.
pub view GuardPicker(behavior: Named) {
  var typed = ""
  var picked_id = ""
  live known = Server.catalog.list(:all)
  live unlinked = (@known else [])
    .filter(listed => not listed.test.behaviors.has(behavior))
    .map(listed => Named { id: listed.id, name: full_name(listed.test.details) })
  live found = best_matches(@unlinked, @typed, test => test.name)

  // In older data two tests may share a line, and then the one that was picked counts.
  live named = @found.filter(test => text_search.equals_no_case(test.name, @typed))
  live chosen = @named.first_where(test => test.id == @picked_id) else @named.first()

  <div class="picker">
    <label for="guard-picker">"Test to link"</label>
    <Combobox
      id="guard-picker"
      class="short-field"
      name="test_id"
      text={@typed}
      options={@found}
      no_options={if @known is none { "Searching…" } else { "No matches" }}
      form-value={@chosen?.id else ""}
      form-problem={if @chosen is none and not @typed.is_empty() { "Choose one of the options." }}
      on.input={@typed = value}
      on.pick={(@typed, @picked_id) = (value.name, value.id)}
      required
    >
      view row(test) { {test.name} }
    </Combobox>
  </div>
}

// Picks any number of behaviors, which the form sends as `behavior_ids`.
pub view BehaviorPicker(initial: [Named] = [], excluded: [Named] = []) {
  var chosen = initial.map(behavior => Option { value: behavior.id, label: behavior.name })
  var typed = ""
  live known = Server.behaviors.list()
  live options = @known.map(all => {
    all
      .map(behavior => Option { value: behavior.id, label: behavior.details.name })
      .filter(option => text_search.contains(option.label, @typed))
      .filter(option => excluded.all(behavior => behavior.id != option.value))
  })

  // A fieldset that has its fields' name gets their message.
  <fieldset class="picker" name="behavior_ids">
    <label for="behavior-picker">"Behaviors that it guards"</label>
    <MultiSelect
      id="behavior-picker"
      name="behavior_ids"
      chosen={@chosen}
      options={@options}
      on.search={@typed = value}
      on.change={@chosen = value}
    />
    // The form only reads what's been picked, so this stops it from being sent without the rest.
    if not @typed.is_blank() {
      <input
        type="hidden"
        name="behavior_ids"
        form-problem="Pick a behavior from the list, or clear the text."
      />
    }
  </fieldset>
}
