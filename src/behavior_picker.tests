// Picking behaviors, in each form that has "Behaviors that it guards".
import test_tabs { BrowserTab, css, role }
import server/scenarios { TestClient }
import ./behaviors
import ./catalog
import ./fixtures { Pay, add_test, links_of, report }
import ./main { play }

with scenarios

const field = "Behaviors that it guards"
const plea = "Pick a behavior from the list, or clear the text."

fn pick(tab: BrowserTab, name: Str) {
  tab.type(field, name)
  tab.click(role(:option, name))
}

// Returns none if "bank" hasn't been added.
fn links_of_bank(client: TestClient) -> List<Text>? {
  bank =
    try client.send(Server.catalog.list(:all)).first_where(it => it.test.details.name == "bank")
  links_of(client, bank.id)
}

test "ticked tests aren't added while a behavior is typed but not picked" with test_tabs {
  play(() => {
    Pay { team, refunds, .. } = Pay()
    report(team.runner, [("cash", :passed), ("gift", :passed)])
    tab = team.ann.open_tab("/runner")
    for label in ["pay > cash", "pay > gift", "Add the ticked tests"] { tab.click(label) }
    tab.type(field, "Refunds")
    if each(false, true) { tab.press("tab") }
    tab.click("Add")
    expect team.ann.send(Server.catalog.list(:all)).size == 4
    expect tab.has_text(css("dialog"), plea) and tab.value(field) == "Refunds"

    tab.click(field)
    tab.click(role(:option, "Refunds"))
    tab.click("Add")
    expect team.ann.send(Server.behaviors.one(refunds)).guard_count == 3
  })
}

test "nor is a test added or linked then, even if other behaviors are picked" with test_tabs {
  play(() => {
    ann = Pay().team.ann
    tab = ann.open_tab("/tests")
    tab.click("Add a test")
    tab.type("Name", "bank")
    pick(tab, "Paying")
    tab.type(field, "Ref")
    tab.click("Add test")
    expect links_of_bank(ann) is none
    expect tab.has_text(css("dialog"), plea)
    expect tab.value("Name") == "bank" and tab.is_visible("Remove: Paying")
    tab.type(field, "")
    tab.click("Add test")
    expect links_of_bank(ann) == ["Paying"]

    tab.click("bank")
    tab.click("Link a behavior")
    pick(tab, "Refunds")
    tab.type(field, "x")
    tab.click("Link")
    expect links_of_bank(ann) == ["Paying"] and tab.has_text(css("dialog"), plea)
  })
}

// ## Whatever is done, in whichever form

table Form   | submit: Str {
  add_ticked | "Add"
  add_test   | "Add test"
  add_guard  | "Add test"
  link       | "Link"
}

table Typing | text: Str {
  nothing    | ""
  spaces     | " \u{a0}"
  part       | "Ref"
  whole      | "Paying"
  unknown    | "x"
}

type Key = enter | tab | backspace | down
type Step = type(Typing) | press(Key) | submit

// Each form saves the links of a test called "bank".
fn open(pay: Pay, form: Form) -> BrowserTab {
  ann = pay.team.ann
  (path, clicks): (Text, List<Str>) = match form {
    :add_ticked => {
      report(pay.team.runner, [("bank", :passed)])
      ("/runner", ["pay > bank", "Add the ticked tests"])
    }
    :add_test => ("/tests", ["Add a test"])
    :add_guard => ("/behaviors/{pay.refunds}", ["Add a test"])
    :link => ("/tests/{add_test(ann, "bank", [])}", ["Link a behavior"])
  }

  tab = ann.open_tab(path)
  for label in clicks { tab.click(label) }
  if form is :add_test | :add_guard { tab.type("Name", "bank") }
  tab
}

fn filled_in(tab: BrowserTab) -> (Text, List<Text>) {
  names: List<Text> = ["Paying", "Refunds", "Saving cards"]
  (tab.value(field), names.filter(name => tab.is_visible("Remove: {name}")))
}

test "a form saves just what's picked, and nothing while more is typed" (
  form: Form,
  steps: [Step; 6],
) with test_tabs {
  set_time_limit(2m)
  play(() => {
    pay = Pay()
    tab = open(pay, form)
    was = links_of_bank(pay.team.ann)
    for step in steps[..] + [Step.submit] {
      (typed, picked) = filled_in(tab)
      match step {
        :type(typing) => tab.type(field, typing.text)
        :press(key) => tab.press_in(field, key.name)
        :submit => tab.press_in(form.submit, "enter")
      }

      if tab.count(css("dialog")) == 0 {
        expect typed.is_blank() and links_of_bank(pay.team.ann) == picked
        return
      }

      expect links_of_bank(pay.team.ann) == was
      if step is :submit {
        expect filled_in(tab) == (typed, picked)
        expect tab.has_text(css("dialog"), plea) == not typed.is_blank()
        expect not typed.is_blank() or (form is :link and picked.is_empty())
      }
    }
  })
}
