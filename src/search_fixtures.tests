// What the tests of Merge into… and of Link a test share, since both search for a test.
import test_tabs { BrowserTab, role }
import server/scenarios { TestClient, wait }
import ./fixtures { Pay, add_test, edit_test, listed }

pub fn open_merge(client: TestClient, duplicate_id: Str) -> BrowserTab {
  tab = client.open_tab("/tests/{duplicate_id}")
  tab.click("Merge into…")
  tab
}

pub fn open_link(pay: Pay) -> BrowserTab {
  tab = pay.team.ann.open_tab("/behaviors/{pay.refunds}")
  tab.click("Link a test")
  tab
}

// Adds "refund case 0" to "refund case 49", and then "refund".
pub fn add_crowd(client: TestClient) {
  for i in 0..50 { _ = add_test(client, "refund case {i}", [], "pay") }
  _ = add_test(client, "refund", [], "pay")
}

// ## The steps that someone may take, in any order

pub table Search | text: Str {
  nothing        | ""
  several        | "pay"
  one            | "wallet"
  two            | "VISA pay"
  line           | "pay > visa"
  unknown        | "zebra"
}

pub type Connection = ok | late | offline

pub type Step =
  | search(Search, Connection)
  | add_letter(Connection)
  | enter
  | down_and_enter
  | click
  | pause
  | rename  // Bo swaps the names of "visa" and "wallet".

pub fn is_allowed_by(search: Str, line: Str) -> Bool {
  search.lower_ascii().split(' ').list().all(word => line.contains(word))
}

fn connect(tab: BrowserTab, connection: Connection) {
  match connection {
    :ok => tab.set_network(:ok)
    :late => tab.set_network(:late_reply(2s), only: "/_calls/merges/candidates", optional: true)
    :offline => tab.set_network(:offline, optional: true)
  }
}

pub fn swap_names(client: TestClient, first: Str, second: Str) {
  names = [first, second].map(id => listed(client, id).test.details.name)
  edit_test(client, first, name: "spare")
  edit_test(client, second, name: names[0])
  edit_test(client, first, name: names[1])
}

pub fn take_step(pay: Pay, tab: BrowserTab, field: Str, step: Step) {
  match step {
    :search(search, connection) => {
      connect(tab, connection)
      tab.type(field, search.text)
    }
    :add_letter(connection) => {
      connect(tab, connection)
      tab.paste(field, "w")
    }
    :enter => tab.press_in(field, "enter")
    :down_and_enter => for key in ["down", "enter"] { tab.press_in(field, key) }
    :click => if tab.texts(role(:option)).last() is some(line) { tab.click(role(:option, line)) }
    :pause => {
      tab.set_network(:ok)
      wait(40s)
    }
    :rename => {
      swap_names(pay.team.bo, pay.visa, pay.team.wallet)
      take_step(pay, tab, field, :pause)
    }
  }
}
