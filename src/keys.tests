import tasks
import test_tabs { css }
import server/scenarios { anonymous, checkpoint, count_writes_containing, wait }
import ./fixtures { sentences }
import ./history
import ./main { play }
import ./people_fixtures { developer, invited, signed_in }

with scenarios

test "a lead sees a key's secret once, and the history has who created and revoked it"
    with test_tabs {
  play(() => {
    (tab, since) = (signed_in("lead").open_tab("/runner"), checkpoint())
    expect tab.is_visible("There are no keys.")
    tab.click("Create a key")
    tab.type("Label", "Nightly build")
    tab.click("Create")
    secret = copy tab.texts(css(".secret"))[0]
    tab.click("Copy the key")
    expect secret.size >= 32 and tab.copied() == secret and tab.is_visible("Copied the key.")
    tab.click("Done")
    expect tab.texts(css(".key-label")) == ["Nightly build"]
    expect not tab.screen().contains(secret)

    other = invited("Lea", :lead).0.open_tab("/runner")
    other.click("Revoke Nightly build")
    other.click("Revoke it")
    expect other.is_visible("There are no keys.")
    other.visit("/history")
    expect sentences(other)
      == ["Lea revoked the key Nightly build", "Quality Lead created the key Nightly build"]

    expect not other.received_text().contains(secret)
    expect count_writes_containing("Nightly build") > 0 and count_writes_containing(secret) == 0
    expect since.places_reached(secret) == []
  })
}

test "a developer can't list, create or revoke a key" with test_tabs {
  play(() => {
    (ann, lead) = (developer("Ann"), signed_in("lead"))
    _ = lead.send(Server.keys.create("CI"))
    id = copy lead.send(Server.keys.list())[0].id
    expect ann.send(Server.keys.list()) fails e and e.kind is :forbidden
    expect ann.send(Server.keys.create("Mine")) fails e and e.kind is :forbidden
    expect ann.send(Server.keys.revoke(id)) fails e and e.kind is :forbidden
    expect lead.send(Server.keys.list()).size == 1
    expect not ann.open_tab("/runner").is_visible("Create a key")
  })
}

test "a label has to be visible, and may be as long as a name" {
  play(() => {
    lead = signed_in("lead")
    expect lead.send(Server.keys.create("\u{3164}")) fails e and e.field == "name"
    _ = lead.send(Server.keys.create("é".repeat(200)))
    expect lead.send(Server.keys.list()).map(it => it.label) == ["é".repeat(200)]
  })
}

test "of two leads who revoke a key at once, one does, and the history says so once" {
  play(() => {
    leads = [signed_in("lead"), invited("Lea", :lead).0]
    _ = leads[0].send(Server.keys.create("CI"))
    id = copy leads[0].send(Server.keys.list())[0].id
    simulate(only: [], () => {
      statuses = tasks.map_index(2, i => leads[i].post_call(Server.keys.revoke(id)).status())
      expect statuses.sorted() == [200, 404]
      expect leads[0].send(Server.history.page(:everything, "")).events.map(it => it.action)
        == [:key_revoked, :key_created]
    })
  })
}

test "a key whose reply is lost is created once, and the secret that's then shown works"
    with test_tabs {
  play(() => {
    tab = signed_in("lead").open_tab("/runner")
    tab.click("Create a key")
    tab.type("Label", "CI")
    tab.set_network(:lost_reply(1))
    tab.click("Create")
    wait(10s)
    job = anonymous().with_header("authorization", "Bearer {tab.texts(css(".secret"))[0]}")
    expect job.get("/runner/skip-list").status() == 200
    tab.click("Done")
    expect tab.texts(css(".key-label")) == ["CI"]
  })
}
