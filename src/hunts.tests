import test_tabs { css, open_tab }
import server/scenarios { anonymous, kill, start }
import ./account { join_by_form, joined }
import ./main { play }
import ./scenes { leaf, new_game, new_hunt }

with scenarios

test "someone signs up and hosts two hunts, which are listed newest first" with test_tabs {
  play(() => {
    tab = open_tab("/")
    join_by_form(tab, "hana")
    for name in ["Park", "Beach"] {
      tab.type("Hunt name", name)
      tab.click("Create the hunt")
      tab.visit("/")
    }

    expect tab.texts(css(".hunts h3")) == ["Beach", "Park"]
    expect joined("ann").send(Server.hunts.mine()).is_empty()
    expect anonymous().send(Server.hunts.mine()) fails e and e.kind is :signed_out
  })
}

test "a hunt is created once, even if it's sent again after the server is killed" {
  play(() => {
    hana = joined("hana")
    same_call = hana.with_header("idempotency-key", "k1")
    id = same_call.send(Server.hunts.create("Park"))
    kill()
    start([])
    expect same_call.send(Server.hunts.create("Park")) == id
    expect hana.send(Server.hunts.mine()).size == 1
  })
}

test "the host renames a hunt, but not to a blank, and nobody else can" with test_tabs {
  play(() => {
    hunt = new_hunt()
    tab = hunt.host.open_tab("/hunts/{hunt.id}/host")
    tab.type("Hunt name", " ")
    tab.click("Rename")
    expect tab.is_visible("Name the hunt, in up to 60 characters.")
    tab.type("Hunt name", "Picnic")
    tab.click("Rename")
    expect tab.texts(css("h1")) == ["Picnic"]

    renaming = Server.hunts.rename(hunt.id, Edit.of("Picnic", "Mine"))
    expect hunt.add_person("ann").send(renaming) fails e
      and e.message == "Only the host can do that."
  })
}

test "the host deletes a hunt for everyone, unless it has started" with test_tabs {
  play(() => {
    hunt = new_hunt(host_name: "otto")
    (cy, _) = (hunt.add_player("cy", "Bees", :bee), hunt.add_item(leaf))
    expect cy.send(Server.hunts.delete(hunt.id)) fails e and e.kind is :forbidden
    tab = hunt.host.open_tab("/hunts/{hunt.id}/host")
    tab.click("Delete this hunt")
    tab.click("Delete it")
    expect tab.address() == "/" and cy.send(Server.hunts.mine()).is_empty()

    started = new_game().hunt
    expect started.host.send(Server.hunts.delete(started.id)) fails e
      and e.message.contains("has started")
  })
}
