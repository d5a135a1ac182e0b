// The form for hosting a hunt, and its choice of a list to start from.
import calls { Edit, Seen }
import test_tabs { BrowserTab, css }
import server/scenarios { TestClient, wait }
import ./account { joined }
import ./hunts
import ./invitations
import ./items { ItemDetails }
import ./main { play }
import ./scenes { TestHunt, coin, hinted_leaf, hunts_of, leaf, new_hunt, spring_walk }

with scenarios, test_tabs

fn choices_on(tab: BrowserTab) -> List<Text> { tab.texts(css("option")) }

fn fill_in(tab: BrowserTab, name: Str, start_from: Str) {
  tab.type("Hunt name", name)
  tab.type("Start from", start_from)
}

// Sends the form, and returns the hunt whose host's screen then opens.
fn send(tab: BrowserTab, host: TestClient) -> TestHunt {
  tab.click("Create the hunt")
  id = host.send(Server.hunts.mine())[0].id
  expect tab.address() == "/hunts/{id}/host"
  TestHunt { id, host }
}

// The page loads its hunts afresh when someone comes back to its tab.
fn come_back_to(tab: BrowserTab) {
  tab.hide()
  wait(1m)
  tab.show()
  wait(3s)
}

test "a player on a phone copies a hunt, and changes even the item that had claims" {
  play(() => {
    spring = spring_walk()
    tab = spring.fox.open_tab("/")
    tab.resize(390, 800)
    fill_in(tab, "Ann's party", "Spring walk (2 items)")
    expect not tab.overflows_horizontally(css("html"))
    party = send(tab, spring.fox)
    expect tab.texts(css(".item-list strong")) == ["Oldest coin", "Longest leaf"]
    expect party.overview().is_host and hunts_of(spring.hunt.host) == ["Spring walk"]

    tab.click("Edit Longest leaf")
    tab.type("Winner", "Lowest wins")
    tab.type("Points", "5")
    tab.click("Save")
    tab.click("Remove Oldest coin")
    tab.click("Remove it")
    expect party.list() == [ItemDetails { ..hinted_leaf, direction: :low, points: 5 }]
    expect spring.hunt.list() == [coin, hinted_leaf]
    expect spring.hunt.totals() == ["Foxes 10", "Frogs 0"]
  })
}

test "a copy has the list as it stands when the form is sent, and no later change" {
  play(() => {
    spring = spring_walk()
    (jo, pinecone) = (spring.hunt.add_judge("jo"), ItemDetails { name: "Heaviest pinecone" })
    tab = jo.open_tab("/")
    fill_in(tab, "Jo's walk", "Spring walk (2 items)")
    _ = spring.hunt.add_item(pinecone)
    if each(false, true) {
      come_back_to(tab)
      expect choices_on(tab) == ["An empty list", "Spring walk (3 items)"]
    }

    jos = send(tab, jo)
    rewording = Edit.of(hinted_leaf, ItemDetails { ..hinted_leaf, name: "Longest oak leaf" })
    _ = spring.hunt.host.send(Server.items.update(spring.hunt.id, spring.leaf, rewording))
    expect jos.list() == [coin, hinted_leaf, pinecone]
  })
}

test "copies are offered too, newest first, and one that's deleted meanwhile is refused" {
  play(() => {
    hana = spring_walk().hunt.host
    tab = hana.open_tab("/")
    fill_in(tab, "Class A", "Spring walk (2 items)")
    class_a = send(tab, hana)
    tab.visit("/")
    fill_in(tab, "Class B", "Class A (2 items)")
    class_b = send(tab, hana)
    tab.visit("/")
    tab.type("Hunt name", "Blank")
    expect send(tab, hana).list().is_empty()
    tab.visit("/")
    expect choices_on(tab)
      == ["An empty list", "Class B (2 items)", "Class A (2 items)", "Spring walk (2 items)"]

    fill_in(tab, "Class C", "Class A (2 items)")
    other_tab = hana.open_tab("/hunts/{class_a.id}/host")
    other_tab.click("Delete this hunt")
    other_tab.click("Delete it")
    if each(false, true) { come_back_to(tab) }
    for _ in 0..2 {
      tab.click("Create the hunt")
      expect tab.is_visible("The hunt that you picked has been deleted, or you're no longer in it.")
      expect tab.value("Hunt name") == "Class C" and tab.value("Start from") == class_a.id
      expect hunts_of(hana) == ["Blank", "Class B", "Spring walk"]
      wait(1s)
    }

    expect class_b.list() == [coin, hinted_leaf]
    tab.type("Start from", "Class B (2 items)")
    expect send(tab, hana).list() == [coin, hinted_leaf]
  })
}

test "the only hunt on offer stays picked when it's deleted, until an empty list is" {
  play(() => {
    hunt = new_hunt()
    _ = hunt.add_item(leaf)
    tab = hunt.host.open_tab("/")
    fill_in(tab, "Again", "hana's hunt (1 item)")
    if each(false, true) { tab.reload() }
    hunt.host.send(Server.hunts.delete(hunt.id))
    come_back_to(tab)
    expect choices_on(tab) == ["An empty list", "hana's hunt (no longer available)"]
    tab.click("Create the hunt")
    expect hunts_of(hunt.host).is_empty()
    tab.type("Start from", "An empty list")
    expect send(tab, hunt.host).list().is_empty()
  })
}

test "a list that's emptied after it's picked is copied as it stands" {
  play(() => {
    hunt = new_hunt()
    item = hunt.item(hunt.add_item(leaf))
    tab = hunt.host.open_tab("/")
    fill_in(tab, "Again", "hana's hunt (1 item)")
    hunt.host.send(Server.items.remove(hunt.id, Seen.of(item)))
    come_back_to(tab)
    expect choices_on(tab) == ["An empty list", "hana's hunt (0 items)"]
    expect send(tab, hunt.host).list().is_empty()
  })
}

test "with no list to offer, the form has no choice" {
  play(() => {
    cy = joined("cy")
    tab = cy.open_tab("/")
    for name in ["Park", "Beach"] {
      expect not tab.screen().contains("Start from")
      tab.type("Hunt name", name)
      expect send(tab, cy).list().is_empty()
      tab.visit("/")
    }
  })
}

test "a hunt is only offered to its players and judges once it has started" {
  play(() => {
    hunt = new_hunt()
    _ = hunt.add_item(leaf)
    person = if each(true, false) { hunt.add_person("ann") } else { hunt.add_judge("jo") }
    tab = person.open_tab("/")
    expect not tab.screen().contains("Start from")
    expect person.send(Server.hunts.mine())[0].item_count == 0
    hunt.start()
    tab.reload()
    expect choices_on(tab) == ["An empty list", "hana's hunt (1 item)"]
  })
}

test "a hunt and its items have to fit in the day's limit together" {
  set_time_limit(5m)
  play(() => {
    spring = spring_walk()
    (bo, added) = (copy spring.frog, each(9_997, 9_998))

    // Bo has joined and started a team. Joining again counts too, and adds no hunt to his screen.
    joining = Server.invitations.accept(spring.hunt.overview().code)
    for _ in 2..added { _ = bo.send(joining) }
    tab = bo.open_tab("/")
    fill_in(tab, "Rematch", "Spring walk (2 items)")
    if added == 9_998 {
      tab.click("Create the hunt")
      expect tab.has_text(css(".form-error"), "That would add 3 things, and you have room for 2")
      expect tab.value("Hunt name") == "Rematch" and hunts_of(bo) == ["Spring walk"]
      tab.type("Start from", "An empty list")
    }

    rematch = send(tab, bo)
    if added == 9_998 { _ = rematch.add_item(coin) }
    expect rematch.list().size == 10_000 - added - 1
    expect rematch.add_item(ItemDetails { name: "Twig" }) fails e and e.message.contains("in a day")
  })
}
