import test_tabs { css }
import server/scenarios { wait }
import ./board
import ./main { play }
import ./scenes { coin, leaf, new_game, new_hunt }

with scenarios

test "the host adds, edits and removes items" with test_tabs {
  play(() => {
    hunt = new_hunt()
    tab = hunt.host.open_tab("/hunts/{hunt.id}/host")
    tab.click("Add Longest leaf")
    tab.click("Add an item")
    tab.type("What to find", "longest LEAF")
    tab.type("Winner", "Lowest wins")
    tab.type("Points", "0")
    tab.click("Add to the list")
    expect tab.is_visible("Give it 1 to 100 points.")
    tab.type("Points", "25")
    tab.click("Add to the list")
    expect tab.is_visible("That's already on the list.")
    tab.type("What to find", "Oldest stamp")
    tab.click("Add to the list")
    expect tab.texts(css(".item-list small"))
      == ["Highest wins · cm · 10 points", "Lowest wins · 25 points"]

    tab.click("Edit Longest leaf")
    tab.type("Points", "1")
    tab.click("Save")
    expect tab.is_visible("2 items, worth 26 points")
    tab.click("Remove Oldest stamp")
    tab.click("Remove it")
    expect tab.is_visible("1 item, worth 1 point")
  })
}

test "the list keeps the order that the host gives it" with test_tabs {
  play(() => {
    hunt = new_hunt()
    for item in [leaf, coin, ItemDetails { name: "Twig" }] { _ = hunt.add_item(item) }
    tab = hunt.host.open_tab("/hunts/{hunt.id}/host")
    tab.press_in("Move Longest leaf", "space")
    tab.press("arrowdown")
    tab.press("space")
    wait(1s)
    tab.reload()
    expect tab.texts(css(".item-list strong")) == ["Oldest coin", "Longest leaf", "Twig"]
  })
}

test "only the host changes the list" {
  play(() => {
    hunt = new_hunt()
    (ann, id) = (hunt.add_person("ann"), hunt.add_item(leaf))
    refusal = "Only the host can do that."
    expect ann.send(Server.items.add(hunt.id, coin)) fails e and e.message == refusal
    expect ann.send(Server.items.update(hunt.id, id, Edit.of(leaf, coin))) fails e
      and e.message == refusal
    expect ann.send(Server.items.move(hunt.id, id, none)) fails e and e.message == refusal
    expect ann.send(Server.items.remove(hunt.id, Seen.of(hunt.item(id)))) fails e
      and e.message == refusal
  })
}

test "the host can only reword an item that has finds" with test_tabs {
  play(() => {
    game = new_game()
    _ = game.enter(game.fox, game.leaf, 12)
    tab = game.hunt.host.open_tab("/hunts/{game.hunt.id}/host")
    expect tab.is_disabled("Remove Longest leaf") and tab.is_enabled("Remove Oldest coin")
    tab.click("Edit Longest leaf")
    expect tab.is_disabled("Winner") and tab.is_disabled("Unit") and tab.is_disabled("Points")
    tab.type("How to measure it", "No stalk")
    tab.click("Save")
    expect game.hunt.item(game.leaf).details == ItemDetails { ..leaf, hint: "No stalk" }
  })
}

test "a claim that comes in under the item's form leaves its points to be put back" with test_tabs {
  play(() => {
    game = new_game()
    tab = game.hunt.host.open_tab("/hunts/{game.hunt.id}/host")
    tab.click("Edit Longest leaf")
    tab.type("Points", "20")
    _ = game.enter(game.fox, game.leaf, 30)
    wait(5s)
    expect tab.is_enabled("Points")
    tab.click("Save")
    expect tab.is_visible("This item has claims, so its winner, unit and points can't change.")

    tab.type("Points", "10")
    tab.type("How to measure it", "No stalk")
    tab.click("Save")
    expect tab.count(css("dialog[open]")) == 0
    expect game.hunt.item(game.leaf).details == ItemDetails { ..leaf, hint: "No stalk", points: 10 }
  })
}

test "moving an item keeps its points, and nothing on the list changes once they're final" {
  play(() => {
    game = new_game()
    hunt = copy game.hunt
    game.rule(game.enter(game.fox, game.leaf, 12), :accept)
    hunt.host.send(Server.items.move(hunt.id, game.leaf, none))
    moved = game.fox.send(Server.board.show(hunt.id))
    expect moved.items.map(item => copy item.id) == [game.coin, game.leaf]
    expect moved.standings.map(row => row.points) == [10, 0]

    hunt.stop()
    hunt.finish()
    refusal = "The results are final."
    rewording = Edit.of(coin, ItemDetails { ..coin, hint: "Any country" })
    expect hunt.host.send(Server.items.move(hunt.id, game.coin, none)) fails e
      and e.message == refusal
    expect hunt.host.send(Server.items.update(hunt.id, game.coin, rewording)) fails e
      and e.message == refusal
    expect hunt.host.send(Server.items.remove(hunt.id, Seen.of(hunt.item(game.coin)))) fails e
      and e.message == refusal
    expect game.fox.send(Server.board.show(hunt.id)) == moved
  })
}

test "an item can't take another's name, or be removed from a stale screen" {
  play(() => {
    hunt = new_hunt()
    (id, _) = (hunt.add_item(leaf), hunt.add_item(coin))
    stale = Seen.of(hunt.item(id))
    clash = Edit.of(leaf, ItemDetails { ..leaf, name: "OLDEST coin" })
    expect hunt.host.send(Server.items.update(hunt.id, id, clash)) fails e
      and e.message == "That's already on the list."

    _ = hunt.host.send(Server.items.update(hunt.id, id, Edit.of(leaf, ItemDetails {
      name: "Twig",
    })))

    expect hunt.host.send(Server.items.remove(hunt.id, stale)) fails e
      and e.code == "changed_elsewhere"
  })
}
