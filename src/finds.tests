import calls { Edit }
import tasks
import test_tabs { BrowserTab, css }
import server/scenarios { kill, start, wait }
import ../share/figures { Thousandths }
import ./items { ItemDetails }
import ./main { play }
import ./roster
import ./scenes { leaf, new_game, unbroken }

with scenarios

test "a find needs a team, and has to arrive before time's up, even across a restart" {
  play(() => {
    game = new_game()
    expect game.enter(game.hunt.host, game.leaf, 5) fails e and e.message == "Join a team first."
    game.hunt.start(minutes: 10)
    wait(599s)
    _ = game.enter(game.fox, game.leaf, 5)
    kill()
    wait(1s)
    start([])
    expect game.enter(game.fox, game.leaf, 6) fails e and e.message.starts_with("Time's up")
  })
}

test "finds that arrive together each get a number of their own" {
  play(() => {
    game = new_game()
    simulate(only: [], () => {
      entries = [
        (copy game.fox, copy game.leaf),
        (copy game.frog, copy game.leaf),
        (copy game.frog, copy game.coin),
      ]
      numbers = tasks.map_index(3, i => game.enter(entries[i].0, entries[i].1, 5).number)
      expect numbers.sorted() == [1, 2, 3]
    })
  })
}

test "a team has at most three different finds waiting for an item, and may withdraw its own" {
  play(() => {
    game = new_game()
    first = game.enter(game.fox, game.leaf, 1)
    expect game.enter(game.fox, game.leaf, 1) fails e and e.message.contains("already has a claim")
    _ = (game.enter(game.fox, game.leaf, 2), game.enter(game.fox, game.leaf, 3))
    expect game.enter(game.fox, game.leaf, 4) fails e and e.message.contains("Withdraw one")
    _ = (game.enter(game.fox, game.coin, 4), game.enter(game.frog, game.leaf, 1))

    withdrawing = Server.finds.withdraw(game.hunt.id, Seen.of(first))
    expect game.frog.send(withdrawing) fails e and e.message == "That isn't your team's claim."
    game.fox.send(withdrawing)
    expect game.fox.send(withdrawing) fails e and e.message == "That claim is no longer waiting."
    _ = game.enter(game.fox, game.leaf, 4)
  })
}

test "a find is refused if the item's unit has changed since the team saw it" {
  play(() => {
    game = new_game()
    seen = Seen.of(game.hunt.item(game.leaf))
    change = Edit.of(leaf, ItemDetails { ..leaf, unit: "mm" })
    _ = game.hunt.host.send(Server.items.update(game.hunt.id, game.leaf, change))
    expect game.fox.send(Server.finds.enter(game.hunt.id, seen, "Oak", 12)) fails e
      and e.code == "changed_elsewhere"
  })
}

test "a waiting find fixes its item's scoring, and holds up the results" {
  play(() => {
    game = new_game()
    (hunt, _) = (copy game.hunt, game.enter(game.fox, game.leaf, 12))
    rescoring = Edit.of(leaf, ItemDetails { ..leaf, direction: :low })
    expect hunt.host.send(Server.items.update(hunt.id, game.leaf, rescoring)) fails e
      and e.message.contains("has claims")
    expect hunt.host.send(Server.items.remove(hunt.id, Seen.of(hunt.item(game.leaf)))) fails e
      and e.message.contains("has claims")
    _ = hunt.host.send(Server.items.update(hunt.id, game.leaf, Edit.of(leaf, ItemDetails {
      ..leaf,
      hint: "No stalk",
    })))

    hunt.stop()
    expect hunt.finish() fails e and e.message == "The judges still have 1 claim to rule on."
  })
}

test "a measurement is under a billion either way" {
  sign = each(1, -1)
  expect Figure.of(Thousandths.units(sign * 999_999_999_999)) is not none
  expect Figure.of(Thousandths.units(sign * 1_000_000_000_000)) is none
}

// ## Through the page

fn fill_in_claim(tab: BrowserTab, figure: Str) {
  tab.click("Enter a claim for Longest leaf")
  tab.type("What did you find?", "A fern")
  tab.type("Measurement (cm)", figure)
}

test "the form compares a figure with the one to beat, and explains a mistake" with test_tabs {
  play(() => {
    game = new_game()
    game.rule(game.enter(game.frog, game.coin, 1974), :accept)
    tab = game.fox.open_tab("/hunts/{game.hunt.id}")
    tab.click("Enter a claim for Oldest coin")
    expect tab.is_visible("The figure to beat is 1974.")
    for (typed, says) in [("1975", "doesn't beat"), ("1974", "ties"), ("1973", "beats 1974!")] {
      tab.type("Measurement", typed)
      expect tab.has_text(css(".prospect"), says)
    }

    tab.type("What did you find?", "A penny")
    for (typed, says) in [("1,973", "could be two numbers"), ("-1000000000", "under a billion")] {
      tab.type("Measurement", typed)
      tab.click("Enter the claim")
      expect tab.has_text(css("dialog"), says) and tab.is_visible("The figure to beat is 1974.")
    }

    tab.type("Measurement", "1973")
    tab.type("What did you find?", " ")
    tab.click("Enter the claim")
    expect tab.is_visible("Describe it, in up to 140 characters.")
    tab.type("What did you find?", "A penny")
    tab.click("Enter the claim")
    expect tab.is_visible("Claim #2 is in. Now show your find to a judge.")
    expect tab.has_text(css(".challenge"), "1973 from Foxes")

    game.rule(game.enter(game.frog, game.leaf, 12), :accept)
    wait(3s)
    fill_in_claim(tab, "12.5")
    expect tab.is_visible(unbroken("That beats 12 cm!"))
  })
}

test "the form compares the figure that it will send, however that's typed" with test_tabs {
  play(() => {
    game = new_game()
    game.rule(game.enter(game.frog, game.leaf, 12.5), :accept)
    (language, typed, says, sent) = each(
      ("de", "12,5", "ties", "12.5 cm"),
      ("en", "−5", "doesn't beat", "−5 cm"),
      ("ar", "١٣", "That beats", "13 cm"),
    )

    game.fox.open_tab("/", browser: "phone").close()  // to sign that browser in
    tab = test_tabs.open_blank_tab(browser: "phone")
    tab.set_language(language)
    tab.visit("/hunts/{game.hunt.id}")
    fill_in_claim(tab, typed)
    expect tab.has_text(css(".prospect"), says)
    tab.click("Enter the claim")
    expect game.fox.send(Server.finds.list(game.hunt.id))[0].measurement == unbroken(sent)
  })
}

test "a figure can be made negative without a minus key" with test_tabs {
  play(() => {
    game = new_game()
    cold = game.hunt.add_item(ItemDetails { name: "Coldest thing", unit: "°C", direction: :low })
    game.rule(game.enter(game.frog, cold, -2), :accept)
    tab = game.fox.open_tab("/hunts/{game.hunt.id}")
    (field, box) = ("Measurement (°C)", "Below zero (−)")
    tab.click("Enter a claim for Coldest thing")
    expect tab.attribute(field, "inputmode") == "decimal"
    tab.type("What did you find?", "Ice")
    tab.type(field, "3.5")
    expect tab.has_text(css(".prospect"), "doesn't beat")
    tab.click(box)
    expect tab.is_visible(unbroken("That beats −2 °C!"))
    tab.click("Enter the claim")
    expect game.fox.send(Server.finds.list(game.hunt.id))[0].measurement == unbroken("−3.5 °C")

    // It's the same figure if the box is ticked first, with or without a minus.
    wait(1s)
    tab.click("Enter a claim for Coldest thing")
    tab.click(box)
    tab.type("What did you find?", "More ice")
    tab.type(field, each("3.5", "-3.5"))
    tab.click("Enter the claim")
    expect tab.has_text(css(".field-error"), "already has a claim waiting with that measurement")

    tab.click(box)
    tab.type(field, "3.5")
    tab.click("Enter the claim")
    expect game.fox.send(Server.finds.list(game.hunt.id))[0].measurement == unbroken("3.5 °C")
  })
}

test "the form compares a figure below zero exactly, and the next form starts afresh"
    with test_tabs {
  play(() => {
    game = new_game()
    game.rule(game.enter(game.fox, game.coin, -5), :accept)
    tab = game.frog.open_tab("/hunts/{game.hunt.id}")
    tab.click("Enter a claim for Oldest coin")
    tab.click("Below zero (−)")
    for (typed, says) in [
      ("5.001", "That beats −5!"),
      ("5.000", "That ties with −5, and a tie goes to the earlier claim."),
      ("4.999", "That doesn't beat −5, but it could count if better claims are struck."),
      ("0", "That doesn't beat −5, but it could count if better claims are struck."),
    ] {
      tab.type("Measurement", typed)
      expect tab.texts(css(".prospect")) == [says]
    }

    tab.click("Cancel")
    fill_in_claim(tab, "3")
    expect tab.texts(css(".prospect")) == ["Nobody holds this yet."]
    expect not tab.is_checked("Below zero (−)")
  })
}

test "a find is entered once, whatever the network does" with test_tabs {
  play(() => {
    game = new_game()
    tab = game.fox.open_tab("/hunts/{game.hunt.id}")
    fill_in_claim(tab, "31.125")
    tab.set_network(each(:lost_request(1), :lost_reply(1), :repeat(5s)))
    tab.click("Enter the claim")
    wait(45s)
    expect game.fox.send(Server.finds.list(game.hunt.id)).map(it => copy it.measurement)
      == [unbroken("31.125 cm")]
    expect not tab.is_visible("Enter the claim")
  })
}

test "a form that's still open when time runs out is told so" with test_tabs {
  play(() => {
    game = new_game()
    game.hunt.start(minutes: 1)
    tab = game.fox.open_tab("/hunts/{game.hunt.id}")
    fill_in_claim(tab, "31")
    wait(65s)
    tab.click("Enter the claim")
    expect tab.is_visible("Time's up, so no more claims can be entered.")
    tab.click("Cancel")
    expect not tab.is_visible("Enter a claim for Oldest coin")
  })
}

test "a player looks through the claims, and withdraws their own" with test_tabs {
  play(() => {
    game = new_game()
    tab = game.fox.open_tab("/hunts/{game.hunt.id}/claims")
    expect tab.is_visible("Nobody has entered a claim yet.")
    game.rule(game.enter(game.fox, game.coin, 1974), :accept)
    _ = (game.enter(game.fox, game.leaf, 9), game.enter(game.frog, game.coin, 1950))
    wait(3s)
    cells = css("tbody :is(.team-name, strong, .badge)")
    expect tab.texts(cells)
      == ["Frogs", "1950", "Waiting", "Foxes", "9 cm", "Waiting", "Foxes", "1974", "Accepted"]
    expect tab.texts(css("tbody button")) == ["Withdraw"]

    tab.click("Withdraw #2")
    tab.click("Withdraw it")
    tab.type(css("input[type=search]"), "leaf")
    wait(1s)
    expect tab.texts(cells) == ["Foxes", "9 cm", "Withdrawn"]
  })
}

test "a withdrawn claim says who withdrew it, even after they've gone" with test_tabs {
  play(() => {
    game = new_game()
    (hunt, cy) = (copy game.hunt, game.hunt.add_person("cy"))
    hunt.host.send(hunt.assigning(cy, hunt.team_of(game.fox)))
    cy.send(Server.finds.withdraw(hunt.id, Seen.of(game.enter(game.fox, game.leaf, 34))))
    tab = game.frog.open_tab("/hunts/{hunt.id}/claims")
    expect tab.has_text(css("tbody"), "#1 by ann") and tab.is_visible("Withdrawn by cy")

    hunt.host.send(Server.roster.remove(hunt.id, hunt.id_of(cy)))
    kill()
    start([])
    tab.reload()
    expect tab.has_text(css("tbody"), "#1 by ann") and tab.is_visible("Withdrawn by cy")
    tab.visit("/hunts/{hunt.id}/items/{game.leaf}")
    expect tab.is_visible("Withdrawn by cy")
  })
}
