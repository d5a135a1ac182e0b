import test_tabs { css }
import server/scenarios { kill, start, wait }
import ./main { play }
import ./scenes { leaf, leaf_on, new_game, new_hunt, standings_on }

with scenarios

test "the board follows a lead as it's taken, threatened, lost and struck" with test_tabs {
  play(() => {
    game = new_game()
    tab = game.fox.open_tab("/hunts/{game.hunt.id}")
    expect leaf_on(tab) == ["Unclaimed"]
    oak = game.enter(game.fox, game.leaf, 12.5)
    expect leaf_on(tab) == ["Unclaimed", "12.5 cm from Foxes is waiting for a judge."]
    game.rule(oak, :accept)
    game.rule(game.enter(game.frog, game.coin, 1999), :accept)
    game.rule(game.enter(game.fox, game.coin, 1974), :accept)
    _ = (game.enter(game.frog, game.leaf, 12), game.enter(game.fox, game.leaf, 40))
    expect leaf_on(tab) == ["12.5 cm", "Foxes"]

    (_, fern) = (game.enter(game.frog, game.leaf, 13), game.enter(game.frog, game.leaf, 30))
    expect leaf_on(tab)[2]
      == "Lead at risk. 30 cm from Frogs is waiting for a judge, with 1 more that would take it."
    expect standings_on(tab) == ["1 | Foxes | 2 items · 10 at risk | 35", "2 | Frogs | 0 items | 0"]
    expect tab.attribute(css(".own .safe"), "style") is some(safe) and safe.contains("71%")
    expect tab.attribute(css(".own .at-risk"), "style") is some(risk) and risk.contains("28%")

    game.rule(fern, :accept)
    expect leaf_on(tab)
      == ["30 cm", "Frogs", "Lead at risk. 40 cm from Foxes is waiting for a judge."]
    expect standings_on(tab) == ["1 | Foxes | 1 item | 25", "2 | Frogs | 1 item · 10 at risk | 10"]
    game.rule(fern, :strike)
    expect leaf_on(tab)
      == ["12.5 cm", "Foxes", "Lead at risk. 13 cm from Frogs is waiting for a judge."]
  })
}

test "a tie goes to the find that was entered first, though it's judged last" with test_tabs {
  play(() => {
    game = new_game()
    earlier = game.enter(game.frog, game.leaf, 20)
    kill()
    scenarios.move_clock(-1h)
    start([])
    game.rule(game.enter(game.fox, game.leaf, 20), :accept)
    tab = game.fox.open_tab("/hunts/{game.hunt.id}")
    expect leaf_on(tab)
      == ["20 cm", "Foxes", "Lead at risk. 20 cm from Frogs is waiting for a judge."]
    game.rule(earlier, :reject)
    expect leaf_on(tab) == ["20 cm", "Foxes"]
    game.rule(earlier, :reinstate)
    expect leaf_on(tab) == ["20 cm", "Frogs"]
    expect standings_on(tab) == ["1 | Frogs | 1 item | 10", "2 | Foxes | 0 items | 0"]
  })
}

test "teams that are level share the win, and the next is third" with test_tabs {
  play(() => {
    game = new_game()
    _ = game.hunt.add_player("cy", "Bees", :bee)
    twig = game.hunt.add_item(ItemDetails { name: "Twig", points: 10 })
    game.rule(game.enter(game.fox, game.leaf, 1), :accept)
    game.rule(game.enter(game.frog, twig, 1), :accept)
    game.hunt.stop()
    game.hunt.finish()
    tab = game.fox.open_tab("/hunts/{game.hunt.id}")
    expect tab.texts(css(".winners :is(h2, p)"))
      == ["Foxes and Frogs", "Joint winners, with 10 points"]
    expect tab.texts(css(".place")) == ["1", "1", "3"]
    expect tab.texts(css(".points")) == ["10 pts", "25 pts", "10 pts"]
  })
}

test "an item's screen ranks its finds, and striking the best passes it down" with test_tabs {
  play(() => {
    game = new_game()
    game.rule(game.enter(game.fox, game.coin, 1990), :accept)
    game.rule(game.enter(game.frog, game.coin, 1960), :accept)
    game.rule(game.enter(game.frog, game.coin, 1066), :reject)
    _ = (game.enter(game.fox, game.coin, 1950), game.enter(game.fox, game.coin, 2000))
    tab = game.hunt.host.open_tab("/hunts/{game.hunt.id}")
    tab.click("Oldest coin")

    in_play = css(".in-play :is(.figure, .badge)")
    expect tab.texts(in_play)
      == ["1950", "Would take it", "1960", "Holds it", "1990", "Accepted", "2000", "Waiting"]
    expect tab.texts(css(".out :is(.figure, .badge)")) == ["1066", "Rejected"]
    for (year, left) in [(2000, " 0%"), (1990, "20%"), (1960, "80%"), (1950, "100%")] {
      expect tab.attribute(css(".marker[data-tip^='{year}']"), "style") is some(style)
        and style.contains(left)
    }

    tab.click("Strike #2")
    tab.click("Strike it")

    // The foxes now hold it, so their own 1950 is no threat.
    expect tab.texts(in_play) == ["1950", "Waiting", "1990", "Holds it", "2000", "Waiting"]
    tab.click("Strike #1")
    tab.click("Strike it")
    expect tab.texts(in_play) == ["1950", "Would take it", "2000", "Would take it"]

    tab.click("Back to the board")
    tab.click("Longest leaf")
    expect tab.is_visible("No claim to this is in the running.")
  })
}

test "a find is shown with its description, who entered it and who judged it" with test_tabs {
  play(() => {
    game = new_game()
    game.rule(game.enter(game.frog, game.leaf, 30, description: "A fern"), :accept)
    tab = game.fox.open_tab("/hunts/{game.hunt.id}")
    expect tab.texts(css(".item-tile:first-child .muted")) == ["A fern"]
    expect tab.has_text(css(".headlines small"), "Judged by hana")
    tab.click("Longest leaf")
    expect tab.texts(css(".in-play small")) == ["Claim #1 by bo · now", "Accepted by hana"]
  })
}

test "an item's tile keeps its hint once it's held" with test_tabs {
  play(() => {
    game = new_game()
    twig = game.hunt.add_item(ItemDetails { name: "Twig", hint: "Fallen ones only" })
    tab = game.fox.open_tab("/hunts/{game.hunt.id}")
    parts = css(".item-tile:last-child :is(.hint, .figure)")
    expect tab.texts(parts) == ["Fallen ones only", "Unclaimed"]
    game.rule(game.enter(game.frog, twig, 30), :accept)
    wait(3s)
    expect tab.texts(parts) == ["Fallen ones only", "30"]
  })
}

test "the lobby gives way to the list when the host starts the clock" with test_tabs {
  play(() => {
    hunt = new_hunt()
    _ = hunt.add_item(leaf)
    tab = hunt.add_person("ann").open_tab("/hunts/{hunt.id}")
    expect tab.is_visible("The hunt hasn't started") and not tab.is_visible("Longest leaf")
    hunt.start()
    expect leaf_on(tab) == ["Unclaimed"]
    expect tab.is_visible("See the teams") and not tab.is_visible("Enter a claim for Longest leaf")
  })
}
