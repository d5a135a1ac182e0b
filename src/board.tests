import calls { Edit }
import test_tabs { BrowserTab, css }
import server/scenarios { kill, start, wait }
import ../share/mascots { Mascot }
import ./hunts
import ./items
import ./main { play }
import ./scenes { Game, leaf, leaf_on, new_game, new_hunt }

with scenarios

// Each team's place, name, items and total.
fn standings_on(tab: BrowserTab) -> List<Text> {
  parts = tab.texts(css(".standings :is(.place, strong, small, .total)"))
  parts.chunks(4).list().map(row => row.join(" | "))
}

test "the board follows a lead as it's taken, threatened, lost and struck" with test_tabs {
  play(() => {
    game = new_game()
    tab = game.fox.open_tab("/hunts/{game.hunt.id}")
    expect leaf_on(tab) == ["Unclaimed"]
    oak = game.enter(game.fox, game.leaf, 12.5)
    expect leaf_on(tab) == ["Unclaimed", "12.5 cm from Foxes is waiting for a judge."]
    game.rule(oak, :accept)
    game.rule(game.enter(game.frog, game.coin, 1999), :accept)
    game.rule(game.enter(game.fox, game.coin, 1974), :accept)
    _ = (game.enter(game.frog, game.leaf, 12), game.enter(game.fox, game.leaf, 40))
    expect leaf_on(tab) == ["12.5 cm", "Foxes"]

    (_, fern) = (game.enter(game.frog, game.leaf, 13), game.enter(game.frog, game.leaf, 30))
    expect leaf_on(tab)[2]
      == "Lead at risk. 30 cm from Frogs is waiting for a judge, with 1 more that would take it."
    expect standings_on(tab) == ["1 | Foxes | 2 items · 10 at risk | 35", "2 | Frogs | 0 items | 0"]
    expect tab.attribute(css(".own .safe"), "style") is some(safe) and safe.contains("71%")
    expect tab.attribute(css(".own .at-risk"), "style") is some(risk) and risk.contains("28%")

    game.rule(fern, :accept)
    expect leaf_on(tab)
      == ["30 cm", "Frogs", "Lead at risk. 40 cm from Foxes is waiting for a judge."]
    expect standings_on(tab) == ["1 | Foxes | 1 item | 25", "2 | Frogs | 1 item · 10 at risk | 10"]
    game.rule(fern, :strike)
    expect leaf_on(tab)
      == ["12.5 cm", "Foxes", "Lead at risk. 13 cm from Frogs is waiting for a judge."]
  })
}

test "a tie goes to the find that was entered first, though it's judged last" with test_tabs {
  play(() => {
    game = new_game()
    earlier = game.enter(game.frog, game.leaf, 20)
    kill()
    scenarios.move_clock(-1h)
    start([])
    game.rule(game.enter(game.fox, game.leaf, 20), :accept)
    tab = game.fox.open_tab("/hunts/{game.hunt.id}")
    expect leaf_on(tab)
      == ["20 cm", "Foxes", "Lead at risk. 20 cm from Frogs is waiting for a judge."]
    game.rule(earlier, :reject)
    expect leaf_on(tab) == ["20 cm", "Foxes"]
    game.rule(earlier, :reinstate)
    expect leaf_on(tab) == ["20 cm", "Frogs"]
    expect standings_on(tab) == ["1 | Frogs | 1 item | 10", "2 | Foxes | 0 items | 0"]
  })
}

test "teams that are level share the win, and the next is third" with test_tabs {
  play(() => {
    game = new_game()
    _ = game.hunt.add_player("cy", "Bees", :bee)
    twig = game.hunt.add_item(ItemDetails { name: "Twig", points: 10 })
    game.rule(game.enter(game.fox, game.leaf, 1), :accept)
    game.rule(game.enter(game.frog, twig, 1), :accept)
    game.hunt.stop()
    game.hunt.finish()
    tab = game.fox.open_tab("/hunts/{game.hunt.id}")
    expect tab.texts(css(".winners :is(h2, p)"))
      == ["Foxes and Frogs", "Joint winners, with 10 points"]
    expect tab.texts(css(".place")) == ["1", "1", "3"]
    expect tab.texts(css(".points")) == ["10 pts", "25 pts", "10 pts"]
  })
}

test "an item's screen ranks its finds, and striking the best passes it down" with test_tabs {
  play(() => {
    game = new_game()
    game.rule(game.enter(game.fox, game.coin, 1990), :accept)
    game.rule(game.enter(game.frog, game.coin, 1960), :accept)
    game.rule(game.enter(game.frog, game.coin, 1066), :reject)
    _ = (game.enter(game.fox, game.coin, 1950), game.enter(game.fox, game.coin, 2000))
    tab = game.hunt.host.open_tab("/hunts/{game.hunt.id}")
    tab.click("Oldest coin")

    in_play = css(".in-play :is(.figure, .badge)")
    expect tab.texts(in_play)
      == ["1950", "Would take it", "1960", "Holds it", "1990", "Accepted", "2000", "Waiting"]
    expect tab.texts(css(".out :is(.figure, .badge)")) == ["1066", "Rejected"]
    for (year, left) in [(2000, " 0%"), (1990, "20%"), (1960, "80%"), (1950, "100%")] {
      expect tab.attribute(css(".marker[data-tip^='{year}']"), "style") is some(style)
        and style.contains(left)
    }

    tab.click("Strike #2")
    tab.click("Strike it")

    // The foxes now hold it, so their own 1950 is no threat.
    expect tab.texts(in_play) == ["1950", "Waiting", "1990", "Holds it", "2000", "Waiting"]
    tab.click("Strike #1")
    tab.click("Strike it")
    expect tab.texts(in_play) == ["1950", "Would take it", "2000", "Would take it"]

    tab.click("Back to the board")
    tab.click("Longest leaf")
    expect tab.is_visible("No claim to this is in the running.")
  })
}

test "a find is shown with its description, who entered it and who judged it" with test_tabs {
  play(() => {
    game = new_game()
    game.rule(game.enter(game.frog, game.leaf, 30, description: "A fern"), :accept)
    tab = game.fox.open_tab("/hunts/{game.hunt.id}")
    expect tab.texts(css(".item-tile:first-child .muted")) == ["A fern"]
    expect tab.has_text(css(".headlines small"), "Judged by hana")
    tab.click("Longest leaf")
    expect tab.texts(css(".in-play small")) == ["Claim #1 by bo · now", "Accepted by hana"]
  })
}

test "an item's tile keeps its hint once it's held" with test_tabs {
  play(() => {
    game = new_game()
    twig = game.hunt.add_item(ItemDetails { name: "Twig", hint: "Fallen ones only" })
    tab = game.fox.open_tab("/hunts/{game.hunt.id}")
    parts = css(".item-tile:last-child :is(.hint, .figure)")
    expect tab.texts(parts) == ["Fallen ones only", "Unclaimed"]
    game.rule(game.enter(game.frog, twig, 30), :accept)
    wait(3s)
    expect tab.texts(parts) == ["Fallen ones only", "30"]
  })
}

test "the lobby gives way to the list when the host starts the clock" with test_tabs {
  play(() => {
    hunt = new_hunt()
    _ = hunt.add_item(leaf)
    tab = hunt.add_person("ann").open_tab("/hunts/{hunt.id}")
    expect tab.is_visible("The hunt hasn't started") and not tab.is_visible("Longest leaf")
    hunt.start()
    expect leaf_on(tab) == ["Unclaimed"]
    expect tab.is_visible("See the teams") and not tab.is_visible("Enter a claim for Longest leaf")
  })
}

// ## On a phone

// Adds empty teams, and gives the leaf a hint.
fn game_with(team_count: Size, hint: state.Note) -> Game {
  game = new_game()
  (id, host) = (copy game.hunt.id, copy game.hunt.host)
  for mascot in Mascot.all[2..team_count] {
    _ = host.send(Server.teams.create(id, teams.TeamDetails {
      name: state.TeamName(mascot.name),
      mascot,
    }))
  }

  _ = host.send(Server.items.update(id, game.leaf, Edit.of(leaf, ItemDetails { ..leaf, hint })))
  game
}

fn anns_phone(game: Game) -> BrowserTab {
  tab = game.fox.open_tab("/hunts/{game.hunt.id}")
  tab.resize(390, 800)
  tab
}

// The top bar and the nav cover the two ends of the screen.
fn is_in_sight(tab: BrowserTab, target: Str) -> Bool {
  (box, bar) = (tab.bounding_box(target), tab.bounding_box(css(".shell > header")))
  box.y >= bar.height and box.y + box.height <= tab.bounding_box(css(".shell nav")).y
}

test "a player's first screen has their place, their points and the first item" with test_tabs {
  set_time_limit(3m)
  play(() => {
    team_count = each(3, 16)
    game = game_with(team_count, "One leaf, not a frond")
    game.rule(game.enter(game.frog, game.leaf, 30), :accept)
    tab = anns_phone(game)
    expect tab.texts(css(".own-standing .grow > *"))
      == ["Foxes", "Place 2 of {team_count} · 0 points"]
    expect tab.texts(css(".hint")) == ["One leaf, not a frond"]
    expect is_in_sight(tab, css(".own-standing")) and is_in_sight(tab, css(".hint"))
    expect is_in_sight(tab, "Enter a claim for Longest leaf")

    tab.click(css(".own-standing a"))
    expect is_in_sight(tab, css(".standings h2"))
    expect standings_on(tab).size == team_count
  })
}

test "the first item's button is in sight even if its tile is too tall" with test_tabs {
  set_time_limit(3m)
  play(() => {
    game = game_with(16, "Wide word ".repeat(20))
    renaming = Edit.of(game.hunt.overview().name, state.HuntName("Wide word ".repeat(6)))
    _ = game.hunt.host.send(Server.hunts.rename(game.hunt.id, renaming))
    game.hunt.start(minutes: 90)
    game.rule(game.enter(game.frog, game.leaf, 30, description: "Wide word ".repeat(14)), :accept)
    _ = (game.enter(game.fox, game.leaf, 31), game.enter(game.fox, game.leaf, 32))
    tab = anns_phone(game)
    expect is_in_sight(tab, css(".own-standing")) and not tab.overflows_horizontally(css("html"))
    expect is_in_sight(tab, "Enter a claim for Longest leaf")
  })
}

test "someone who is only watching sees three teams, until they ask for all" with test_tabs {
  set_time_limit(3m)
  play(() => {
    game = game_with(6, "")
    tab = game.hunt.add_person("wes").open_tab("/hunts/{game.hunt.id}")
    tab.resize(390, 800)
    expect tab.is_visible("You're only watching. Start a team, or ask the host to put you on one.")
    expect tab.bounding_boxes(css(".standings li")).size == 3
    tab.click("Show all 6 teams")
    expect tab.bounding_boxes(css(".standings li")).size == 6
  })
}
