import test_tabs { css }
import server/scenarios { wait }
import ./main { play }
import ./scenes { new_game }

with scenarios

test "the board tells what each ruling did, newest first" with test_tabs {
  play(() => {
    game = new_game()
    (oak, fern) = (game.enter(game.fox, game.leaf, 12), game.enter(game.frog, game.leaf, 30))
    game.rule(oak, :accept)
    game.rule(fern, :accept)
    game.rule(game.enter(game.fox, game.leaf, 99), :reject)
    game.rule(fern, :strike)
    game.rule(oak, :strike)
    expect game.fox.open_tab("/hunts/{game.hunt.id}").texts(css(".headline")) == [
      "12 cm from Foxes was struck, which left Longest leaf unclaimed.",
      "30 cm from Frogs was struck, so Longest leaf went to Foxes.",
      "99 cm from Foxes was rejected for Longest leaf.",
      "Frogs took Longest leaf from Foxes with 30 cm.",
      "Foxes took Longest leaf with 12 cm.",
    ]
  })
}

test "a team is told when it loses or wins an item, but not of old news" with test_tabs {
  play(() => {
    game = new_game()
    game.rule(game.enter(game.fox, game.leaf, 12), :accept)
    tab = game.fox.open_tab("/hunts/{game.hunt.id}/teams")
    game.rule(game.enter(game.frog, game.coin, 1980), :accept)
    game.rule(game.enter(game.frog, game.leaf, 30), :accept)
    game.rule(game.enter(game.fox, game.coin, 1970), :accept)
    wait(3s)
    expect tab.count(css(".toast")) == 2
    expect tab.has_text(css(".toast[data-kind=warning]"), "Frogs took Longest leaf from Foxes")
    expect tab.has_text(css(".toast[data-kind=success]"), "Foxes took Oldest coin from Frogs")
  })
}

test "a page that was offline tells what its team lost and won meanwhile" with test_tabs {
  play(() => {
    game = new_game()
    game.rule(game.enter(game.fox, game.leaf, 30), :accept)
    tab = game.fox.open_tab("/hunts/{game.hunt.id}/teams")
    tab.set_network(:offline)
    game.rule(game.enter(game.frog, game.leaf, 34), :accept)
    game.rule(game.enter(game.fox, game.coin, 1974), :accept)
    for _ in 0..20 { game.rule(game.enter(game.frog, game.leaf, 99), :reject) }
    wait(each(1s, 10m))
    tab.set_network(:ok)
    wait(3s)
    expect tab.has_text(css(".toast[data-kind=warning]"), "Frogs took Longest leaf from Foxes")
    expect tab.has_text(css(".toast[data-kind=success]"), "Foxes took Oldest coin")

    fresh = game.fox.open_tab("/hunts/{game.hunt.id}/teams")
    wait(3s)
    expect fresh.count(css(".toast")) == 0
  })
}
