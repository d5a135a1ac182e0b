import random { Rng }
import test_tabs { css }
import server/scenarios { wait }
import ../share/figures { Figure }
import ./board
import ./items { ItemDetails }
import ./main { play }
import ./scenes { Game, new_game, unbroken }

with scenarios

test "the board tells what each ruling did, newest first" with test_tabs {
  play(() => {
    game = new_game()
    (oak, fern) = (game.enter(game.fox, game.leaf, 12), game.enter(game.frog, game.leaf, 30))
    game.rule(oak, :accept)
    game.rule(fern, :accept)
    game.rule(game.enter(game.fox, game.leaf, 99), :reject)
    game.rule(fern, :strike)
    game.rule(oak, :strike)
    expect game.fox.open_tab("/hunts/{game.hunt.id}").texts(css(".headline")) == [
      "12 cm from Foxes was struck, which left Longest leaf unclaimed.",
      "30 cm from Frogs was struck, so Longest leaf went to Foxes.",
      "99 cm from Foxes was rejected for Longest leaf.",
      "Frogs took Longest leaf from Foxes with 30 cm.",
      "Foxes took Longest leaf with 12 cm.",
    ]
  })
}

test "a measurement gets a line, and each line keeps the figure that it had" {
  play(() => {
    game = new_game()
    (oak, fern) = (game.enter(game.fox, game.leaf, 34), game.enter(game.frog, game.leaf, 33))
    game.measure(fern, 30)
    game.measure(oak, 29)
    game.measure(oak, 31)
    game.rule(oak, :strike)
    game.measure(oak, 28)
    expect game.fox.send(Server.news.latest(game.hunt.id)).map(it => copy it.text)
      == [
        "A claim from Foxes was measured at 28 cm for Longest leaf.",
        "31 cm from Foxes was struck, so Longest leaf went to Frogs.",
        "A claim from Foxes was measured at 31 cm, so Foxes took Longest leaf from Frogs.",
        "A claim from Foxes was measured at 29 cm for Longest leaf.",
        "A claim from Frogs was measured at 30 cm, so Longest leaf went to Frogs.",
      ].map(unbroken)
  })
}

test "a team is told when it loses or wins an item, but not of old news" with test_tabs {
  play(() => {
    game = new_game()
    game.rule(game.enter(game.fox, game.leaf, 12), :accept)
    tab = game.fox.open_tab("/hunts/{game.hunt.id}/teams")
    game.rule(game.enter(game.frog, game.coin, 1980), :accept)
    game.rule(game.enter(game.frog, game.leaf, 30), :accept)
    game.rule(game.enter(game.fox, game.coin, 1970), :accept)
    wait(3s)
    expect tab.count(css(".toast")) == 2
    expect tab.has_text(css(".toast[data-kind=warning]"), "Frogs took Longest leaf from Foxes")
    expect tab.has_text(css(".toast[data-kind=success]"), "Foxes took Oldest coin from Frogs")
  })
}

test "a page that was offline tells what its team lost and won meanwhile" with test_tabs {
  play(() => {
    game = new_game()
    game.rule(game.enter(game.fox, game.leaf, 30), :accept)
    tab = game.fox.open_tab("/hunts/{game.hunt.id}/teams")
    tab.set_network(:offline)
    game.rule(game.enter(game.frog, game.leaf, 34), :accept)
    game.rule(game.enter(game.fox, game.coin, 1974), :accept)
    for _ in 0..20 { game.rule(game.enter(game.frog, game.leaf, 99), :reject) }
    wait(each(1s, 10m))
    tab.set_network(:ok)
    wait(3s)
    expect tab.has_text(css(".toast[data-kind=warning]"), "Frogs took Longest leaf from Foxes")
    expect tab.has_text(css(".toast[data-kind=success]"), "Foxes took Oldest coin")

    fresh = game.fox.open_tab("/hunts/{game.hunt.id}/teams")
    wait(3s)
    expect fresh.count(css(".toast")) == 0
  })
}

// There are more items than the page shows toasts at once.
type ItemIndex = Int where 0 <= it < 6
type Turn = foxes_take | frogs_take | holder_struck | holder_measured | claim_rejected

// A test's own lists are mostly too short to push a ruling out of the headlines.
fn draw_turns(edit rng: Rng, most: Size) -> List<(ItemIndex, Turn)> {
  List.filled_by(
    rng.below(most + 1),
    _ => (ItemIndex(rng.below(6)), Turn.all[rng.below(Turn.all.size)]),
  )
}

fn held_by_foxes(game: Game) -> List<Bool> {
  game.fox.send(Server.board.show(game.hunt.id)).items.map(it => it.holder?.team.name == "Foxes")
}

fn take_turn(game: Game, at: ItemIndex, turn: Turn) {
  item = copy game.fox.send(Server.board.show(game.hunt.id)).items[at]
  step: Figure = if item.details.direction is :high { 1 } else { -1 }
  better = Figure((item.holder?.figure else 0) + step)
  match turn {
    :foxes_take => game.rule(game.enter(game.fox, item.id, better), :accept)
    :frogs_take => game.rule(game.enter(game.frog, item.id, better), :accept)
    :holder_struck => if item.holder is some(find) { game.rule(find.state, :strike) }
    :holder_measured => if item.holder is some(find) {
      game.measure(find.state, Figure(find.figure - step * 2))
    }
    :claim_rejected => game.rule(game.enter(game.frog, item.id, better), :reject)
  }
}

// The board says which items the foxes won or lost, and the notices have to agree.
fn check_notices(before_opening: [(ItemIndex, Turn)], while_offline: [(ItemIndex, Turn)]) {
  play(() => {
    game = new_game()
    for n in 2..6 { _ = game.hunt.add_item(ItemDetails { name: "Item {n}" }) }
    for (at, turn) in before_opening { take_turn(game, at, turn) }
    tab = game.fox.open_tab("/hunts/{game.hunt.id}/teams")
    tab.set_network(:offline)
    var changed = Set<Int>()
    for (at, turn) in while_offline {
      was_held = held_by_foxes(game)[at]
      take_turn(game, at, turn)
      if held_by_foxes(game)[at] != was_held { _ = changed.add(at) }
    }

    wait(3s)
    tab.set_network(:ok)
    wait(3s)
    (notices, wins) = (tab.texts(css(".toast")), tab.texts(css(".toast[data-kind=success]")))
    for at, item in game.fox.send(Server.items.list(game.hunt.id)) {
      // The newest notice comes first.
      last_word = notices.first_where(notice => notice.contains(item.details.name))
      expect (last_word is not none) == changed.has(at)
      if last_word is some(notice) { expect wins.has(notice) == held_by_foxes(game)[at] }
    }
  })
}

test "a page that reconnects tells of just the items that were won or lost, and rightly" (seed: u32)
    with test_tabs {
  set_time_limit(3m)
  var rng = random.new(seed)
  before_opening = draw_turns(edit rng, 10)
  check_notices(before_opening, draw_turns(edit rng, 30))
}

test "no win is crowded out by the others" with test_tabs {
  check_notices([], List.filled_by(6, at => (ItemIndex(at), Turn.foxes_take)))
}

test "several wins share a notice, and a new team's old news isn't told" with test_tabs {
  play(() => {
    game = new_game()
    (hunt, teams) = (copy game.hunt, "/hunts/{game.hunt.id}/teams")
    (anns, bos) = (game.fox.open_tab(teams), game.frog.open_tab(teams))
    anns.hide()
    game.rule(game.enter(game.fox, game.leaf, 30), :accept)
    game.rule(game.enter(game.fox, game.coin, 1974), :accept)
    wait(1m)
    hunt.host.send(hunt.assigning(game.frog, hunt.team_of(game.fox)))
    game.rule(game.enter(game.fox, game.leaf, 99), :reject)
    anns.show()
    wait(3s)
    expect anns.texts(css(".toast")) == ["Foxes won Longest leaf and Oldest coin. ×"]
    expect bos.count(css(".toast")) == 0
  })
}
