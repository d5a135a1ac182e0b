import calls { Seen }
import test_tabs { BrowserTab, css }
import server/backend { Now, fake_user }
import server/scenarios { kill, start, wait }
import ../share/figures
import ./account { joined }
import ./board
import ./finds
import ./judging
import ./main { play }
import ./news
import ./parks { old_park }
import ./roster
import ./scenes { new_game, unbroken }

with scenarios

fn lines_of(history: History) -> List<Text> {
  history.rulings.map(it => match it.judgment {
    :verdict(verdict) => "{verdict.name} by {it.judge}: {it.reason}"
    :measurement(figure) => "{figures.measurement(figure, "cm")} by {it.judge}: {it.reason}"
  })
}

test "a history has each of its own claim's rulings, in order, even if the clock goes back" {
  play(() => {
    game = new_game()
    jo = game.hunt.add_judge("jo")
    (oak, fern) = (game.enter(game.fox, game.leaf, 34), game.enter(game.frog, game.leaf, 33))
    expect game.history(oak).rulings == []
    jo.send(game.ruling(oak, :reject, reason: "Not a leaf"))
    game.rule(fern, :accept)
    kill()
    scenarios.move_clock(-1h)
    start([])
    game.rule(oak, :reinstate)
    wait(1m)
    game.rule(oak, :strike, reason: "Taped")
    expect lines_of(game.history(oak))
      == ["reject by jo: Not a leaf", "reinstate by hana: ", "strike by hana: Taped"]
    expect lines_of(game.history(fern)) == ["accept by hana: "]

    times = game.history(oak).rulings.map(it => it.at)
    expect times[1] < times[0] - 59m and times[2] >= times[1] + 1m
  })
}

test "only people in a hunt can open a history, and they can once the results are final" {
  play(() => {
    game = new_game()
    (hunt, watcher) = (copy game.hunt, game.hunt.add_person("wes"))
    find = game.enter(game.fox, game.leaf, 34)
    game.rule(find, :accept)
    hunt.stop()
    hunt.finish()
    opening = Server.history.show(hunt.id, game.leaf, find.number)
    expect lines_of(watcher.send(opening)) == ["accept by hana: "]
    expect watcher.send(Server.history.show(hunt.id, game.coin, find.number)) fails e
      and e.message == "That claim isn't in this hunt."

    watcher.send(Server.roster.leave(hunt.id))
    for outsider in [watcher, joined("mal")] {
      expect outsider.send(opening) fails e and e.message.starts_with("You aren't in this hunt.")
    }
  })
}

// ## Through the page

fn steps_on(tab: BrowserTab) -> List<Text> {
  wait(3s)
  tab.texts(css(".history :is(strong, p)"))
}

test "a history opens from the item or the table, and keeps up with new rulings" with test_tabs {
  play(() => {
    game = new_game()
    _ = game.enter(game.frog, game.leaf, 33)
    find = game.enter(game.fox, game.leaf, 34)
    screen: Text = each("claims", "items/{game.leaf}")
    tab = game.frog.open_tab("/hunts/{game.hunt.id}/{screen}")
    tab.click("History of #2")
    expect steps_on(tab) == ["Entered as 34 cm by ann"]

    wait(5m)
    game.rule(find, :reject, reason: "That's grass")
    game.rule(find, :reinstate)
    expect steps_on(tab)
      == ["Entered as 34 cm by ann", "Rejected by hana", "“That's grass”", "Reinstated by hana"]
    times = tab.texts(css(".history small"))
    expect times[0].starts_with("Mar 1, 2027, 9:00:") and times[1].starts_with("Mar 1, 2027, 9:05:")
  })
}

test "a history ends with who withdrew the claim" with test_tabs {
  play(() => {
    game = new_game()
    (hunt, cy) = (copy game.hunt, game.hunt.add_person("cy"))
    hunt.host.send(hunt.assigning(cy, hunt.team_of(game.fox)))
    cy.send(Server.finds.withdraw(hunt.id, Seen.of(game.enter(game.fox, game.leaf, 34))))
    tab = game.frog.open_tab("/hunts/{hunt.id}/items/{game.leaf}")
    tab.click("History of #1")
    expect steps_on(tab) == ["Entered as 34 cm by ann", "Withdrawn by cy"]
  })
}

// ## Claims from before histories

fn old_leaf(db: State) -> History { show(fake_user("ann"), db, "park", "leaf", 1) }

test "an old claim's history keeps its one reason, through later rulings" {
  var db = old_park()
  old_lines: List<Text> = ["accept by hana: ", "strike by jo: Two leaves taped"]
  expect lines_of(old_leaf(db)) == old_lines
  for verdict in [Verdict.reinstate, :strike] {
    seen = Seen.of(old_leaf(db).find.state)
    judging.rule(fake_user("hana"), edit db, Now(Moment.epoch()), "park", seen, verdict, "")
  }

  expect lines_of(old_leaf(db)) == old_lines + ["reinstate by hana: ", "strike by hana: "]
}

test "an old claim that was struck can be measured, and its old news stays as it was" {
  var db = old_park()
  hana = fake_user("hana")
  expect board.show(hana, db, "park").items[0].holder is none
  seen = Seen.of(old_leaf(db).find.state)
  judging.measure(hana, edit db, Now(Moment.epoch()), "park", seen, 17, "")
  expect board.show(hana, db, "park").items[0].holder is some(held)
    and (held.team.id, held.measurement, held.entered_as, held.author)
      == ("foxes", unbroken("17 cm"), some(unbroken("34 cm")), "ann")
  expect lines_of(old_leaf(db))
    == ["accept by hana: ", "strike by jo: Two leaves taped", unbroken("17 cm by hana: ")]
  expect news.latest(hana, db, "park").map(it => copy it.text)
    == [
      "A claim from Foxes was measured at 17 cm, so Leaf went to Foxes.",
      "34 cm from Foxes was struck, which left Leaf unclaimed.",
      "Foxes took Leaf with 34 cm.",
    ].map(unbroken)
}
