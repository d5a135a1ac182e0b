// A judge measures a claim. Hana hosts and judges, and Jo judges.
import calls { Seen }
import tasks
import test_tabs { BrowserTab, css }
import server/scenarios { TestClient, kill, start, wait }
import ./account { joined }
import ./board
import ./finds
import ./main { play }
import ./roster
import ./scenes { Game, leaf_on, new_game, unbroken }
import ./shown_finds { FindState }

with scenarios

test "a claim that's measured level with the holder wins if it was entered first" {
  play(() => {
    game = new_game()
    early_frogs = if each(false, true) {
      some(game.enter(game.frog, game.coin, 1968))
    } else {
      none
    }

    foxes = game.enter(game.fox, game.coin, 1970)
    game.rule(early_frogs else game.enter(game.frog, game.coin, 1968), :accept)
    expect game.fox.send(Server.board.show(game.hunt.id)).items[1].challengers == []
    game.hunt.add_judge("jo").send(game.measuring(foxes, 1968))
    expect game.hunt.totals()
      == if early_frogs is none { ["Foxes 25", "Frogs 0"] } else { ["Frogs 25", "Foxes 0"] }
  })
}

// This can send what isn't a Figure, and returns the reply's status.
fn measure_by_hand(game: Game, judge: TestClient, find: FindState, figure: Str) -> Int {
  FindState { item_id, number, status, ruled_at, ruling_number } = game.shown(find).state
  (some(at), some(ruling)) = (ruled_at, ruling_number) else panic("it has been ruled on")
  body = """
    \{"hunt_id": "{game.hunt.id}", "figure": {figure}, "reason": "", "seen": \{
      "item_id": "{item_id}", "number": {number}, "status": "{status.name}",
      "ruled_at": "{at}", "ruling_number": {ruling}}}
    """

  judge.post("/_calls/judging/measure", body).status()
}

test "a measurement is refused just as any ruling is, and then adds nothing to a history" {
  play(() => {
    game = new_game()
    (hunt, hana, jo) = (copy game.hunt, copy game.hunt.host, game.hunt.add_judge("jo"))
    (find, gone) = (game.enter(game.fox, game.leaf, 34), game.enter(game.fox, game.leaf, 35))
    foxes = hunt.team_of(game.fox)
    game.fox.send(Server.finds.withdraw(hunt.id, Seen.of(gone)))
    game.rule(find, :accept)
    hana.send(Server.roster.set_judge(hunt.id, hunt.id_of(game.fox), true))
    before = [game.history(find), game.history(gone)]

    measuring = game.measuring(find, 33.2)
    expect game.fox.send(measuring) fails e
      and e.message == "You can't rule on your own team's find."
    hana.send(hunt.assigning_judge(game.fox, hunt.team_of(game.frog)))
    expect game.fox.send(measuring) fails e and e.message.starts_with("You've played for that team")
    expect game.frog.send(measuring) fails e and e.message == "Only a judge can rule on a claim."
    expect jo.send(game.measuring(gone, 33.2)) fails e
      and e.message == "You can't measure a claim that's withdrawn."

    for figure in ["33.2001", "1000000000", "-1000000000"] {
      expect measure_by_hand(game, jo, find, figure) == 400
    }

    expect [game.history(find), game.history(gone)] == before
    expect measure_by_hand(game, jo, find, "33.2") == 200
    expect hana.send(hunt.assigning_judge(jo, foxes)) fails e
      and e.message == "A judge who has ruled on a team's finds can't join that team."

    hunt.stop()
    hunt.finish()
    expect jo.send(game.measuring(find, 33)) fails e and e.message == "The results are final."
    expect game.shown(find).measurement == unbroken("33.2 cm")
      and game.history(find).rulings.size == 2
  })
}

test "when three judges act on an accepted claim at once, just one succeeds" {
  play(() => {
    game = new_game()
    find = game.enter(game.fox, game.leaf, 34)
    game.rule(find, :accept)
    racers = [
      game.hunt.host.new_call(game.measuring(find, 33.5)),
      game.hunt.add_judge("jo").new_call(game.measuring(find, 33.2)),
      game.hunt.add_judge("kit").new_call(game.ruling(find, :strike)),
    ]

    simulate(only: [], () => {
      worked = tasks.map_index(3, i => racers[i].send().status() == 200)
      shown = game.shown(find)
      expect worked == [shown.figure == 33.5, shown.figure == 33.2, shown.state.status is :struck]
      expect worked.count(it => it) == 1 and game.history(find).rulings.size == 2
    })
  })
}

// ## What everyone then sees

test "a claim that's measured after time's up takes the item, or else stands in line"
    with test_tabs {
  play(() => {
    game = new_game()
    game.rule(game.enter(game.frog, game.leaf, 33), :accept)
    (find, jo) = (game.enter(game.fox, game.leaf, 34), game.hunt.add_judge("jo"))
    game.hunt.stop()
    (anns, bos) =
      (game.fox.open_tab("/hunts/{game.hunt.id}"), game.frog.open_tab("/hunts/{game.hunt.id}"))
    if each(true, false) {
      jo.send(game.measuring(find, 33.2))
      expect leaf_on(anns) == ["33.2 cm", "entered as 34 cm", "Foxes"]
      expect game.hunt.totals() == ["Foxes 10", "Frogs 0"]
    } else {
      jo.send(game.measuring(find, 32.5))
      expect leaf_on(anns) == ["33 cm", "Frogs"] and game.shown(find).state.status is :accepted
      expect anns.count(css(".toast")) == 0 and bos.count(css(".toast")) == 0
    }
  })
}

test "a holder that's measured short loses the item, and every screen says so" with test_tabs {
  play(() => {
    game = new_game()
    (hunt, board) = (copy game.hunt, "/hunts/{game.hunt.id}")
    (cy, jo) = (hunt.add_player("cy", "Bees", :bee), hunt.add_judge("jo"))
    find = game.enter(game.fox, game.leaf, 34)
    game.rule(find, :accept)
    game.rule(game.enter(game.frog, game.leaf, 33), :accept)
    game.rule(game.enter(cy, game.leaf, 32), :accept)
    _ = game.enter(cy, game.leaf, 33.5)
    (anns, bos) = (game.fox.open_tab(board), game.frog.open_tab(board))
    expect leaf_on(anns) == ["34 cm", "Foxes"]

    jo.send(game.measuring(find, 31))
    expect leaf_on(anns)
      == ["33 cm", "Frogs", "Lead at risk. 33.5 cm from Bees is waiting for a judge."]
    expect bos.has_text(css(".standings .own"), "10 at risk")
    line = "A claim from Foxes was measured at 31 cm, so Longest leaf went to Frogs."
    expect anns.has_text(css(".toast[data-kind=warning]"), unbroken(line))
    expect bos.has_text(css(".toast[data-kind=success]"), unbroken(line))
    headlines = anns.texts(css(".headline"))
    expect headlines[0] == line and headlines[3] == "Foxes took Longest leaf with 34 cm."

    anns.click("Longest leaf")
    expect anns.texts(css(".result > div"))
      == ["33.5 cm", "33 cm", "32 cm", "31 cm entered as 34 cm"]
    expect anns.texts(css(".ends span")) == ["31 cm", "33.5 cm"]
    expect anns.attribute(css(".marker[data-tip^='32']"), "style") is some(style)
      and style.contains("40%")
    anns.click("Claims")
    expect anns.has_text(css("tbody tr:last-child"), unbroken("31 cm, entered as 34 cm"))
    expect anns.is_visible("Measured by jo")

    desk = jo.open_tab("{board}/judge")
    expect desk.has_text(
      css("section li:first-child"),
      unbroken("31 cm, entered as 34 cm, from Foxes"),
    )
    jo.send(game.measuring(find, 33.2))
    wait(3s)
    expect desk.is_visible(
      unbroken("It would take the lead from Foxes (33.2 cm, entered as 34 cm).")
    )
  })
}

test "a measurement outlasts a strike, and the history tells it all" with test_tabs {
  play(() => {
    game = new_game()
    (hunt, jo) = (copy game.hunt, game.hunt.add_judge("jo"))
    game.rule(game.enter(game.frog, game.leaf, 33), :accept)
    (find, tab) = (game.enter(game.fox, game.leaf, 34), game.frog.open_tab("/hunts/{hunt.id}"))
    jo.send(game.measuring(find, 33.2, reason: "Stalk doesn't count"))
    game.rule(find, :strike, reason: "Two leaves taped")
    expect leaf_on(tab) == ["33 cm", "Frogs"]
    jo.send(game.ruling(find, :reinstate))
    expect leaf_on(tab) == ["33.2 cm", "entered as 34 cm", "Foxes"]
    game.measure(find, 34)
    expect leaf_on(tab) == ["34 cm", "Foxes"]

    tab.click("Longest leaf")
    tab.click("History of #2")
    for _ in 0..2 {
      expect tab.texts(css(".history :is(strong, p)")) == [
        "Entered as 34 cm by ann",
        "Measured at 33.2 cm by jo", "“Stalk doesn't count”",
        "Struck by hana", "“Two leaves taped”",
        "Reinstated by jo",
        "Measured at 34 cm by hana",
      ]

      kill()
      start([])
      tab.reload()
    }

    outside = joined("mal").open_tab(tab.address())
    expect outside.has_text(css("h1"), "You aren't in this hunt.")
      and not outside.screen().contains("cm")
  })
}
