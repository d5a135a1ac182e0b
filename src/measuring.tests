// A judge measures a claim. Hana hosts and judges, and Jo judges.
import calls { Seen }
import tasks
import server/scenarios { TestClient }
import ./board
import ./finds
import ./main { play }
import ./roster
import ./scenes { Game, new_game }
import ./shown_finds { FindState }

with scenarios

// Each team and its points, with the leader first.
fn totals(game: Game) -> List<Text> {
  game.fox.send(Server.board.show(game.hunt.id)).standings.map(it => "{it.team.name} {it.points}")
}

test "a claim that's measured level with the holder wins if it was entered first" {
  play(() => {
    game = new_game()
    early_frogs = if each(false, true) {
      some(game.enter(game.frog, game.coin, 1968))
    } else {
      none
    }

    foxes = game.enter(game.fox, game.coin, 1970)
    game.rule(early_frogs else game.enter(game.frog, game.coin, 1968), :accept)
    expect game.fox.send(Server.board.show(game.hunt.id)).items[1].challengers == []
    game.hunt.add_judge("jo").send(game.measuring(foxes, 1968))
    expect totals(game)
      == if early_frogs is none { ["Foxes 25", "Frogs 0"] } else { ["Frogs 25", "Foxes 0"] }
  })
}

// This can send what isn't a Figure, and returns the reply's status.
fn measure_by_hand(game: Game, judge: TestClient, find: FindState, figure: Str) -> Int {
  FindState { item_id, number, status, ruled_at, ruling_number } = game.shown(find).state
  (some(at), some(ruling)) = (ruled_at, ruling_number) else panic("it has been ruled on")
  body = """
    \{"hunt_id": "{game.hunt.id}", "figure": {figure}, "reason": "", "seen": \{
      "item_id": "{item_id}", "number": {number}, "status": "{status.name}",
      "ruled_at": "{at}", "ruling_number": {ruling}}}
    """

  judge.post("/_calls/judging/measure", body).status()
}

test "a measurement is refused just as any ruling is, and then adds nothing to a history" {
  play(() => {
    game = new_game()
    (hunt, hana, jo) = (copy game.hunt, copy game.hunt.host, game.hunt.add_judge("jo"))
    (find, gone) = (game.enter(game.fox, game.leaf, 34), game.enter(game.fox, game.leaf, 35))
    foxes = hunt.team_of(game.fox)
    game.fox.send(Server.finds.withdraw(hunt.id, Seen.of(gone)))
    game.rule(find, :accept)
    hana.send(Server.roster.set_judge(hunt.id, hunt.id_of(game.fox), true))
    before = [game.history(find), game.history(gone)]

    measuring = game.measuring(find, 33.2)
    expect game.fox.send(measuring) fails e
      and e.message == "You can't rule on your own team's find."
    hana.send(hunt.assigning(game.fox, hunt.team_of(game.frog)))
    expect game.fox.send(measuring) fails e and e.message.starts_with("You've played for that team")
    expect game.frog.send(measuring) fails e and e.message == "Only a judge can rule on a claim."
    expect jo.send(game.measuring(gone, 33.2)) fails e
      and e.message == "You can't measure a claim that's withdrawn."

    for figure in ["33.2001", "1000000000", "-1000000000"] {
      expect measure_by_hand(game, jo, find, figure) == 400
    }

    expect [game.history(find), game.history(gone)] == before
    expect measure_by_hand(game, jo, find, "33.2") == 200
    expect hana.send(hunt.assigning(jo, foxes)) fails e
      and e.message == "A judge who has ruled on a team's finds can't join that team."

    hunt.stop()
    hunt.finish()
    expect jo.send(game.measuring(find, 33)) fails e and e.message == "The results are final."
    expect game.shown(find).measurement == "33.2 cm" and game.history(find).rulings.size == 2
  })
}

test "when three judges act on an accepted claim at once, just one succeeds" {
  play(() => {
    game = new_game()
    find = game.enter(game.fox, game.leaf, 34)
    game.rule(find, :accept)
    racers = [
      game.hunt.host.new_call(game.measuring(find, 33.5)),
      game.hunt.add_judge("jo").new_call(game.measuring(find, 33.2)),
      game.hunt.add_judge("kit").new_call(game.ruling(find, :strike)),
    ]

    simulate(only: [], () => {
      worked = tasks.map_index(3, i => racers[i].send().status() == 200)
      shown = game.shown(find)
      expect worked == [shown.figure == 33.5, shown.figure == 33.2, shown.state.status is :struck]
      expect worked.count(it => it) == 1 and game.history(find).rulings.size == 2
    })
  })
}
