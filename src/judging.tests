import tasks
import server/scenarios { wait }
import ./account { joined }
import ./finds
import ./main { play }
import ./scenes { new_game }

with scenarios

test "only a judge rules, and not on a teammate's find" {
  play(() => {
    game = new_game()
    (hunt, find) = (copy game.hunt, game.enter(game.fox, game.leaf, 12))
    fay = hunt.add_judge("fay")
    fay.send(hunt.assigning(fay, hunt.team_of(game.fox)))

    accepting = game.ruling(find, :accept)
    expect joined("mal").send(accepting) fails e and e.kind is :not_found
    expect game.frog.send(accepting) fails e and e.message == "Only a judge can rule on a claim."
    expect fay.send(accepting) fails e and e.message == own_team
    expect fay.send(game.ruling(find, :reject)) fails e and e.message == own_team
    hunt.host.send(accepting)
    expect fay.send(game.ruling(find, :strike)) fails e and e.message == own_team
    fay.send(game.ruling(game.enter(game.frog, game.leaf, 9), :accept))
  })
}

const own_team = "You can't rule on your own team's find."

test "a judge can't rule on a team that they've left, or join one that they've ruled on" {
  play(() => {
    game = new_game()
    (hunt, hana) = (copy game.hunt, copy game.hunt.host)
    hana.send(hunt.assigning(hana, hunt.team_of(game.fox)))
    own_find = game.enter(hana, game.leaf, 12)
    hana.send(hunt.assigning(hana, none))
    expect game.shown(own_find).verdicts.is_empty()
    expect game.rule(own_find, :accept) fails e
      and e.message.starts_with("You've played for that team")

    game.rule(game.enter(game.frog, game.leaf, 9), :accept)
    expect hana.send(hunt.assigning(hana, hunt.team_of(game.frog))) fails e
      and e.message == "A judge who has ruled on a team's finds can't join that team."
  })
}

test "when two judges and the team act on a find at once, just one succeeds" {
  play(() => {
    game = new_game()
    (jo, find) = (game.hunt.add_judge("jo"), game.enter(game.fox, game.leaf, 12))
    racers = [
      game.hunt.host.new_call(game.ruling(find, :accept)),
      jo.new_call(game.ruling(find, :reject)),
      game.fox.new_call(Server.finds.withdraw(game.hunt.id, Seen.of(find))),
    ]

    simulate(only: [], () => {
      worked = tasks.map_index(3, i => racers[i].send().status() == 200)
      status = game.shown(find).state.status
      expect worked == [status is :accepted, status is :rejected, status is :withdrawn]
    })
  })
}

test "a verdict has to suit the find, and a late strike doesn't undo a reinstatement" {
  play(() => {
    game = new_game()
    find = game.enter(game.fox, game.leaf, 12)
    expect game.rule(find, :strike) fails e
      and e.message == "You can't strike a claim that's waiting."
    game.rule(find, :accept)
    late_strike = game.ruling(find, :strike)
    wait(1s)
    game.rule(find, :strike)
    game.rule(find, :reinstate)
    expect game.hunt.host.send(late_strike) fails e
      and e.message == "Someone got there first. This claim is now accepted."
  })
}

test "judging goes on after time's up, but not while the results are final" {
  play(() => {
    game = new_game()
    find = game.enter(game.fox, game.leaf, 12)
    game.hunt.stop()
    game.rule(find, :accept)
    game.hunt.finish()
    expect game.shown(find).verdicts.is_empty()
    expect game.rule(find, :strike) fails e and e.message == "The results are final."
    game.hunt.stop()
    game.rule(find, :strike)
  })
}
