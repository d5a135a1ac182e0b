import tasks
import server/scenarios { kill, start, wait }
import ./items { ItemDetails }
import ./main { play }
import ./scenes { leaf, new_game }

with scenarios

test "a find needs a team, and has to arrive before time's up, even across a restart" {
  play(() => {
    game = new_game()
    expect game.enter(game.hunt.host, game.leaf, 5) fails e and e.message == "Join a team first."
    game.hunt.start(minutes: 10)
    wait(599s)
    _ = game.enter(game.fox, game.leaf, 5)
    kill()
    wait(1s)
    start([])
    expect game.enter(game.fox, game.leaf, 6) fails e and e.message.starts_with("Time's up")
  })
}

test "finds that arrive together each get a number of their own" {
  play(() => {
    game = new_game()
    simulate(only: [], () => {
      entries = [
        (copy game.fox, copy game.leaf),
        (copy game.frog, copy game.leaf),
        (copy game.frog, copy game.coin),
      ]
      numbers = tasks.map_index(3, i => game.enter(entries[i].0, entries[i].1, 5).number)
      expect numbers.sorted() == [1, 2, 3]
    })
  })
}

test "a team has at most three different finds waiting for an item, and may withdraw its own" {
  play(() => {
    game = new_game()
    first = game.enter(game.fox, game.leaf, 1)
    expect game.enter(game.fox, game.leaf, 1) fails e and e.message.contains("already has a claim")
    _ = (game.enter(game.fox, game.leaf, 2), game.enter(game.fox, game.leaf, 3))
    expect game.enter(game.fox, game.leaf, 4) fails e and e.message.contains("Withdraw one")
    _ = (game.enter(game.fox, game.coin, 4), game.enter(game.frog, game.leaf, 1))

    withdrawing = Server.finds.withdraw(game.hunt.id, Seen.of(first))
    expect game.frog.send(withdrawing) fails e and e.message == "That isn't your team's claim."
    game.fox.send(withdrawing)
    expect game.fox.send(withdrawing) fails e and e.message == "That claim is no longer waiting."
    _ = game.enter(game.fox, game.leaf, 4)
  })
}

test "a find is refused if the item's unit has changed since the team saw it" {
  play(() => {
    game = new_game()
    seen = Seen.of(game.hunt.item(game.leaf))
    change = calls.Edit.of(leaf, ItemDetails { ..leaf, unit: "mm" })
    _ = game.hunt.host.send(Server.items.update(game.hunt.id, game.leaf, change))
    expect game.fox.send(Server.finds.enter(game.hunt.id, seen, "Oak", 12)) fails e
      and e.code == "changed_elsewhere"
  })
}

test "a waiting find fixes its item's scoring, and holds up the results" {
  play(() => {
    game = new_game()
    (hunt, _) = (copy game.hunt, game.enter(game.fox, game.leaf, 12))
    rescoring = calls.Edit.of(leaf, ItemDetails { ..leaf, direction: :low })
    expect hunt.host.send(Server.items.update(hunt.id, game.leaf, rescoring)) fails e
      and e.message.contains("has claims")
    expect hunt.host.send(Server.items.remove(hunt.id, Seen.of(hunt.item(game.leaf)))) fails e
      and e.message.contains("has claims")
    _ = hunt.host.send(Server.items.update(hunt.id, game.leaf, calls.Edit.of(leaf, ItemDetails {
      ..leaf,
      hint: "No stalk",
    })))

    hunt.stop()
    expect hunt.finish() fails e and e.message == "The judges still have 1 claim to rule on."
  })
}
