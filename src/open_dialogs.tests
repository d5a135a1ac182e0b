// Other people's changes move rows, and take them off the screen. A dialog that was opened from one
// has to stay, and then act on what it was opened for.
import calls { Seen }
import test_tabs { css }
import server/scenarios { wait }
import ../share/terms { Status }
import ./finds
import ./main { play }
import ./roster
import ./scenes { Game, new_game }
import ./shown_finds { FindState, ShownRuling }
import ./invitations

with scenarios, test_tabs

type Screen = desk | claims | item

table Form | label: Str | status: Status {
  reject   | "Reject"   | :rejected
  strike   | "Strike"   | :struck
  measure  | "Measure"  | :accepted
}

// What can happen to a claim that has just been entered.
type Fate = accepted | rejected | struck | withdrawn

fn add_leaf(game: Game, fate: Fate) {
  wait(1s)
  find = game.enter(game.frog, game.leaf, 20)
  match fate {
    :accepted | :struck => game.rule(find, :accept)
    :rejected => game.rule(find, :reject)
    :withdrawn => game.frog.send(Server.finds.withdraw(game.hunt.id, Seen.of(find)))
  }

  if fate is :struck { game.rule(find, :strike) }
}

// The oldest comes first.
fn states(game: Game) -> List<FindState> {
  game.fox.send(Server.finds.list(game.hunt.id)).reversed().map(find => copy find.state)
}

type RulingCount = Int where 0 <= it <= 2
type Fates = List<Fate> where it.size <= 30

test "a reason form keeps its text, and rules on its own claim unless someone else has" (
  screen: Screen,
  form: Form,
  others: Fates,
  rival_rulings: RulingCount,
) {
  set_time_limit(3m)
  play(() => {
    game = new_game()
    (find, jo) = (game.enter(game.fox, game.leaf, 12), game.hunt.add_judge("jo"))
    if form is :strike { game.rule(find, :accept) }
    tab = jo.open_tab(match screen {
      :desk => "/hunts/{game.hunt.id}/judge"
      :claims => "/hunts/{game.hunt.id}/claims"
      :item => "/hunts/{game.hunt.id}/items/{game.leaf}"
    })

    if screen is :claims { tab.type("Rows per page", "10") }
    tab.click("{form.label} #1")
    tab.type("Reason", "Taped")
    if form is :measure { tab.type("Measurement (cm)", "11") }
    for fate in others { add_leaf(game, fate) }
    for _ in 0..rival_rulings {
      wait(1s)
      game.rule(find, game.shown(find).verdicts[0])
    }

    wait(5s)
    expect tab.value("Reason") == "Taped"
    before = states(game)
    tab.click("{form.label} it")
    if rival_rulings > 0 {
      expect states(game) == before
      expect tab.has_text(css("dialog"), "This claim is now {before[0].status.name}.")
    } else {
      expect states(game)[0].status == form.status and states(game)[1..] == before[1..]
      expect game.shown(find).ruling
        == ShownRuling { judge: "jo", reason: "Taped", is_measurement: form is :measure }
      expect game.shown(find).figure == if form is :measure { 11 } else { 12 }
      expect tab.count(css("dialog")) == 0
    }
  })
}

// Hana accepts this many more of the foxes' leaves.
fn accept_leaves(game: Game, count: Size) -> List<FindState> {
  List.filled_by(count, _ => {
    find = game.enter(game.fox, game.leaf, 12)
    game.rule(find, :accept)
    wait(1s)
    find
  })
}

test "a reason form outlasts its row in the latest rulings" {
  play(() => {
    game = new_game()
    first = accept_leaves(game, 10)[0]
    tab = game.hunt.add_judge("jo").open_tab("/hunts/{game.hunt.id}/judge")
    tab.click("Strike #1")
    tab.type("Reason", "Two leaves taped")
    _ = accept_leaves(game, 1)
    wait(5s)
    expect tab.is_visible("Strike claim #1?") and tab.value("Reason") == "Two leaves taped"

    if each(false, true) {
      game.rule(first, :strike)
      wait(5s)
      tab.click("Strike it")
      expect tab.has_text(css("dialog"), "Someone got there first. This claim is now struck.")
      expect game.shown(first).ruling == ShownRuling { judge: "hana", reason: "" }
    } else {
      tab.click("Strike it")
      expect game.shown(first).ruling == ShownRuling { judge: "jo", reason: "Two leaves taped" }
    }

    listed = game.fox.send(Server.finds.list(game.hunt.id))
    expect listed.filter(it => it.state.status is :struck).map(it => it.number) == [1]
  })
}

test "the question before a withdrawal outlasts its row in the table" {
  play(() => {
    game = new_game()
    find = game.enter(game.fox, game.leaf, 12)
    tab = game.fox.open_tab("/hunts/{game.hunt.id}/claims")
    tab.type("Rows per page", "10")
    tab.click("Withdraw #1")
    for _ in 0..10 { add_leaf(game, :rejected) }
    wait(5s)
    tab.click("Withdraw it")
    expect game.shown(find).withdrawn_by == "ann"
  })
}

test "the question before a removal stays, even if that person goes or comes back" {
  play(() => {
    game = new_game()
    hunt = copy game.hunt
    tab = hunt.host.open_tab("/hunts/{hunt.id}/teams")
    if each(false, true) {
      tab.click("Manage ann")
      tab.click("Remove from the hunt")
      game.fox.send(Server.roster.leave(hunt.id))
    } else {
      game.fox.send(Server.roster.leave(hunt.id))
      wait(5s)
      tab.click("Remove ann from the hunt")
      _ = game.fox.send(Server.invitations.accept(hunt.overview().code))
    }

    wait(5s)
    tab.click("Remove them")
    expect hunt.host.send(Server.roster.list(hunt.id)).removed.map(it => copy it.name) == ["ann"]
  })
}
