// Plays whole games against the real server, and compares its board with a plain model's.
import calls { Seen }
import server/scenarios { kill, start }
import ../share/figures { Figure }
import ../share/terms { Status, Verdict }
import ./board
import ./finds
import ./main { play }
import ./scenes { Game, new_game }
import ./shown_finds { FindState }
import ./news

with scenarios

// There are few figures, so that ties are common.
type SmallFigure = Int where -1 <= it <= 2

type Step =
  | enter(by_fox: Bool, is_leaf: Bool, figure: SmallFigure)
  | rule(pick: u8, verdict: Verdict)
  | withdraw(pick: u8)

type Steps = List<Step> where it.size <= 25

data ModelFind {
  state: FindState,
  by_fox: Bool,
  is_leaf: Bool,
  figure: Int,
  status: Status = :waiting,
}

// Goes through the finds as they were entered. Only a strictly better one takes over.
fn model_holder(model: [ModelFind], is_leaf: Bool) -> ModelFind? {
  var holder: ModelFind? = none
  for find in model {
    if find.is_leaf != is_leaf or find.status is not :accepted { continue }
    to_beat = holder?.figure else if is_leaf { -99 } else { 99 }
    is_better = if is_leaf { find.figure > to_beat } else { find.figure < to_beat }
    if is_better { holder = copy find }
  }

  holder
}

// Tries accepting each waiting find, and sees whether the item changes hands.
fn model_challengers(model: [ModelFind], is_leaf: Bool) -> List<Int> {
  var numbers = List<Int>()
  for i, find in model {
    if find.status is not :waiting { continue }
    var tried: List<ModelFind> = model
    tried[i].status = :accepted
    if model_holder(tried, is_leaf)?.by_fox != model_holder(model, is_leaf)?.by_fox {
      numbers.push(i + 1)
    }
  }

  numbers
}

fn model_total(model: [ModelFind], by_fox: Bool) -> Int {
  leaf_points = if model_holder(model, true)?.by_fox == by_fox { 10 } else { 0 }
  coin_points = if model_holder(model, false)?.by_fox == by_fox { 25 } else { 0 }
  leaf_points + coin_points
}

table model_ruling(status: Status, verdict: Verdict) -> Status? {
  :waiting             | :accept    => :accepted
  :waiting             | :reject    => :rejected
  :accepted            | :strike    => :struck
  :rejected or :struck | :reinstate => :accepted
  _                    | _          => none
}

fn enter(
  game: Game,
  edit model: List<ModelFind>,
  by_fox: Bool,
  is_leaf: Bool,
  figure: SmallFigure,
) {
  player = if by_fox { game.fox } else { game.frog }
  item_id = if is_leaf { game.leaf } else { game.coin }
  waiting =
    model.filter(it => (it.by_fox, it.is_leaf) == (by_fox, is_leaf) and it.status is :waiting)
  if waiting.size == 3 or waiting.any(it => it.figure == figure) {
    expect game.enter(player, item_id, Figure(figure)) fails e and e.kind is :invalid
  } else {
    model.push(ModelFind {
      state: game.enter(player, item_id, Figure(figure)),
      by_fox,
      is_leaf,
      figure,
    })
  }
}

fn rule(game: Game, edit find: ModelFind, verdict: Verdict) {
  if model_ruling(find.status, verdict) is some(status) {
    game.rule(find.state, verdict)
    find.status = status
  } else {
    expect game.rule(find.state, verdict) fails e and e.kind is :invalid
  }
}

// It's always a fox who tries this.
fn withdraw(game: Game, edit find: ModelFind) {
  call = Server.finds.withdraw(game.hunt.id, Seen.of(game.shown(find.state).state))
  if find.by_fox and find.status is :waiting {
    game.fox.send(call)
    find.status = :withdrawn
  } else {
    expect game.fox.send(call) fails e and e.kind is :forbidden
  }
}

fn compare(game: Game, model: [ModelFind]) {
  shown = game.frog.send(Server.board.show(game.hunt.id))
  for item in shown.items {
    is_leaf = item.id == game.leaf
    expect item.holder?.number == model_holder(model, is_leaf)?.state.number
    expect item.challengers.map(it => it.number).sorted() == model_challengers(model, is_leaf)
  }

  for row in shown.standings {
    expect row.points == model_total(model, row.team.name == "Foxes")
  }
}

test "the board matches a plain model after every step, and after a restart" (steps: Steps) {
  set_time_limit(5m)
  play(() => {
    game = new_game()
    var model = List<ModelFind>()
    for is_leaf in [true, false] {
      for by_fox in [true, false] { enter(game, edit model, by_fox, is_leaf, 0) }
    }

    for step in steps {
      count = model.size
      match step {
        :enter(by_fox, is_leaf, figure) => enter(game, edit model, by_fox, is_leaf, figure)
        :rule(pick, verdict) => rule(game, edit model[Int(pick) % count], verdict)
        :withdraw(pick) => withdraw(game, edit model[Int(pick) % count])
      }

      compare(game, model)
    }

    kill()
    start([])
    compare(game, model)
  })
}

test "a ruling is saved whole and once, even if the server crashes or its disk fails" {
  set_time_limit(5m)
  play(() => {
    game = new_game()
    accepting = game.ruling(game.enter(game.fox, game.leaf, 12), :accept)
    same_call = game.hunt.host.with_header("idempotency-key", "first-ruling")
    _ = simulate(() => same_call.post_call(accepting))
    same_call.send(accepting)
    expect game.fox.send(Server.board.show(game.hunt.id)).standings[0].points == 10
    expect game.fox.send(Server.news.latest(game.hunt.id)).size == 1
  })
}
