// Plays whole games against the real server, and compares all that it says with a plain model.
import calls { Seen }
import server/scenarios { TestClient, kill, start, wait }
import ../share/figures { Figure }
import ./board
import ./finds
import ./game_model { Action, Answer, Model, ModelFind, Side, Whereabouts, Who }
import ./history
import ./invitations
import ./items { ItemDetails }
import ./main { play }
import ./news
import ./random_games
import ./roster
import ./scenes { TestHunt, coin, leaf, new_game, new_hunt }
import ./shown_finds { FindState }
import ./judging
import ./stages
import ./teams
import ./hunts

with scenarios

const details: List<ItemDetails> = [leaf, coin, ItemDetails { name: "Twig" }]

// A hunt on the server, set up as a new Model is. Each list is in the order of the model's cases.
data RealHunt {
  hunt: TestHunt,
  clients: List<TestClient>,
  person_ids: List<Text>,
  team_ids: List<Text>,
  item_ids: List<Text>,
}

fn RealHunt.new() -> RealHunt {
  hunt = new_hunt()
  clients: List<TestClient> = [
    copy hunt.host,
    hunt.add_player("ann", "foxes", :fox),
    hunt.add_player("bo", "frogs", :frog),
    hunt.add_player("cy", "bees", :bee),
    hunt.add_judge("jo"),
  ]

  person_ids = clients.map(client => hunt.id_of(client))
  hunt.host.send(Server.roster.set_judge(hunt.id, person_ids[Int(Who.cy)], true))
  team_ids = clients[1..4].map(player => hunt.team_of(player))
  item_ids = details.map(item => hunt.add_item(item))
  RealHunt { hunt, clients, person_ids, team_ids, item_ids }
}

// ## Taking a step

fn RealHunt.act(self, who: Who, action: Action) -> Answer {
  @send(@clients[Int(who)], action) catch e {
    return Answer.from_name(e.kind.name) else panic("the server failed, and didn't just refuse")
  }

  :done
}

fn RealHunt.send(self, client: TestClient, action: Action) {
  id = @hunt.id
  match action {
    :enter(thing, figure) => {
      item = Seen.of(@hunt.item(@item_ids[Int(thing)]))
      _ = client.send(Server.finds.enter(id, item, "A find", Figure(figure)))
    }
    :rule(at, verdict) => client.send(Server.judging.rule(id, @seen_find(at), verdict, ""))
    :measure(at, figure) =>
      client.send(Server.judging.measure(id, @seen_find(at), Figure(figure), ""))
    :withdraw(at) => client.send(Server.finds.withdraw(id, @seen_find(at)))
    :assign(whom, side) =>
      client.send(Server.teams.assign(id, @person_ids[Int(whom)], @team_id(side)))
    :assign_after_asking(whom, side) => client.send(
      Server.teams.assign_after_asking(id, @person_ids[Int(whom)], @team_ids[Int(side)])
    )
    :set_judge(whom, is_judge) =>
      client.send(Server.roster.set_judge(id, @person_ids[Int(whom)], is_judge))
    :leave => client.send(Server.roster.leave(id))
    :come_back => _ = client.send(Server.invitations.accept(@hunt.overview().code))
    :remove(whom) => client.send(Server.roster.remove(id, @person_ids[Int(whom)]))
    :readmit(whom) => client.send(Server.roster.readmit(id, @person_ids[Int(whom)]))
    :move_last(thing) => client.send(Server.items.move(id, @item_ids[Int(thing)], none))
    :copy_list => _ = client.send(Server.hunts.create("A copy", id))
    :open(is_timed) => client.send(
      Server.stages.open(id, Seen.of(@hunt.overview().timing), if is_timed { 2 } else { none })
    )
    :remove_limit => client.send(Server.stages.remove_limit(id, Seen.of(@hunt.overview().timing)))
    :let_time_run_out => wait(2m)
    :close => client.send(Server.stages.close(id, Seen.of(@hunt.overview().timing)))
    :finish => client.send(Server.stages.finish(id, Seen.of(@hunt.overview().timing)))
  }
}

fn RealHunt.team_id(self, side: Side?) -> Text? { side.map(it => copy @team_ids[Int(it)]) }

// The oldest comes first.
fn RealHunt.finds(self) -> List<FindState> {
  @hunt.host.send(Server.finds.list(@hunt.id)).reversed().map(find => copy find.state)
}

fn RealHunt.seen_find(self, at: Int) -> Seen<FindState> { Seen.of(@finds()[at]) }

// ## Comparing

fn entered_as(find: ModelFind) -> Text? {
  if find.entered_as == find.figure { return none }
  figures.measurement(Figure(find.entered_as), if find.thing is :leaf { "cm" } else { "" })
}

fn RealHunt.compare(self, model: Model) {
  @compare_board(model)
  overview = @hunt.overview()
  expect overview.stage == model.stage
  if model.stage is :hunting {
    expect (overview.timing.ends_at is not none) == model.is_timed
  }

  expect @hunt.host.send(Server.finds.list(@hunt.id))
      .reversed()
      .map(it => (it.state.status, it.figure, copy it.entered_as))
    == model.finds.map(it => (it.status, Figure(it.figure), entered_as(it)))

  listed = @hunt.host.send(Server.roster.list(@hunt.id))
  for i, person in model.people {
    for whereabouts in Whereabouts.all {
      group = match whereabouts {
        :here => listed.people
        :left => listed.left
        :removed => listed.removed
      }

      shown = group.first_where(it => it.id == @person_ids[i])
      expect (shown is not none) == (person.whereabouts == whereabouts)
      if shown is some(it) {
        expect (it.team_id, it.is_judge) == (@team_id(person.side), person.is_judge)
      }
    }
  }
}

fn RealHunt.compare_board(self, model: Model) {
  shown = @hunt.host.send(Server.board.show(@hunt.id))
  expect shown.items.map(item => copy item.id) == model.things.map(it => copy @item_ids[Int(it)])
  for i, item in shown.items {
    expect item.holder.map(find => find.number - 1) == model.holder(model.things[i])
    expect item.challengers.map(find => find.number - 1).sorted()
      == model.challengers(model.things[i])
  }

  leaders_first = Side.all.sorted_by(side => -model.total(side))
  expect shown.standings.map(row => copy row.team.name)
    == leaders_first.map(side => Text(side.name))
  for i, row in shown.standings {
    side = leaders_first[i]
    expect (row.place, row.points) == (model.place(side), model.total(side))
    expect (row.items, row.at_risk) == (model.holdings(side).size, model.at_risk(side))
  }
}

fn RealHunt.compare_histories(self, model: Model) {
  for at, find in model.finds {
    shown = @hunt.host.send(Server.history.show(@hunt.id, @item_ids[Int(find.thing)], at + 1))
    expect find.history == shown.rulings.map(it => match it.judgment {
      :verdict(verdict) => "{it.judge}: {verdict.name}"
      :measurement(figure) => "{it.judge}: {figure.units / 1_000}"
    })
  }
}

fn RealHunt.compare_copies(self, model: Model) {
  for who in Who.all {
    host = @clients[Int(who)]
    copies = host.send(Server.hunts.mine()).reversed().filter(it => it.id != @hunt.id)
    expect copies.map(it => TestHunt { id: it.id, host }.list())
      == model.copies
        .filter(it => it.0 == who)
        .map(it => it.1.map(thing => copy details[Int(thing)]))
  }
}

// Compares the two after every step, and after a restart. Histories only grow, and copies never
// change, so those are left until the end.
fn play_both(steps: [(Who, Action)]) {
  play(() => {
    real = RealHunt()
    var model = Model {}
    for (who, action) in steps {
      expect (who, action, real.act(who, action)) == (who, action, model.act(who, action))
      real.compare(model)
    }

    kill()
    start([])
    real.compare(model)
    real.compare_histories(model)
    real.compare_copies(model)
  })
}

// ## Games

test "an item passes up through three teams and back down, while its judges change teams" {
  play_both([
    (:hana, :open(true)),
    (:ann, :enter(:leaf, 0)),
    (:bo, :enter(:leaf, 1)),
    (:cy, :enter(:leaf, 2)),
    (:cy, :rule(0, :accept)),
    (:jo, :rule(1, :accept)),
    (:cy, :rule(2, :accept)),  // It's Cy's own.
    (:hana, :assign_after_asking(:cy, :frogs)),
    (:cy, :rule(2, :accept)),                    // It was.
    (:hana, :assign_after_asking(:cy, :foxes)),  // Cy has ruled on them.
    (:jo, :rule(2, :accept)),
    (:hana, :let_time_run_out),
    (:hana, :finish),
    (:jo, :rule(2, :strike)),  // The results are final.
    (:hana, :close),
    (:jo, :rule(2, :strike)),
    (:hana, :rule(1, :strike)),
    (:cy, :rule(0, :strike)),
  ])
}

test "the server matches a plain model after every step, and after a restart" (seed: u32) {
  set_time_limit(5m)
  play_both(random_games.draw(seed))
}

test "a ruling is saved whole and once, even if the server crashes or its disk fails" {
  set_time_limit(5m)
  play(() => {
    game = new_game()
    accepting = game.ruling(game.enter(game.fox, game.leaf, 12), :accept)
    same_call = game.hunt.host.with_header("idempotency-key", "first-ruling")
    _ = simulate(() => same_call.post_call(accepting))
    same_call.send(accepting)
    expect game.fox.send(Server.board.show(game.hunt.id)).standings[0].points == 10
    expect game.fox.send(Server.news.latest(game.hunt.id)).size == 1
  })
}
