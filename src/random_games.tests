// Draws games for games.tests. Steps that were drawn blindly would nearly all be refused, and the
// game would go nowhere. So most are drawn again until the model allows them.
import random { Rng }
import ../share/terms { Verdict }
import ./game_model { Action, Model, Side, SmallFigure, Thing, Who }

const steps_in_a_game = 200

pub fn draw(seed: u32) -> List<(Who, Action)> {
  var rng = random.new(seed), model = Model {}, steps = List<(Who, Action)>()
  for _ in 0..steps_in_a_game {
    (who, action) = draw_step(edit rng, model)
    _ = model.act(who, action)
    steps.push((who, action))
  }

  steps
}

type Topic =
  | entering
  | judging
  | second_thoughts
  | measuring
  | withdrawing
  | teams
  | picking
  | people
  | list
  | clock

// The more often a topic is listed, the likelier it is.
fn topics(model: Model) -> List<Topic> {
  usual: List<Topic> = match model.stage {
    :planning | :finished => [:clock]
    :hunting => [:entering, :entering, :judging, :judging]
    :judging => [:judging, :clock]
  }

  Topic.all + usual + usual + usual
}

fn draw_step(edit rng: Rng, model: Model) -> (Who, Action) {
  topic = one_of(edit rng, topics(model))

  // After the start, drawing again would leave only the host to pick a team.
  var tries_left = if topic is :picking or rng.below(4) == 0 { 0 } else { 30 }
  loop {
    who = one_of(edit rng, Who.all)
    action = draw_action(edit rng, model, topic, who)
    if tries_left == 0 or model.answer_to(who, action) is :done { return (who, action) }

    // Otherwise a judge would seldom be refused a team that they've ruled on.
    if who is :hana and action is :assign_after_asking(_, _) { return (who, action) }
    tries_left -= 1
  }
}

fn draw_action(edit rng: Rng, model: Model, topic: Topic, who: Who) -> Action {
  (whom, thing) = (one_of(edit rng, Who.all), one_of(edit rng, Thing.all))
  (side, verdict) = (one_of(edit rng, Side.all), one_of(edit rng, Verdict.all))
  figure = SmallFigure(rng.below(4) - 1)
  entering = Action.enter(thing, figure)
  if topic is :judging | :second_thoughts | :measuring | :withdrawing and model.finds.is_empty() {
    return entering
  }

  at = rng.below(max(model.finds.size, 1))
  choices: List<Action> = match topic {
    :entering => [entering]
    :judging => [
      :rule(model.finds.find_last_where(find => find.status is :waiting) else at, verdict),
      :rule(at, :accept),
    ]
    :second_thoughts => [:rule(at, verdict)]
    :measuring => [:measure(at, figure)]
    :withdrawing => [:withdraw(at)]
    :teams => [:assign(whom, side), :assign_after_asking(whom, side), :assign(whom, none)]
    :picking => [:assign(who, side)]
    :people => [
      :set_judge(whom, rng.below(3) > 0),
      :leave,
      :come_back,
      :remove(whom),
      :readmit(whom),
    ]
    :list => [:move_last(thing), :copy_list]
    :clock => [:open(rng.below(2) == 0), :remove_limit, :let_time_run_out, :close, :finish]
  }

  one_of(edit rng, choices)
}

fn one_of<T: Copy>(edit rng: Rng, choices: [T]) -> T { copy choices[rng.below(choices.size)] }

// ## How far the games get

type Event =
  | third_holder
  | lead_at_risk
  | level_teams
  | former_player_refused
  | judge_kept_off_team
  | latecomer_kept_off_team
  | ruling_after_final
  | holder_measured_out
  | measured_find_reinstated

fn is_holder(model: Model, at: Int) -> Bool { model.holder(model.finds[at].thing) == at }

fn events_in(steps: [(Who, Action)]) -> Set<Event> {
  var model = Model {}, holders = Set<(Thing, Side)>(), was_final = false, events = Set<Event>()
  for (who, action) in steps {
    before = copy model
    (answer, me) = (model.act(who, action), copy model.people[Int(who)])
    if model.stage is :finished {
      was_final = true
      continue
    }

    match (action, answer) {
      (:measure(at, _), :done) if is_holder(before, at) and not is_holder(model, at) =>
        _ = events.add(:holder_measured_out)
      (:rule(at, :reinstate), :done) if model.finds[at].figure != model.finds[at].entered_as =>
        _ = events.add(:measured_find_reinstated)
      (:rule(_, _), :done) if was_final => _ = events.add(:ruling_after_final)
      (:rule(at, _), :forbidden) if me.is_judge and me.side != model.finds[at].side =>
        _ = events.add(:former_player_refused)
      (:assign_after_asking(_, _), :forbidden) if who is :hana =>
        _ = events.add(:judge_kept_off_team)
      (:assign(whom, some(_)), :forbidden) if whom == who and me.side is none =>
        _ = events.add(:latecomer_kept_off_team)
      else => {}
    }

    for side in Side.all {
      for thing in model.holdings(side) { _ = holders.add((thing, side)) }
      if model.at_risk(side) > 0 { _ = events.add(:lead_at_risk) }
      is_level = Side.all.count(other => model.total(other) == model.total(side)) > 1
      if is_level and model.total(side) > 0 { _ = events.add(:level_teams) }
    }
  }

  if Thing.all.any(thing => Side.all.all(side => holders.has((thing, side)))) {
    _ = events.add(:third_holder)
  }

  events
}

test "each hard case comes up in at least one game in ten" {
  games = List.filled_by(50, seed => events_in(draw(u32(seed))))
  expect Event.all.filter(event => games.count(game => game.has(event)) < 5) == []
}
