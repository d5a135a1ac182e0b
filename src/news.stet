// The story of a hunt, told one ruling at a time.
import server/backend { User }
import ../share/figures
import ../share/mascots { Mascot }
import ./access { Viewer }
import ./account
import ./state { Outcome, State }

const headlines_shown = 5

// What a ruling did to the viewer's team.
pub type Effect = won | lost | neither

pub data Headline {
  key number: Int,
  text: Text,
  mascot: Mascot,
  judge: Text,
  at: Moment,
  effect: Effect,
}

// The newest comes first.
export query latest(user: User, db: State, hunt_id: Text) -> List<Headline> {
  viewer = access.viewer(db, user, hunt_id)
  viewer.latest_outcomes(db, headlines_shown).map(((number, outcome)) => Headline {
    number,
    text: describe(db, viewer, outcome),
    mascot: viewer.team(db, viewer.find(db, outcome.item_id, outcome.find_number).team_id).mascot,
    judge: account.name_of(db, outcome.judge_id),
    at: outcome.at,
    effect: effect_on(viewer, outcome),
  })
}

fn effect_on(viewer: Viewer, outcome: Outcome) -> Effect {
  if outcome.held_by == outcome.was_held_by { return :neither }
  if outcome.held_by is some(team_id) and viewer.is_on(team_id) { return :won }
  if outcome.was_held_by is some(team_id) and viewer.is_on(team_id) { return :lost }
  :neither
}

fn describe(db: State, viewer: Viewer, outcome: Outcome) -> Text {
  item = viewer.item(db, outcome.item_id).details
  find = viewer.find(db, outcome.item_id, outcome.find_number)
  figure = figures.measurement(find.figure, item.unit)
  team = viewer.team(db, find.team_id).name
  from = outcome.was_held_by.map(id => viewer.team(db, id).name)
  to = outcome.held_by.map(id => viewer.team(db, id).name)

  if outcome.held_by == outcome.was_held_by {
    return "{figure} from {team} was {outcome.status.name} for {item.name}."
  }

  match (outcome.status, from, to) {
    (:accepted, some(loser), _) => "{team} took {item.name} from {loser} with {figure}."
    (:accepted, none, _) => "{team} took {item.name} with {figure}."
    (_, _, some(next)) => "{figure} from {team} was struck, so {item.name} went to {next}."
    (_, _, none) => "{figure} from {team} was struck, which left {item.name} unclaimed."
  }
}
