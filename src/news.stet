// The story of a hunt, told one ruling at a time.
import server/backend { User }
import ../share/direction { isolated }
import ../share/figures
import ../share/mascots { Mascot }
import ./access { Viewer }
import ./account
import ./state { Outcome, State }

const headlines_shown = 5

pub data Headline { key number: Int, text: Text, mascot: Mascot, judge: Text, at: Moment }

// The newest comes first.
export query latest(user: User, db: State, hunt_id: Text) -> List<Headline> {
  viewer = access.viewer(db, user, hunt_id)
  viewer.latest_outcomes(db, headlines_shown).map(((number, outcome)) => Headline {
    number,
    text: describe(db, viewer, outcome),
    mascot: viewer.team(db, viewer.find(db, outcome.item_id, outcome.find_number).team_id).mascot,
    judge: account.name_of(db, outcome.judge_id),
    at: outcome.at,
  })
}

// A ruling that won or lost an item for the viewer's team. It's numbered as its headline is.
pub data LeadChange { number: Int, item: Text, is_win: Bool, text: Text }

// `changes` has just the latest for each item, however long ago that was, so it doesn't grow with
// the rulings. `newest` is the number of the hunt's latest ruling, or 0.
pub data TeamNews { newest: Int, changes: List<LeadChange> }

export query for_team(user: User, db: State, hunt_id: Text) -> TeamNews {
  viewer = access.viewer(db, user, hunt_id)
  if not viewer.has_started() { return TeamNews { newest: 0, changes: [] } }
  changes = viewer.items(db).filter_map(((item_id, item)) => {
    (number, outcome) = try viewer.last_lead_change(db, item_id)
    some(LeadChange {
      number,
      item: item.details.name,
      is_win: outcome.held_by is some(team_id) and viewer.is_on(team_id),
      text: describe(db, viewer, outcome),
    })
  })

  TeamNews { newest: viewer.latest_outcomes(db, 1).first()?.0 else 0, changes }
}

fn describe(db: State, viewer: Viewer, outcome: Outcome) -> Text {
  item = viewer.item(db, outcome.item_id).details
  find = viewer.find(db, outcome.item_id, outcome.find_number)
  details = viewer.details_of(outcome)  // There are none from before judges could measure.
  figure = figures.measurement(details?.figure else find.figure, item.unit)
  (item_name, team) = (isolated(item.name), isolated(viewer.team(db, find.team_id).name))
  from = outcome.was_held_by.map(id => isolated(viewer.team(db, id).name))
  to = outcome.held_by.map(id => isolated(viewer.team(db, id).name))

  if details?.is_measurement == true {
    opening = "A claim from {team} was measured at {figure}"
    if outcome.held_by == outcome.was_held_by { return "{opening} for {item_name}." }
    winner = to else panic("a measured find is accepted")
    return match from {
      some(loser) if outcome.held_by == find.team_id =>
        "{opening}, so {winner} took {item_name} from {loser}."
      else => "{opening}, so {item_name} went to {winner}."
    }
  }

  if outcome.held_by == outcome.was_held_by {
    return "{figure} from {team} was {outcome.status.name} for {item_name}."
  }

  match (outcome.status, from, to) {
    (:accepted, some(loser), _) => "{team} took {item_name} from {loser} with {figure}."
    (:accepted, none, _) => "{team} took {item_name} with {figure}."
    (_, _, some(next)) => "{figure} from {team} was struck, so {item_name} went to {next}."
    (_, _, none) => "{figure} from {team} was struck, which left {item_name} unclaimed."
  }
}
