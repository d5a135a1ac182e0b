// The story of a hunt, told one ruling at a time.
import server/backend { User }
import ../share/direction { isolated }
import ../share/figures
import ../share/mascots { Mascot }
import ../share/terms { Status }
import ./access { Viewer }
import ./account
import ./old_finds
import ./state { Outcome, State }

const headlines_shown = 5

pub data Headline { key number: Int, text: Text, mascot: Mascot, judge: Text, at: Moment }

// The newest comes first.
export query latest(user: User, db: State, hunt_id: Text) -> List<Headline> {
  viewer = access.viewer(db, user, hunt_id)
  viewer.latest_outcomes(db, headlines_shown).map(((number, outcome)) => Headline {
    number,
    text: describe(db, viewer, outcome),
    mascot: viewer.team(db, viewer.find(db, outcome.item_id, outcome.find_number).team_id).mascot,
    judge: account.name_of(db, outcome.judge_id),
    at: outcome.at,
  })
}

// A ruling that won or lost an item for the viewer's team. It's numbered as its headline is.
pub data LeadChange { number: Int, item: Text, is_win: Bool, text: Text }

// `changes` has just the latest for each item, however long ago that was, so it doesn't grow with
// the rulings. `newest` is the number of the hunt's latest ruling, or 0.
pub data TeamNews { newest: Int, changes: List<LeadChange> }

export query for_team(user: User, db: State, hunt_id: Text) -> TeamNews {
  viewer = access.viewer(db, user, hunt_id)
  if not viewer.has_started() { return TeamNews { newest: 0, changes: [] } }
  changes = viewer.items(db).filter_map(((item_id, item)) => {
    (number, outcome) = try viewer.last_lead_change(db, item_id)
    some(LeadChange {
      number,
      item: item.details.name,
      is_win: outcome.held_by is some(team_id) and viewer.is_on(team_id),
      text: describe(db, viewer, outcome),
    })
  })

  TeamNews { newest: viewer.latest_outcomes(db, 1).first()?.0 else 0, changes }
}

fn describe(db: State, viewer: Viewer, outcome: Outcome) -> Text {
  listed = viewer.item(db, outcome.item_id).details
  find = viewer.find(db, outcome.item_id, outcome.find_number)
  details = viewer.details_of(outcome) else old_finds.details_of_old_ruling(find)
  figure = figures.measurement(details.figure, listed.unit)
  (item, team) = (isolated(listed.name), team_name(db, viewer, find.team_id))
  effect = effect_of(db, viewer, outcome, find.team_id)
  if details.is_measurement {
    tell_of_measurement(effect, item, team, figure)
  } else {
    tell_of_verdict(effect, item, team, figure, outcome.status)
  }
}

// What a ruling did for its find's team. The other team, if there is one, is given by name.
type Effect = no_change | took(from: Text?) | lost(to: Text?)

fn effect_of(db: State, viewer: Viewer, outcome: Outcome, team_id: Str) -> Effect {
  if outcome.held_by == outcome.was_held_by {
    :no_change
  } else if outcome.held_by == team_id {
    :took(outcome.was_held_by.map(id => team_name(db, viewer, id)))
  } else {
    :lost(outcome.held_by.map(id => team_name(db, viewer, id)))
  }
}

fn tell_of_verdict(effect: Effect, item: Str, team: Str, figure: Str, status: Status) -> Text {
  match effect {
    :no_change => "{figure} from {team} was {status.name} for {item}."
    :took(some(loser)) => "{team} took {item} from {loser} with {figure}."
    :took(none) => "{team} took {item} with {figure}."
    :lost(some(winner)) => "{figure} from {team} was struck, so {item} went to {winner}."
    :lost(none) => "{figure} from {team} was struck, which left {item} unclaimed."
  }
}

fn tell_of_measurement(effect: Effect, item: Str, team: Str, figure: Str) -> Text {
  opening = "A claim from {team} was measured at {figure}"
  match effect {
    :no_change => "{opening} for {item}."
    :took(some(loser)) => "{opening}, so {team} took {item} from {loser}."
    :took(none) => "{opening}, so {item} went to {team}."
    :lost(some(winner)) => "{opening}, so {item} went to {winner}."
    :lost(none) => panic("a measured find is accepted")
  }
}

fn team_name(db: State, viewer: Viewer, id: Str) -> Text { isolated(viewer.team(db, id).name) }
