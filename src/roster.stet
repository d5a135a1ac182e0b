// Who is in a hunt, and in what part.
import server/backend { User }
import ./access
import ./account
import ./state { State, TeamDetails }

pub data RosterTeam { key id: Text, details: TeamDetails, may_edit: Bool }

pub data RosterPerson { key id: Text, name: Text, team_id: Text?, is_host: Bool, is_judge: Bool }

pub data Roster {
  teams: List<RosterTeam>,
  people: List<RosterPerson>,
  my_id: Text,
  may_pick_team: Bool,
}

export query list(user: User, db: State, hunt_id: Text) -> Roster {
  viewer = access.viewer(db, user, hunt_id)
  teams = viewer.teams(db).map(((id, details)) => RosterTeam {
    id,
    details,
    may_edit: viewer.team_editing_refusal(id) is none,
  })

  people = viewer.people(db).map(((id, person)) => RosterPerson {
    id,
    name: account.name_of(db, id),
    team_id: person.team_id,
    is_host: id == viewer.hunt.host_id,
    is_judge: person.is_judge,
  })

  Roster {
    teams,
    people,
    my_id: viewer.id,
    may_pick_team: viewer.moving_refusal(viewer.id) is none,
  }
}
