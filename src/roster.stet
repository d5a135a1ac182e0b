// Who is in a hunt, and in what part.
import calls
import unicode
import server/backend { User }
import ./access { Viewer }
import ./account
import ./state { Participant, Presence, State, TeamDetails }
import ./teams

pub data RosterTeam {
  key id: Text,
  details: TeamDetails,
  may_edit: Bool,
  may_remove: Bool,
  has_judge: Bool,
}

pub data RosterPerson { key id: Text, name: Text, team_id: Text?, is_host: Bool, is_judge: Bool }

pub data Roster {
  teams: List<RosterTeam>,
  people: List<RosterPerson>,
  left: List<RosterPerson>,
  removed: List<RosterPerson>,
  my_id: Text,
  may_start_team: Bool,
  may_pick_team: Bool,
}

export query list(user: User, db: State, hunt_id: Text) -> Roster {
  viewer = access.viewer(db, user, hunt_id)
  teams = viewer.teams(db).map(((id, details)) => RosterTeam {
    id,
    details,
    may_edit: viewer.team_editing_refusal(id) is none,
    may_remove: viewer.team_removing_refusal(db, id) is none,
    has_judge: viewer.has_judge_for(db, id),
  })

  Roster {
    teams,
    people: people(db, viewer, :present),
    left: people(db, viewer, :left),
    removed: people(db, viewer, :removed),
    my_id: viewer.id,
    may_start_team: viewer.moving_refusal(viewer.id) is none,
    may_pick_team: viewer.team_joining_refusal(viewer.id) is none,
  }
}

fn people(db: State, viewer: Viewer, presence: Presence) -> List<RosterPerson> {
  found = viewer.people(db, presence: presence).map(((id, person)) => RosterPerson {
    id,
    name: account.name_of(db, id),
    team_id: person.team_id,
    is_host: id == viewer.hunt.host_id,
    is_judge: person.is_judge,
  })

  found.sorted_by(person => unicode.name_key(person.name))
}

export mutation set_judge(
  user: User,
  edit db: State,
  hunt_id: Text,
  person_id: Text,
  is_judge: Bool,
) {
  person = access.host(db, user, hunt_id).person(db, person_id)
  db.participants.put((hunt_id, person_id), Participant { ..person, is_judge })
}

export mutation leave(user: User, edit db: State, hunt_id: Text) {
  take_out(edit db, access.viewer(db, user, hunt_id), user.id, :left)
}

// The code won't let them back in until the host readmits them.
export mutation remove(user: User, edit db: State, hunt_id: Text, person_id: Text) {
  // The host can remove anyone else who has ever joined, whatever they've done since.
  claim if hosts(old db, user.id, hunt_id)
      and person_id != user.id
      and (old db).participants.row((hunt_id, person_id)) is not none {
    succeeds and db.participants.row((hunt_id, person_id)) == Participant { presence: :removed }
  }

  take_out(edit db, access.host(db, user, hunt_id), person_id, :removed)
}

spec fn hosts(db: State, user_id: Str, hunt_id: Str) -> Bool {
  db.hunts.row(hunt_id)?.host_id == user_id
    and db.participants.row((hunt_id, user_id))?.presence == :present
}

// It's then up to them to come back, since they may have left before they were removed.
export mutation readmit(user: User, edit db: State, hunt_id: Text, person_id: Text) {
  host = access.host(db, user, hunt_id)
  _ = db.participants.update((host.hunt_id, person_id), person => {
    if person.presence is :removed { (person.presence, person.is_judge) = (:left, false) }
  })
}

fn take_out(edit db: State, viewer: Viewer, person_id: Str, presence: Presence) {
  if person_id == viewer.hunt.host_id { fail calls.invalid("The host has to stay in the hunt.") }

  // Leaving a hunt that has started, and coming back, mustn't be a way to change teams.
  if presence is :removed or not viewer.has_started() {
    teams.move(edit db, viewer, person_id, none)
  }

  person = viewer.person_even_if_gone(db, person_id)
  db.participants.put((viewer.hunt_id, person_id), Participant {
    ..person,
    presence,
    is_judge: false,
  })
}
