// Starting teams, and getting onto them.
import calls { Edit }
import server/backend { Tx, User }
import ../share/mascots { Mascot }
import ./access { Viewer }
import ./allowance
import ./names
import ./state { Participant, State, Team }

pub type TeamDetails = state.TeamDetails

// A team as the screens name it.
pub data TeamTag { key id: Text, name: Text, mascot: Mascot }

pub fn tag(db: State, viewer: Viewer, id: Str) -> TeamTag {
  team = viewer.team(db, id)
  TeamTag { id, name: team.name, mascot: team.mascot }
}

// Whoever starts a team is on it, except the host, who may be setting them up for others.
export mutation create(
  user: User,
  edit db: State,
  edit tx: Tx,
  hunt_id: Text,
  team: TeamDetails,
) -> Text {
  viewer = access.viewer(db, user, hunt_id)
  access.permit(viewer.moving_refusal(viewer.id))
  id = tx.new_id()
  check_name(db, viewer, id, team.name)
  check_mascot_is_free(db, viewer, id, team.mascot)
  allowance.spend(edit db, user, tx.now)
  db.teams.insert((hunt_id, id), Team { details: team })
  if not viewer.is_host() { move(edit db, viewer, viewer.id, id) }
  id
}

export mutation update(
  user: User,
  edit db: State,
  hunt_id: Text,
  id: Text,
  change: Edit<TeamDetails>,
) -> TeamDetails {
  viewer = access.viewer(db, user, hunt_id)
  access.permit(viewer.team_editing_refusal(id))
  saved = viewer.team(db, id)
  team = change.over(saved)
  if team.name != saved.name { check_name(db, viewer, id, team.name) }
  check_mascot_is_free(db, viewer, id, team.mascot)
  db.teams.put((hunt_id, id), Team { details: team })
  team
}

export mutation remove(user: User, edit db: State, hunt_id: Text, id: Text) {
  viewer = access.viewer(db, user, hunt_id)
  _ = viewer.team(db, id)
  access.permit(viewer.team_removing_refusal(db, id))
  db.teams.remove((hunt_id, id))
}

// Puts someone on a team, or on none.
export mutation assign(user: User, edit db: State, hunt_id: Text, person_id: Text, team_id: Text?) {
  // After the start, it never costs a judge a team whose finds they could rule on.
  claim if succeeds and db.hunts.row(hunt_id)?.timing.stage != :planning {
    every judge_id: Text {
      every team: Text {
        if may_judge(old db, hunt_id, judge_id, team) { may_judge(db, hunt_id, judge_id, team) }
      }
    }
  }

  place(edit db, access.viewer(db, user, hunt_id), person_id, team_id, was_asked: false)
}

// Like `assign`, once the host has agreed that this may bar a judge from the team's finds.
export mutation assign_after_asking(
  user: User,
  edit db: State,
  hunt_id: Text,
  person_id: Text,
  team_id: Text,
) {
  place(edit db, access.host(db, user, hunt_id), person_id, team_id, was_asked: true)
}

fn place(edit db: State, viewer: Viewer, person_id: Str, team_id: Text?, was_asked: Bool) {
  access.permit(viewer.moving_refusal(person_id))
  if team_id is some(id) {
    _ = viewer.team(db, id)
    access.permit(viewer.team_joining_refusal(person_id))
  }

  // A page that hasn't yet heard of the start, or of a new judge, won't have asked.
  person = viewer.person(db, person_id)
  joins_team = team_id is not none and team_id != person.team_id
  if joins_team and viewer.hunt.timing.stage.asks_before_moving(person.is_judge) and not was_asked {
    fail calls.invalid(
      "That would now bar a judge from the team's claims, so nothing changed. Choose it again."
    )
  }

  move(edit db, viewer, person_id, team_id)
}

spec fn may_judge(db: State, hunt_id: Str, judge_id: Str, team_id: Str) -> Bool {
  db.participants.row((hunt_id, judge_id)) is some(judge)
    and judge.is_judge
    and judge.team_id != team_id
    and db.dealings.row((team_id, judge_id)) != :played_for
}

pub fn move(edit db: State, viewer: Viewer, person_id: Str, team_id: Text?) {
  person = viewer.person_even_if_gone(db, person_id)
  if person.team_id == team_id { return }
  if team_id is some(joined) and db.dealings.get((joined, person_id)) == :ruled_on {
    fail calls.forbidden("A judge who has ruled on a team's finds can't join that team.")
  }

  if viewer.has_started() and person.team_id is some(left) {
    db.record_dealing(left, person_id, :played_for)
  }

  db.participants.put((viewer.hunt_id, person_id), Participant { ..person, team_id })
}

fn check_name(db: State, viewer: Viewer, id: Str, name: Str) {
  names.check_is_legible(name)
  for (other_id, other) in viewer.teams(db) {
    if other_id != id and names.read_alike(other.name, name) {
      fail calls.invalid("Another team has that name.", field: "name")
    }
  }
}

fn check_mascot_is_free(db: State, viewer: Viewer, id: Str, mascot: Mascot) {
  for (other_id, other) in viewer.teams(db) {
    if other_id != id and other.mascot == mascot {
      fail calls.invalid("Another team has that mascot.")
    }
  }
}
