// Lists of the people in a hunt, with what can be done about each.
import avatar { Avatar }
import icons { Icon }
import router
import widgets/dialog
import widgets/menus { Menu, MenuItem }
import ../../share/direction { isolated }
import ../../src/hunts { Overview }
import ../../src/roster { Roster, RosterPerson, RosterTeam }
import ../../src/teams
import ./ask_first { AskFirst }
import ./typed_text { Typed }

// What the host is being asked about someone.
pub type Question = removal(person: RosterPerson) | move(judge: RosterPerson, team: RosterTeam)

// The people on one team, or on none.
pub view PeopleList(hunt: Overview, everyone: Roster, team_id: Text?, edit question: Question?) {
  live people = everyone.people.filter(person => person.team_id == team_id)

  if @people.is_empty() { <p class="muted">"Nobody is on this team."</p> }
  <ul class="list people">
    for person in @people {
      <li>
        <Avatar name={person.name}/>
        <span class="grow">
          <Typed text={person.name}/>
          if person.id == everyone.my_id { " (you)" }
        </span>
        if person.is_host { <span class="badge">"Host"</span> }
        if person.is_judge { <span class="badge primary">"Judge"</span> }
        if hunt.is_host {
          <PersonMenu hunt={hunt} everyone={everyone} person={person} question={edit @question}/>
        }
      </li>
    }
  </ul>
}

// The screen draws this, since someone's row moves if they change teams, go or come back.
pub view QuestionDialog(hunt_id: Text, edit question: Question?) {
  asked = @question else return

  match asked {
    :removal(person) => <AskFirst
      label="Remove this person"
      accept="Remove them"
      on.accept={await Server.roster.remove(hunt_id, person.id)}
      on.close={@question = none}
    >
      <h2>"Remove {isolated(person.name)}?"</h2>
      <p>"Their claims stay. They can't come back unless you let them."</p>
    </AskFirst>
    :move(judge, team) => <AskFirst
      label="Move this judge"
      accept="Move them"
      on.accept={await Server.teams.assign_after_asking(hunt_id, judge.id, team.id)}
      on.close={@question = none}
    >
      <h2>"Move {isolated(judge.name)} to {isolated(team.details.name)}?"</h2>
      <p>"They're a judge, and the hunt has started, so they can then never rule on its claims."</p>
    </AskFirst>
  }
}

view PersonMenu(hunt: Overview, everyone: Roster, person: RosterPerson, edit question: Question?) {
  fn move_to(team: RosterTeam) {
    if hunt.stage.asks_before_moving(person.is_judge) {
      @question = :move(person, team)
    } else {
      await Server.teams.assign(hunt.id, person.id, team.id)
    }
  }

  <Menu class="ghost icon" aria-label="Manage {person.name}">
    view label() { <Icon name={icons.ellipsis}/> }
    <MenuItem on.click={await Server.roster.set_judge(hunt.id, person.id, not person.is_judge)}>
      if person.is_judge { "Take off judging" } else { "Make a judge" }
    </MenuItem>
    if everyone.may_pick_team {
      for listed in everyone.teams if listed.id != person.team_id {
        <MenuItem on.click={await move_to(listed)}>
          "Move to {isolated(listed.details.name)}"
        </MenuItem>
      }
      if person.team_id is not none {
        <MenuItem on.click={await Server.teams.assign(hunt.id, person.id, none)}>
          "Take off the team"
        </MenuItem>
      }
    }
    if not person.is_host {
      <MenuItem on.click={@question = :removal(person)}>"Remove from the hunt"</MenuItem>
    }
  </Menu>
}

pub view LeftList(everyone: Roster, edit question: Question?) {
  <ul class="list">
    for person in everyone.left {
      <li>
        <span class="grow">
          <Typed text={person.name}/>
          if everyone.teams.first_where(it => it.id == person.team_id) is some(team) {
            <small>"Would come back to {isolated(team.details.name)}"</small>
          }
        </span>
        <button
          class="small"
          aria-label="Remove {person.name} from the hunt"
          on.click={@question = :removal(person)}
        >
          "Remove"
        </button>
      </li>
    }
  </ul>
}

pub view RemovedList(hunt_id: Text, removed: List<RosterPerson>) {
  <ul class="list">
    for person in removed {
      <li>
        <span class="grow"><Typed text={person.name}/></span>
        <button
          class="small"
          aria-label="Let {person.name} back in"
          on.click={await Server.roster.readmit(hunt_id, person.id)}
        >
          "Let back in"
        </button>
      </li>
    }
  </ul>
}

// This isn't a view's handler, since leaving takes the hunt's views away before it has finished.
pub action leave_hunt(hunt_id: Text) {
  skip if running

  detail = "Your claims stay with your team. You can come back with the code."
  if await dialog.confirm(
    "Leave this hunt?",
    detail: detail,
    accept: "Leave",
    is_destructive: true,
  ) {
    await Server.roster.leave(hunt_id)
    router.replace("/")
  }
}
