// Everyone in a hunt, by team.
import icons { Icon }
import widgets/dialog
import ../../share/direction { isolated }
import ../../share/mascots { Mascot }
import ../../src/hunts { Overview }
import ../../src/roster { Roster, RosterTeam }
import ../../src/teams
import ./hunt_layout { HuntLayout }
import ./people_list { LeftList, PeopleList, Question, QuestionDialog, RemovedList }
import ./team_dialogs { EditTeamDialog, NewTeamDialog }
import ./team_parts { MascotIcon }
import ./typed_text { Typed }

view TeamsScreen(hunt_id: Text) at "/hunts/{hunt_id}/teams" in HuntLayout {
  live hunt = await Server.hunts.overview(hunt_id)
  live everyone = await Server.roster.list(hunt_id)
  live free_mascots =
    Mascot.all.filter(it => not @everyone.teams.any(listed => listed.details.mascot == it))
  var is_adding = false
  var edited_id: Text? = none
  var question: Question? = none

  <title>"Teams · {isolated(@hunt.name)}"</title>
  <div class="row">
    <h2>"Teams"</h2>
    if @everyone.may_start_team and not @free_mascots.is_empty() {
      <button class="primary end" on.click={@is_adding = true}>
        <Icon name={icons.plus}/>"Start a team"
      </button>
    }
  </div>
  if @everyone.may_start_team and not @everyone.may_pick_team {
    <p class="callout">
      "The hunt has started. To join a team, ask the host, {isolated(@hunt.host)}."
    </p>
  }
  if @everyone.teams.is_empty() { <p class="empty">"There are no teams yet."</p> }
  <ul class="tiles">
    for listed in @everyone.teams {
      <TeamTile
        hunt={@hunt}
        everyone={@everyone}
        listed={listed}
        question={edit @question}
        on.open={@edited_id = listed.id}
      />
    }
    if @everyone.people.any(person => person.team_id is none) {
      <li class="card stack">
        <h3>"Not on a team"</h3>
        <PeopleList hunt={@hunt} everyone={@everyone} team_id={none} question={edit @question}/>
      </li>
    }
    if not @everyone.left.is_empty() {
      <li class="card stack">
        <h3>"Away"</h3>
        <p class="muted">"They can come back with the code."</p>
        <LeftList everyone={@everyone} question={edit @question}/>
      </li>
    }
    if not @everyone.removed.is_empty() {
      <li class="card stack">
        <h3>"Removed"</h3>
        <RemovedList hunt_id={hunt_id} removed={@everyone.removed}/>
      </li>
    }
  </ul>
  if not @hunt.is_host {
    <p>
      <button class="link" on.click={people_list.leave_hunt(hunt_id)}>"Leave this hunt"</button>
    </p>
  }
  if @is_adding {
    <NewTeamDialog hunt_id={hunt_id} free_mascots={@free_mascots} on.close={@is_adding = false}/>
  }
  if @everyone.teams.first_where(it => it.id == @edited_id) is some(listed) {
    <EditTeamDialog
      hunt_id={hunt_id}
      listed={listed}
      free_mascots={@free_mascots}
      on.close={@edited_id = none}
    />
  }
  <QuestionDialog hunt_id={hunt_id} question={edit @question}/>
}

view TeamTile(
  hunt: Overview,
  everyone: Roster,
  listed: RosterTeam,
  edit question: Question?,
  on.open,
) {
  live name = listed.details.name

  // After the start, only the host has this button. They count as a judge, since they can make
  // themselves one at any time. A plain `confirm` will do, as a team's tile stays where it is when
  // people move.
  fn join() {
    detail = "The hunt has started, so after this you can never rule on their claims."
    counts_as_judge = true
    if not hunt.stage.asks_before_moving(counts_as_judge) {
      await Server.teams.assign(hunt.id, everyone.my_id, listed.id)
    } else if await dialog.confirm("Join {isolated(@name)}?", detail: detail, accept: "Join them") {
      await Server.teams.assign_after_asking(hunt.id, everyone.my_id, listed.id)
    }
  }

  <li class="card stack team-colored" style.--hue={listed.details.mascot.hue}>
    <div class="row">
      <MascotIcon mascot={listed.details.mascot}/>
      <h3 class="grow"><Typed text={@name}/></h3>
      if listed.may_edit {
        <button class="ghost icon" aria-label="Edit {@name}" data-tip="Edit" on.click={on.open()}>
          <Icon name={icons.pencil}/>
        </button>
      }
      if listed.may_remove {
        <button
          class="ghost icon"
          aria-label="Remove {@name}"
          data-tip="Remove"
          on.click={await Server.teams.remove(hunt.id, listed.id)}
        >
          <Icon name={icons.trash}/>
        </button>
      }
      if everyone.may_pick_team and hunt.team?.id != listed.id {
        <button class="small" aria-label="Join {@name}" on.click={await join()}>"Join"</button>
      }
    </div>
    <PeopleList hunt={hunt} everyone={everyone} team_id={listed.id} question={edit @question}/>
  </li>
}
