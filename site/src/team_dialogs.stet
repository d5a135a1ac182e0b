// The forms that start a team, and edit one.
import editing { Draft }
import widgets/dialog { Dialog }
import ../../share/mascots { Mascot }
import ../../src/roster { RosterTeam }
import ../../src/teams { TeamDetails }
import ./layout { Field }
import ./team_parts { MascotIcon }

pub view NewTeamDialog(hunt_id: Text, free_mascots: List<Mascot>, on.close) {
  var draft = Draft<TeamDetails>.blank().preset((edit new) => {
    if free_mascots.first() is some(mascot) { new.mascot.set(mascot) }
  })

  <Dialog aria-label="New team" on.close={on.close()}>
    <form
      edits={edit @draft}
      key={1}
      on.submit={
        _ = await Server.teams.create(hunt_id, form)
        on.close()
      }
    >
      <h2>"New team"</h2>
      <TeamFields team={edit @draft} mascots={free_mascots}/>
      <footer>
        <button class="primary">"Create the team"</button>
        <button type="button" on.click={on.close()}>"Cancel"</button>
      </footer>
    </form>
  </Dialog>
}

pub view EditTeamDialog(hunt_id: Text, listed: RosterTeam, free_mascots: List<Mascot>, on.close) {
  var draft = Draft.of(listed.details)
  live mascots = Mascot.all.filter(it => it == listed.details.mascot or free_mascots.has(it))

  <Dialog aria-label="Edit team" on.close={on.close()}>
    <form
      edits={edit @draft}
      key={listed.id}
      on.submit={
        await Server.teams.update(hunt_id, listed.id, form)
        on.close()
      }
    >
      <h2>"Edit team"</h2>
      <TeamFields team={edit @draft} mascots={@mascots}/>
      <footer>
        <button class="primary">"Save"</button>
        <button type="button" on.click={on.close()}>"Cancel"</button>
      </footer>
    </form>
  </Dialog>
}

view TeamFields(edit team: Draft<TeamDetails>, mascots: List<Mascot>) {
  <Field label="Team name" value={edit @team.name} required autofocus/>
  <fieldset class="mascot-picker">
    <legend>"Mascot"</legend>
    for mascot in mascots key mascot {
      <label>
        <input
          class="sr-only"
          type="radio"
          name="mascot"
          value={mascot.name}
          aria-label={mascot.name}
          checked={edit @team.mascot}
        />
        <MascotIcon mascot={mascot}/>
      </label>
    }
  </fieldset>
}
