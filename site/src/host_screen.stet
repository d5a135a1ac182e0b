// Where the host sets up a hunt and runs it.
import editing { Draft }
import icons { Icon }
import locale
import router
import widgets/dialog
import widgets/toasts
import ../../share/direction { isolated }
import ../../src/hunts { Overview }
import ../../src/items
import ../../src/roster { RosterTeam }
import ./hunt_layout { HuntLayout }
import ./invitation { InvitationCard }
import ./layout { Field }
import ./list_editor { ListEditor }
import ./stage_controls { StageControls }

view HostScreen(hunt_id: Text) at "/hunts/{hunt_id}/host" in HuntLayout {
  live hunt = await Server.hunts.overview(hunt_id)
  live list = await Server.items.list(hunt_id)
  live claimed_ids = await Server.items.claimed(hunt_id)
  live everyone = await Server.roster.list(hunt_id)

  <title>"Host · {isolated(@hunt.name)}"</title>
  if @hunt.is_host {
    <div class="with-aside">
      <div class="stack">
        if @hunt.stage is not :finished {
          <JudgeWarning hunt_id={hunt_id} teams={@everyone.teams}/>
        }
        <StageControls hunt={@hunt}/>
        if @hunt.stage is not :finished {
          <ListEditor hunt_id={hunt_id} list={@list} claimed_ids={@claimed_ids}/>
        }
      </div>
      <aside class="stack">
        <InvitationCard hunt={@hunt}/>
        <NameForm hunt={@hunt}/>
        if @hunt.stage is :planning {
          <button class="ghost" on.click={delete_hunt(hunt_id)}>
            <Icon name={icons.trash}/>"Delete this hunt"
          </button>
        }
      </aside>
    </div>
  } else {
    <p class="empty">"This screen is for the host, {isolated(@hunt.host)}."</p>
  }
}

// A host who plays, and is the only judge, would otherwise find out when their claims got stuck.
view JudgeWarning(hunt_id: Text, teams: List<RosterTeam>) {
  live unjudged = teams.filter(team => not team.has_judge).map(team => isolated(team.details.name))

  if not @unjudged.is_empty() {
    <div class="callout urgent">
      <Icon name={icons.gavel}/>
      <p>
        "Nobody can rule on claims from {locale.list(@unjudged)}. "
        <a href="/hunts/{hunt_id}/teams">"Appoint another judge"</a>"."
      </p>
    </div>
  }
}

view NameForm(hunt: Overview) {
  var draft = Draft.of(hunt.name)

  <form
    class="card"
    edits={edit @draft}
    key={hunt.id}
    on.submit={
      await Server.hunts.rename(hunt.id, form)
      toasts.show("The hunt has its new name.", kind: :success)
    }
  >
    <Field label="Hunt name" value={edit @draft} required/>
    <button>"Rename"</button>
  </form>
}

// This isn't a view's handler, since deleting takes the hunt's views away before it has finished.
action delete_hunt(hunt_id: Text) {
  skip if running

  detail = "Its list and its teams will be gone for everyone."
  if await dialog.confirm(
    "Delete this hunt?",
    detail: detail,
    accept: "Delete it",
    is_destructive: true,
  ) {
    await Server.hunts.delete(hunt_id)
    router.replace("/")
  }
}
