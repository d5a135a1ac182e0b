// The screen that everyone in a hunt watches.
import ../../src/board
import ../../src/hunts
import ./hunt_layout { HuntLayout }
import ./invitation { InvitationCard }
import ./item_tile { ItemTile }
import ./standings { Standings, Winners }

view BoardScreen(hunt_id: Text) at "/hunts/{hunt_id}" in HuntLayout {
  live hunt = await Server.hunts.overview(hunt_id)
  live shown = await Server.board.show(hunt_id)

  if @hunt.stage is :planning {
    <InvitationCard hunt={@hunt}/>
  } else {
    if @hunt.stage is :finished { <Winners standings={@shown.standings}/> }
    <div class="with-aside board">
      <Standings standings={@shown.standings} own_team_id={@hunt.team?.id}/>
      <ul class="tiles" aria-label="Things to find">
        for item in @shown.items { <ItemTile item={item}/> }
      </ul>
    </div>
  }
}
