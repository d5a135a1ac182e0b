// The screen that everyone in a hunt watches.
import ../../src/board
import ../../src/hunts
import ../../src/news
import ./headlines { Headlines }
import ./hunt_layout { HuntLayout }
import ./item_tile { ItemTile }
import ./lobby { Lobby }
import ./standings { OwnStanding, Standings, Winners }

view BoardScreen(hunt_id: Text) at "/hunts/{hunt_id}" in HuntLayout {
  live hunt = await Server.hunts.overview(hunt_id)
  live latest = await Server.news.latest(hunt_id)
  live shown = await Server.board.show(hunt_id)

  if @hunt.stage is :planning {
    <Lobby hunt={@hunt}/>
  } else {
    if @hunt.stage is :finished { <Winners standings={@shown.standings}/> }
    if @hunt.stage is :hunting and @hunt.team is none and not @hunt.is_judge {
      <div class="card row">
        <p class="grow">"You're only watching. Start a team, or ask the host to put you on one."</p>
        <a class="button primary" href="/hunts/{hunt_id}/teams">"See the teams"</a>
      </div>
    }
    <div class="with-aside board" class.playing={@hunt.may_enter}>
      if @hunt.may_enter {
        <OwnStanding standings={@shown.standings} own_team_id={@hunt.team?.id}/>
      }
      <Standings
        standings={@shown.standings}
        own_team_id={@hunt.team?.id}
        may_fold={not @hunt.may_enter}
      />
      <ul class="tiles" aria-label="Things to find">
        for item in @shown.items { <ItemTile hunt={@hunt} item={item}/> }
      </ul>
      <Headlines headlines={@latest}/>
    </div>
  }
}
