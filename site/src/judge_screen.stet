// A judge's desk, with the claims that are waiting and the latest rulings.
import text_search
import ../../share/direction { isolated }
import ../../src/hunts
import ../../src/judging { WaitingFind }
import ../../src/shown_finds { ShownFind }
import ./find_buttons { DecisionDialog, FindButtons, PendingDecision }
import ./find_parts { EnteredBy, RuledBy }
import ./hunt_layout { HuntLayout }
import ./team_parts { MascotIcon, TeamName }
import ./typed_text { Typed }
import ./wording

view JudgeScreen(hunt_id: Text) at "/hunts/{hunt_id}/judge" in HuntLayout {
  live hunt = await Server.hunts.overview(hunt_id)
  live desk = await Server.judging.desk(hunt_id)
  var pending: PendingDecision? = none
  var search = ""
  live matching = @desk.waiting.filter(it => is_match(it.find, @search))

  <title>"Judge · {isolated(@hunt.name)}"</title>
  <div class="row">
    <h2>"Waiting for a ruling"</h2>
    <input
      class="end search"
      type="search"
      aria-label="Search"
      placeholder="Number, team or item"
      value={edit @search}
    />
  </div>
  if @matching.is_empty() {
    <p class="empty">
      if @desk.waiting.is_empty() {
        "No claims are waiting."
      } else {
        "No waiting claim matches that."
      }
    </p>
  }
  <ul class="tiles queue">
    for waiting in @matching key waiting.find.number {
      <WaitingTile hunt_id={hunt_id} waiting={waiting} pending={edit @pending}/>
    }
  </ul>
  if not @desk.ruled.is_empty() {
    <section>
      <h2>"Latest rulings"</h2>
      <ul class="list ruled">
        for find in @desk.ruled {
          <RuledRow hunt_id={hunt_id} find={find} pending={edit @pending}/>
        }
      </ul>
    </section>
  }
  <DecisionDialog hunt_id={hunt_id} pending={edit @pending}/>
}

fn is_match(find: ShownFind, search: Str) -> Bool {
  text_search.contains("#{find.number} {find.team.name} {find.item}", search.trim())
}

view WaitingTile(hunt_id: Text, waiting: WaitingFind, edit pending: PendingDecision?) {
  live find = waiting.find

  <li class="card stack team-colored" style.--hue={@find.team.mascot.hue}>
    <div>
      <h3><Typed text={@find.item}/></h3>
      <small class="muted"><Typed text={waiting.hint}/></small>
    </div>
    <div class="row">
      <span class="figure">{@find.measurement}</span>
      <span class="end"><TeamName team={@find.team}/></span>
    </div>
    <div class="grow"><Typed text={@find.description}/><EnteredBy find={@find}/></div>
    <p class="callout" class.urgent={waiting.is_challenger}>{consequence(waiting)}</p>
    if waiting.refusal is some(reason) { <p class="muted">{reason}</p> }
    <FindButtons hunt_id={hunt_id} find={@find} pending={edit @pending}/>
  </li>
}

// Says what accepting a claim would do.
fn consequence(waiting: WaitingFind) -> Text {
  holder = waiting.holder else return "It would be the first to hold this item."
  if waiting.is_challenger {
    return "It would take the lead from {isolated(holder.team.name)} ({wording.figures(holder)})."
  }

  "The lead would stay with {isolated(holder.team.name)} (now {wording.figures(holder)})."
}

view RuledRow(hunt_id: Text, find: ShownFind, edit pending: PendingDecision?) {
  <li>
    <MascotIcon mascot={find.team.mascot}/>
    <div class="grow">
      "#{find.number} {isolated(find.item)}: {wording.figures_from_team(find)}"
      <RuledBy find={find}/>
    </div>
    <FindButtons hunt_id={hunt_id} find={find} pending={edit @pending}/>
  </li>
}
