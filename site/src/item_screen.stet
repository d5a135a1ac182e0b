// One item, with every claim to it.
import icons { Icon }
import ../../share/direction { isolated }
import ../../src/board
import ../../src/hunts
import ../../src/shown_finds { ShownFind }
import ./claim_dialog { ClaimButton }
import ./find_buttons { DecisionDialog, FindButtons, PendingDecision }
import ./find_parts { EnteredBy, Figures, HistoryLink, RuledBy, StatusBadge, WithdrawnBy }
import ./hunt_layout { HuntLayout }
import ./tape { Tape }
import ./team_parts { TeamName }
import ./typed_text { Typed }
import ./wording

view ItemScreen(hunt_id: Text, item_id: Text) at "/hunts/{hunt_id}/items/{item_id}" in HuntLayout {
  live hunt = await Server.hunts.overview(hunt_id)
  live ladder = await Server.board.ladder(hunt_id, item_id)
  live item = @ladder.item
  var pending: PendingDecision? = none

  <title>"{isolated(@item.details.name)} · {isolated(@hunt.name)}"</title>
  <a class="row back" href="/hunts/{hunt_id}"><Icon name={icons.arrow_left}/>"Back to the board"</a>
  <div class="card stack">
    <div class="row">
      <hgroup>
        <h2 class="title"><Typed text={@item.details.name}/></h2>
        <p>{wording.scoring(@item.details)}</p>
      </hgroup>
      <ClaimButton class="primary end enter" hunt={@hunt} item={@item}/>
    </div>
    if not @item.details.hint.is_blank() { <p><Typed text={@item.details.hint}/></p> }
    if @ladder.in_play.is_empty() { <p class="empty">"No claim to this is in the running."</p> }
    <Tape finds={@ladder.in_play}/>
    <ol class="list in-play">
      for find in @ladder.in_play {
        <Rung hunt_id={hunt_id} find={find} pending={edit @pending}>
          if find.number == @item.holder?.number {
            <span class="badge holds"><Icon name={icons.crown}/>"Holds it"</span>
          } else if @item.challengers.any(it => it.number == find.number) {
            <span class="badge warning">"Would take it"</span>
          } else {
            <StatusBadge status={find.state.status}/>
          }
        </Rung>
      }
    </ol>
  </div>
  if not @ladder.out.is_empty() {
    <div class="card stack out">
      <h2>"Out of the running"</h2>
      <ul class="list">
        for find in @ladder.out {
          <Rung hunt_id={hunt_id} find={find} pending={edit @pending}>
            <StatusBadge status={find.state.status}/>
          </Rung>
        }
      </ul>
    </div>
  }
  <DecisionDialog hunt_id={hunt_id} pending={edit @pending}/>
}

// `children` is its badge.
view Rung(hunt_id: Text, find: ShownFind, edit pending: PendingDecision?, children: view()) {
  <li>
    <div class="result">
      <Figures find={find}><span class="figure">{find.measurement}</span></Figures>
      children()
    </div>
    <div class="grow about">
      <TeamName team={find.team}/>
      <div><Typed text={find.description}/></div>
      <EnteredBy find={find}/>
      <RuledBy find={find}/>
      <WithdrawnBy find={find}/>
      <HistoryLink hunt_id={hunt_id} find={find}/>
    </div>
    <FindButtons hunt_id={hunt_id} find={find} pending={edit @pending}/>
  </li>
}
