// One item on the board.
import icons { Icon }
import ../../share/direction { isolated }
import ../../src/board { BoardItem }
import ../../src/hunts { Overview }
import ../../src/shown_finds { ShownFind }
import ./claim_dialog { ClaimButton }
import ./team_parts { TeamName }
import ./typed_text { Typed }
import ./wording

pub view ItemTile(hunt: Overview, item: BoardItem) {
  live is_at_risk = item.holder is not none and not item.challengers.is_empty()

  <li
    class="card stack item-tile"
    class.team-colored={item.holder is not none}
    style.--hue={item.holder?.team.mascot.hue else 0}
  >
    <header>
      <div class="grow">
        <h3>
          <a class="covers" href="/hunts/{hunt.id}/items/{item.id}">
            <Typed text={item.details.name}/>
          </a>
        </h3>
        <small>{item.details.direction.label}</small>
      </div>
      <span class="points">{item.details.points.with_noun("pt", "pts")}</span>
    </header>
    if not item.details.hint.is_blank() {
      <p class="muted hint"><Typed text={item.details.hint}/></p>
    }
    if item.holder is some(holder) {
      <Holder find={holder} is_final={hunt.stage is :finished} key={holder.number}/>
    } else {
      <div class="holder"><p class="figure unclaimed">"Unclaimed"</p></div>
    }
    if item.challengers.first() is some(best) {
      <Challenge best={best} others={item.challengers.size - 1} is_at_risk={@is_at_risk}/>
    }
    <ClaimButton class="enter" hunt={hunt} item={item}/>
  </li>
}

view Holder(find: ShownFind, is_final: Bool) {
  <div class="holder">
    <p class="caption">
      if is_final { "Winner" } else { "To beat" }
    </p>
    <p class="figure" style.--length={find.measurement.char_count()}>{find.measurement}</p>
    if wording.entered_as(find) is some(entered) { <p class="entered-as">{entered}</p> }
    <TeamName team={find.team}/>
    <p class="muted"><Typed text={find.description}/></p>
  </div>
}

view Challenge(best: ShownFind, others: Int, is_at_risk: Bool) {
  <div class="callout challenge" class.urgent={is_at_risk}>
    <Icon name={if is_at_risk { icons.swords } else { icons.hourglass }}/>
    <p>
      if is_at_risk { <strong>"Lead at risk. "</strong> }
      "{best.measurement} from {isolated(best.team.name)} is waiting for a judge"
      if others > 0 { ", with {others} more that would take it." } else { "." }
    </p>
  </div>
}
