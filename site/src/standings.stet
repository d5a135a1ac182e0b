// The teams' totals, and who has won.
import icons { Icon }
import locale
import ../../share/direction { isolated }
import ../../src/board { Standing }
import ./team_parts { MascotIcon }
import ./typed_text { Typed }
import ./wording

pub view Standings(standings: List<Standing>, own_team_id: Text?, may_fold: Bool) {
  var is_unfolded = false
  live is_folded = may_fold and standings.size > 4 and not @is_unfolded

  <div class="card stack standings" id="standings">
    <h2>"Standings"</h2>
    if standings.is_empty() { <p class="muted">"There are no teams yet."</p> }
    <ol class.folded={@is_folded}>
      for row in standings key row.team.id {
        <StandingRow
          row={row}
          most_points={standings.first()?.points else 0}
          is_own={row.team.id == own_team_id}
        />
      }
    </ol>
    if @is_folded {
      <button class="link show-all" on.click={@is_unfolded = true}>
        "Show all {standings.size} teams"
      </button>
    }
  </div>
}

view StandingRow(row: Standing, most_points: Int, is_own: Bool) {
  fn percent(points: Int) -> Int { points * 100 / max(most_points, 1) }

  <li class="team-colored" class.own={is_own} style.--hue={row.team.mascot.hue}>
    <span class="place">"{row.place}"</span>
    <MascotIcon mascot={row.team.mascot}/>
    <div class="grow">
      <strong><Typed text={row.team.name}/></strong>
      <div class="bar" aria-hidden="true">
        <span class="safe" style.width="{percent(row.points - row.at_risk)}%"></span>
        <span class="at-risk" style.width="{percent(row.at_risk)}%"></span>
      </div>
      <small>
        {row.items.with_noun("item", "items")}
        if row.at_risk > 0 { " · " <span class="warning">"{row.at_risk} at risk"</span> }
      </small>
    </div>
    <b class="total">"{row.points}"</b>
  </li>
}

// On a small screen, this stands in for the standings while they're below the items.
pub view OwnStanding(standings: List<Standing>, own_team_id: Text?) {
  row = standings.first_where(it => it.team.id == own_team_id) else return

  <div class="own-standing team-colored" style.--hue={row.team.mascot.hue}>
    <MascotIcon mascot={row.team.mascot}/>
    <div class="grow">
      <strong><Typed text={row.team.name}/></strong>
      <div>"Place {row.place} of {standings.size} · {wording.points(row.points)}"</div>
    </div>
    <a href="#standings">"Standings"</a>
  </div>
}

pub view Winners(standings: List<Standing>) {
  live winners = standings.filter(row => row.place == 1 and row.points > 0)

  <div class="card stack centered winners">
    <div class="row">
      <Icon name={icons.trophy}/>
      for row in @winners key row.team.id { <MascotIcon mascot={row.team.mascot}/> }
    </div>
    if @winners.first() is some(first) {
      <h2>{locale.list(@winners.map(row => isolated(row.team.name)))}</h2>
      <p>
        if @winners.size == 1 { "Winners" } else { "Joint winners" }
        ", with {wording.points(first.points)}"
      </p>
    } else {
      <h2>"Nobody scored"</h2>
    }
  </div>
}
