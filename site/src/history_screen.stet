// One claim, with all that has happened to it.
import icons { Icon }
import locale
import ../../share/direction { isolated }
import ../../share/figures
import ../../share/terms { Judgment }
import ../../src/history
import ../../src/hunts
import ./find_parts { Figures, StatusBadge }
import ./hunt_layout { HuntLayout }
import ./team_parts { TeamName }

view HistoryScreen(
  hunt_id: Text,
  item_id: Text,
  number: Int,
) at "/hunts/{hunt_id}/claims/{item_id}/{number}" in HuntLayout {
  live hunt = await Server.hunts.overview(hunt_id)
  live shown = await Server.history.show(hunt_id, item_id, number)
  live find = @shown.find

  <title>"Claim #{number} · {isolated(@hunt.name)}"</title>
  <a class="row back" href="/hunts/{hunt_id}/items/{item_id}">
    <Icon name={icons.arrow_left}/>"All claims to this item"
  </a>
  <div class="card stack">
    <hgroup>
      <h2>"History of claim #{number}"</h2>
      <p>"{isolated(@find.item)}: {isolated(@find.description)}"</p>
    </hgroup>
    <div class="row">
      <Figures find={@find}><span class="figure">{@find.measurement}</span></Figures>
      <TeamName team={@find.team}/>
      <StatusBadge status={@find.state.status}/>
    </div>
    <ol class="list history">
      <Step
        what="Entered as {@find.entered_as else @find.measurement} by {isolated(@find.author)}"
        at={@find.entered}
      />
      for ruling in @shown.rulings {
        <Step
          what="{describe(ruling.judgment, @find.unit)} by {isolated(ruling.judge)}"
          at={ruling.at}
          reason={ruling.reason}
        />
      }
      if @find.state.status is :withdrawn {
        <Step
          what={@find.withdrawn_by.map(name => "Withdrawn by {isolated(name)}") else "Withdrawn"}
        />
      }
    </ol>
  </div>
}

fn describe(judgment: Judgment, unit: Str) -> Text {
  match judgment {
    :verdict(verdict) => verdict.past
    :measurement(figure) => "Measured at {figures.measurement(figure, unit)}"
  }
}

// A dispute turns on exactly when, so this doesn't say "an hour ago".
view Step(what: Text, at: Moment? = none, reason: Text = "") {
  <li>
    <div class="grow">
      <strong>{what}</strong>
      if not reason.is_blank() { <p>"“{isolated(reason)}”"</p> }
      if at is some(moment) {
        <small>{locale.date_time(moment, time_style: :medium)}</small>
      }
    </div>
  </li>
}
