// The form in which a judge gives their own figure for a claim.
import calls { Seen }
import widgets/dialog { Dialog }
import widgets/toasts
import ../../share/direction { isolated }
import ../../share/figures { Figure }
import ../../src/board { Ladder }
import ../../src/judging { Reason }
import ../../src/shown_finds { ShownFind }
import ./figure_field { FigureField, TypedFigure }
import ./layout { Field }
import ./wording

pub view MeasureDialog(hunt_id: Text, find: ShownFind, on.close) {
  live ladder = Server.board.ladder(hunt_id, find.state.item_id)

  fn measure(typed: TypedFigure, reason: Reason) {
    measured = typed.signed()

    // allow(unchecked-edit): `find` was copied at the press, so no refresh changes it.
    await Server.judging.measure(hunt_id, Seen.of(find.state), measured, reason)
    toasts.show("Claim #{find.number} is accepted at {figures.measurement(measured, find.unit)}.")
    on.close()
  }

  <Dialog aria-label="Measure this claim" on.close={on.close()}>
    // allow(unchecked-edit): the fields start blank.
    <form key={find.number} on.submit={await measure(form)}>
      <hgroup>
        <h2>"Measure claim #{find.number}"</h2>
        <p>"{isolated(find.item)}: {wording.figures_from_team(find)}"</p>
      </hgroup>
      <p>"It will be accepted at your figure."</p>
      <FigureField unit={find.unit}>
        view prospect(figure) {
          if @ladder is some(ladder) { {who_would_hold(ladder, find, figure)} }
        }
      </FigureField>
      <Field label="Reason" name="reason" placeholder="Optional. Everyone can read it."/>
      <footer>
        <button class="primary">"Measure it"</button>
        <button type="button" on.click={on.close()}>"Cancel"</button>
      </footer>
    </form>
  </Dialog>
}

// Says who would hold the item if `find` were accepted at what's been typed.
fn who_would_hold(ladder: Ladder, find: ShownFind, typed: Figure?) -> Text {
  figure = typed else {
    holder = ladder.item.holder else return "Nobody holds this yet."
    return "{isolated(holder.team.name)} hold the item, with {holder.measurement}."
  }

  direction = ladder.item.details.direction
  others = ladder.in_play.filter(it => it.state.status is :accepted and it.number != find.number)
  (team, best) = match others.first() {
    some(other)
      if direction.rank(other.figure, other.number) < direction.rank(figure, find.number) =>
        (other.team, other.figure)
    else => (find.team, figure)
  }

  verb = if ladder.item.holder?.team.id == team.id { "would still hold" } else { "would hold" }
  "{isolated(team.name)} {verb} the item, with {figures.measurement(best, find.unit)}."
}
