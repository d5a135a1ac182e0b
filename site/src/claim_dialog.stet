// The form in which a team enters a find.
import calls
import icons { Icon }
import widgets/dialog { Dialog }
import widgets/toasts
import ../../share/figures { Figure }
import ../../src/board { BoardItem }
import ../../src/finds { Description }
import ../../src/hunts { Overview }
import ../../src/items { ListedItem }
import ./figure_field { FigureField, TypedFigure }
import ./layout { Field }
import ./typed_text { Typed }
import ./wording

// An open form stays if time runs out, so that the server can say why it's too late.
pub view ClaimButton(hunt: Overview, item: BoardItem, ...button) {
  var is_open = false

  if hunt.may_enter {
    <button aria-label="Enter a claim for {item.details.name}" on.click={@is_open = true} ...>
      <Icon name={icons.plus}/>"Enter a claim"
    </button>
  }
  if @is_open {
    <ClaimDialog hunt_id={hunt.id} item={item} on.close={@is_open = false}/>
  }
}

view ClaimDialog(hunt_id: Text, item: BoardItem, on.close) {
  live decision = calls.deciding_on(ListedItem { id: item.id, details: item.details })

  fn enter(description: Description, typed: TypedFigure) {
    find = await Server.finds.enter(hunt_id, @decision.seen, description, typed.signed())
    toasts.show("Claim #{find.number} is in. Now show your find to a judge.", kind: :success)
    on.close()
  }

  <Dialog aria-label="Enter a claim" on.close={on.close()}>
    // allow(unchecked-edit): the fields start blank.
    <form key={item.id} on.submit={await enter(form)}>
      <hgroup>
        <h2><Typed text={item.details.name}/></h2>
        <p>{wording.scoring(item.details)}</p>
      </hgroup>
      if not item.details.hint.is_blank() { <p><Typed text={item.details.hint}/></p> }
      <Field label="What did you find?" name="description" required autofocus autocomplete="off"/>
      <FigureField unit={item.details.unit}>
        view prospect(figure) { {compare_with_holder(item, figure)} }
      </FigureField>
      <footer>
        <button class="primary">"Enter the claim"</button>
        <button type="button" on.click={on.close()}>"Cancel"</button>
      </footer>
    </form>
  </Dialog>
}

// Says how what's been typed compares with the figure to beat.
fn compare_with_holder(item: BoardItem, typed: Figure?) -> Text {
  holder = item.holder else return "Nobody holds this yet."
  figure = typed else return "The figure to beat is {holder.measurement}."
  if figure == holder.figure {
    return "That ties with {holder.measurement}, and a tie goes to the earlier claim."
  }

  // A new claim is numbered after the holder.
  direction = item.details.direction
  if direction.rank(figure, holder.number + 1) < direction.rank(holder.figure, holder.number) {
    return "That beats {holder.measurement}!"
  }

  "That doesn't beat {holder.measurement}, but it could count if better claims are struck."
}
