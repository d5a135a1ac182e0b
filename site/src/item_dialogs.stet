// The forms that add an item to the list, and edit one.
import editing { Draft }
import widgets/dialog { Dialog }
import ../../share/terms { Direction }
import ../../src/items { ItemDetails, ListedItem }
import ./layout { Field }

pub view NewItemDialog(hunt_id: Text, on.close) {
  var draft = Draft<ItemDetails>.blank()

  <Dialog aria-label="New item" on.close={on.close()}>
    <form
      edits={edit @draft}
      key={1}
      on.submit={
        await Server.items.add(hunt_id, form)
        on.close()
      }
    >
      <h2>"New item"</h2>
      <ItemFields item={edit @draft}/>
      <footer>
        <button class="primary">"Add to the list"</button>
        <button type="button" on.click={on.close()}>"Cancel"</button>
      </footer>
    </form>
  </Dialog>
}

pub view EditItemDialog(hunt_id: Text, item: ListedItem, is_claimed: Bool, on.close) {
  var draft = Draft.of(item.details)

  // A claim that comes in meanwhile mustn't lock a field that the host then has to change back.
  var was_claimed = is_claimed

  <Dialog aria-label="Edit item" on.close={on.close()}>
    <form
      edits={edit @draft}
      key={item.id}
      on.submit={
        await Server.items.update(hunt_id, item.id, form)
        on.close()
      }
    >
      <h2>"Edit item"</h2>
      <ItemFields item={edit @draft} is_claimed={@was_claimed}/>
      <footer>
        <button class="primary">"Save"</button>
        <button type="button" on.click={on.close()}>"Cancel"</button>
      </footer>
    </form>
  </Dialog>
}

view ItemFields(edit item: Draft<ItemDetails>, is_claimed: Bool = false) {
  <Field
    label="What to find"
    value={edit @item.name}
    placeholder="Longest leaf"
    required
    autofocus
  />
  <div class="short-fields">
    <label>
      "Winner"
      <select value={edit @item.direction} disabled={is_claimed}>
        for direction in Direction.all {
          <option value={direction.name}>{direction.label}</option>
        }
      </select>
    </label>
    <Field label="Unit" value={edit @item.unit} disabled={is_claimed} placeholder="cm, g, …"/>
    <Field
      label="Points"
      value={edit @item.points}
      disabled={is_claimed}
      inputmode="numeric"
      required
    />
  </div>
  if is_claimed {
    <p class="muted">"Those three are fixed, since this item has claims."</p>
  }
  <Field
    label="How to measure it"
    value={edit @item.hint}
    placeholder="Tip to base, without the stalk"
  />
}
