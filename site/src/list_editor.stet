// The list of things to find, as the host edits it.
import calls
import icons { Icon }
import extra/sortable { Sortable }
import widgets/dialog
import ../../share/direction { isolated }
import ../../src/items { ListedItem }
import ./ideas { Ideas }
import ./item_dialogs { EditItemDialog, NewItemDialog }
import ./typed_text { Typed }
import ./wording

pub view ListEditor(hunt_id: Text, list: List<ListedItem>, claimed_ids: List<Text>) {
  var is_adding = false
  var edited_id: Text? = none

  // A row stays where it was dropped while that's being saved.
  live shown = {
    var rows = copy list
    for call in Server.items.move.pending { move_row(edit rows, call.args.id, call.args.before) }
    rows
  }

  <div class="card stack">
    <div class="row">
      <hgroup>
        <h2>"Things to find"</h2>
        points = list.sum(item => Int(item.details.points))
        <p>"{list.size.with_noun("item", "items")}, worth {wording.points(points)}"</p>
      </hgroup>
      <button class="end" on.click={@is_adding = true}>
        <Icon name={icons.plus}/>"Add an item"
      </button>
    </div>
    if list.is_empty() {
      <p class="empty">"Add your own items, or start from the ideas below."</p>
    } else {
      <Sortable
        class="item-list"
        items={@shown}
        id={item => copy item.id}
        name={item => copy item.details.name}
        label="Things to find"
        by_handle_only={true}
        on.move={Server.items.move(hunt_id, value.id, value.before)}
      >
        view row(item) {
          <ItemRow
            hunt_id={hunt_id}
            item={item}
            is_claimed={claimed_ids.has(item.id)}
            on.open={@edited_id = item.id}
          />
        }
      </Sortable>
    }
    <Ideas hunt_id={hunt_id} list={list}/>
  </div>
  if @is_adding {
    <NewItemDialog hunt_id={hunt_id} on.close={@is_adding = false}/>
  }
  if list.first_where(item => item.id == @edited_id) is some(item) {
    <EditItemDialog
      hunt_id={hunt_id}
      item={item}
      is_claimed={claimed_ids.has(item.id)}
      on.close={@edited_id = none}
    />
  }
}

fn move_row(edit rows: List<ListedItem>, id: Str, before: Text?) {
  from = rows.find_where(row => row.id == id) else return
  moved = rows.remove(from)
  to = rows.find_where(row => row.id == before) else rows.size
  rows.insert(to, moved)
}

view ItemRow(hunt_id: Text, item: ListedItem, is_claimed: Bool, on.open) {
  live name = item.details.name
  live decision = calls.deciding_on(item)

  fn remove() {
    if await dialog.confirm(
      "Remove “{isolated(@name)}”?",
      accept: "Remove it",
      is_destructive: true,
    ) {
      await Server.items.remove(hunt_id, @decision.seen)
    }
  }

  <div class="grow">
    <strong><Typed text={@name}/></strong>
    <small>{wording.scoring(item.details)}</small>
  </div>
  <button class="ghost icon" aria-label="Edit {@name}" data-tip="Edit" on.click={on.open()}>
    <Icon name={icons.pencil}/>
  </button>
  <button
    class="ghost icon"
    aria-label="Remove {@name}"
    data-tip="Remove"
    disabled={is_claimed}
    on.click={await remove()}
  >
    <Icon name={icons.trash}/>
  </button>
}
