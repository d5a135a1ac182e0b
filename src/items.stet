// The list of things to find, which the host writes.
import calls { Edit, Seen }
import server/backend { Tx, User }
import server/private_rows { Private }
import ./access { Viewer }
import ./allowance
import ./names
import ./state { Item, State }

const max_items = 60

pub type ItemDetails = state.ItemDetails

pub data ListedItem { key id: Text, details: ItemDetails }

export query list(user: User, db: State, hunt_id: Text) -> List<ListedItem> {
  viewer = access.viewer(db, user, hunt_id)
  viewer.items(db).map(((id, item)) => ListedItem { id, details: item.details })
}

// The ids of the items whose scoring is fixed, because they have finds.
export query claimed(user: User, db: State, hunt_id: Text) -> List<Text> {
  ids = access.viewer(db, user, hunt_id).items(db).map(((id, _)) => copy id)
  ids.filter(id => has_finds(db, hunt_id, id))
}

export mutation add(user: User, edit db: State, edit tx: Tx, hunt_id: Text, details: ItemDetails) {
  host = access.list_editor(db, user, hunt_id)
  var order = order_of(db, hunt_id)
  if order.size >= max_items {
    fail calls.invalid("A hunt can have up to {max_items} items.")
  }

  id = tx.new_id()
  check_name(db, host, id, details.name)
  allowance.spend(edit db, user, tx.now)
  db.items.insert((hunt_id, id), Private(hunt_id, Item { details }))
  order.push(id)
  db.item_orders.put(hunt_id, order)
}

export mutation update(
  user: User,
  edit db: State,
  hunt_id: Text,
  id: Text,
  change: Edit<ItemDetails>,
) -> ItemDetails {
  host = access.list_editor(db, user, hunt_id)
  saved = host.item(db, id)
  details = change.over(saved.details)
  is_only_reworded = details
    == ItemDetails { ..saved.details, name: details.name, hint: details.hint }
  if has_finds(db, hunt_id, id) and not is_only_reworded {
    fail calls.invalid("This item has claims, so its winner, unit and points can't change.")
  }

  if details.name != saved.details.name { check_name(db, host, id, details.name) }
  db.items.put((hunt_id, id), Private(hunt_id, Item { details }))
  details
}

export mutation remove(user: User, edit db: State, hunt_id: Text, seen: Seen<ListedItem>) {
  host = access.list_editor(db, user, hunt_id)
  id = seen.value.id
  seen.check_unchanged(ListedItem { id, details: host.item(db, id).details })
  if has_finds(db, hunt_id, id) {
    fail calls.invalid("This item has claims, so it has to stay.")
  }

  db.items.remove((hunt_id, id))
  db.item_orders.put(hunt_id, order_of(db, hunt_id).filter(other => other != id))
}

// Puts an item just before another, or else last.
export mutation move(user: User, edit db: State, hunt_id: Text, id: Text, before: Text?) {
  _ = access.list_editor(db, user, hunt_id).item(db, id)
  var order = order_of(db, hunt_id).filter(other => other != id)
  place = order.find_where(other => other == before) else order.size
  order.insert(place, id)
  db.item_orders.put(hunt_id, order)
}

// Gives a new hunt its list. The items get rows and ids of their own, so the hunt that they came
// from shares nothing with this one.
pub fn start_list(edit db: State, edit tx: Tx, hunt_id: Str, list: [Item]) {
  claim identical(db, State { ..old db, items: db.items, item_orders: db.item_orders })
  claim db.item_orders.differs_only_at(old db.item_orders, hunt_id)
  claim (old db).item_orders.row(hunt_id) is none
  claim db.item_orders.row(hunt_id) is some(ids) and adds_just(old db, db, hunt_id, ids, list)

  var order = List<Text>()
  for done, item in list {
    invariant identical(db, State { ..old db, items: db.items })
    invariant adds_just(old db, db, hunt_id, order, list[..done])

    id = tx.new_id()
    db.items.insert((hunt_id, id), Private(hunt_id, item))
    order.push(id)
  }

  db.item_orders.insert(hunt_id, order)
}

// Whether each item has been saved under its new id, and no other item has changed.
spec fn adds_just(before: State, after: State, hunt_id: Str, ids: [Text], list: [Item]) -> Bool {
  ids.size == list.size
    and ids.all_distinct(id => id)
    and (every i in 0..ids.size {
      before.items.row((hunt_id, ids[i])) is none
        and identical(after.items.row((hunt_id, ids[i])), some(Private(hunt_id, list[i])))
    })
    and every key: (Text, Text) {
      (key.0 == hunt_id and ids.has(key.1))
        or identical(after.items.row(key), before.items.row(key))
    }
}

fn order_of(db: State, hunt_id: Str) -> List<Text> { db.item_orders.get(hunt_id) else [] }

fn has_finds(db: State, hunt_id: Str, id: Str) -> Bool { db.finds.count_under((hunt_id, id)) > 0 }

fn check_name(db: State, host: Viewer, id: Str, name: Str) {
  names.check_is_legible(name)
  for (other_id, other) in host.items(db) {
    if other_id != id and names.read_alike(other.details.name, name) {
      fail calls.invalid("That's already on the list.", field: "name")
    }
  }
}
