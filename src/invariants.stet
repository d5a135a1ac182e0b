// How the saved rows agree with one another. `is_valid` says so of all the rows, for proofs. The
// functions below it test just the rows that a change touched, for `State.invariants`.
import ./state { State }

pub spec fn is_valid(db: State) -> Bool { lists_each_item_once(db) }

pub proof fn a_new_store_is_valid() { claim is_valid(State {}) }

// ## The list

// The board goes by `item_orders`. An item that wasn't there would score nothing, and one that was
// there twice would score double.
pub spec fn lists_each_item_once(db: State) -> Bool {
  every hunt_id: Text {
    (db.item_orders.row(hunt_id) else []).all_distinct(id => id) and every id: Text {
      (db.item_orders.row(hunt_id) else []).has(id) == (db.items.row((hunt_id, id)) is not none)
    }
  }
}

pub fn lists_match_items(before: State, after: State) -> Bool {
  after.items.all_changes(
    before.items,
    ((hunt_id, id), _, _) => is_listed_if_saved(after, hunt_id, id),
  )
    and after.item_orders.all_changes(before.item_orders, (hunt_id, was, now) => {
      names_saved_items_once(after, hunt_id, now else [])
        and (was else []).all(id => is_listed_if_saved(after, hunt_id, id))
    })
    // A proof can't follow the loops in those closures, so a start walks the tables too.
    and (before.items.size() > 0 or all_lists_match(after))
}

fn all_lists_match(db: State) -> Bool {
  claim if result { lists_each_item_once(db) }

  db.items.all().keys().all(((hunt_id, id)) => is_listed_if_saved(db, hunt_id, id))
    and db.item_orders.all()
      .keys()
      .all(hunt_id => names_saved_items_once(db, hunt_id, db.item_orders.get(hunt_id) else []))
}

fn is_listed_if_saved(db: State, hunt_id: Str, id: Str) -> Bool {
  (db.item_orders.get(hunt_id) else []).has(id) == db.items.has((hunt_id, id))
}

fn names_saved_items_once(db: State, hunt_id: Str, ids: [Text]) -> Bool {
  claim result
    == (ids.all_distinct(id => id) and every id in ids { db.items.row((hunt_id, id)) is not none })

  for i, id in ids {
    if ids[..i].has(id) or not db.items.has((hunt_id, id)) { return false }
  }

  true
}

// ## People

// A row is kept for someone who goes, and whatever is left in it they get back if they return.
pub fn leavers_keep_no_part(before: State, after: State) -> Bool {
  after.participants.all_changes(before.participants, (_, _, now) => {
    person = now else return true
    match person.presence {
      :present => true
      :left => not person.is_judge
      :removed => not person.is_judge and person.team_id is none
    }
  })
}
