// How the saved rows agree with one another. `is_valid` says so of all the rows, for proofs, and
// `State.invariants` tests it of those that each change touched.
import server/private_rows { Private }
import ./find_rules { opened }
import ./state { Find, FindKey, State }

pub spec fn is_valid(db: State) -> Bool {
  items_are_filed_rightly(db) and finds_are_filed_rightly(db) and lists_each_item_once(db)
}

pub proof fn a_new_store_is_valid() { claim is_valid(State {}) }

// A hunt's people can't open a row that has another owner.
pub spec fn items_are_filed_rightly(db: State) -> Bool {
  every key: (Text, Text) {
    if db.items.row(key) is some(row) { row.owner == key.0 }
  }
}

// A find would drop out of the scores if its hunt couldn't open it, or if its item had gone.
pub spec fn finds_are_filed_rightly(db: State) -> Bool {
  every key: FindKey {
    if db.finds.row(key) is some(row) {
      row.read(private_rows.read_as(key.0)) is some(find)
        and find.item_id == key.1
        and find.number == key.2
        and db.items.row((key.0, key.1)) is not none
    }
  }
}

// The board goes by `item_orders`. An item that wasn't there would score nothing, and one that was
// there twice would score double.
pub spec fn lists_each_item_once(db: State) -> Bool {
  every hunt_id: Text {
    (db.item_orders.row(hunt_id) else []).all_distinct(id => id) and every id: Text {
      (db.item_orders.row(hunt_id) else []).has(id) == (db.items.row((hunt_id, id)) is not none)
    }
  }
}

// This reads every row, so it's only for a start.
pub fn all_rows_are_valid(db: State) -> Bool {
  claim if result { is_valid(db) }

  db.items.all()
      .keys()
      .all(key => db.items.get(key)?.owner == key.0 and is_listed_if_saved(db, key.0, key.1))
    and db.finds.all()
      .keys()
      .all(
        key => db.finds.get(key) is some(row)
          and belongs_at(row, key)
          and db.items.has((key.0, key.1))
      )
    and db.item_orders.all()
      .keys()
      .all(id => names_saved_items_once(db, id, db.item_orders.get(id) else []))
}

// ## The rows that a change touched

pub fn rows_match_keys(before: State, after: State) -> Bool {
  after.items.all_changes(before.items, (key, _, now) => now is none or now?.owner == key.0)
    and after.finds.all_changes(before.finds, (key, _, now) => {
      row = now else return true
      belongs_at(row, key)
    })
}

pub fn finds_have_items(before: State, after: State) -> Bool {
  after.finds.all_changes(
    before.finds,
    (key, was, _) => was is not none or after.items.has((key.0, key.1)),
  )
    and after.items.all_changes(
      before.items,
      (key, _, now) => now is not none or after.finds.count_under(key) == 0,
    )
}

pub fn lists_match_items(before: State, after: State) -> Bool {
  after.items.all_changes(before.items, (key, _, _) => is_listed_if_saved(after, key.0, key.1))
    and after.item_orders.all_changes(before.item_orders, (hunt_id, was, now) => {
      names_saved_items_once(after, hunt_id, now else [])
        and (was else []).all(id => is_listed_if_saved(after, hunt_id, id))
    })
}

// A row is kept for someone who goes, and whatever is left in it they get back if they return.
pub fn leavers_keep_no_part(before: State, after: State) -> Bool {
  after.participants.all_changes(before.participants, (_, _, now) => {
    person = now else return true
    match person.presence {
      :present => true
      :left => not person.is_judge
      :removed => not person.is_judge and person.team_id is none
    }
  })
}

// Someone whose team had gone could enter a find that no board could show.
pub fn people_have_real_teams(before: State, after: State) -> Bool {
  joined_teams_exist = after.participants.all_changes(
    before.participants,
    ((hunt_id, _), was, now) => {
      team_id = now?.team_id else return true
      was?.team_id == team_id or after.teams.has((hunt_id, team_id))
    },
  )

  joined_teams_exist and after.teams.all_changes(before.teams, ((hunt_id, team_id), _, now) => {
    now is not none
      or not after.participants.all()
        .under(hunt_id)
        .values()
        .any(person => person.team_id == team_id)
  })
}

// ## Facts about a row

fn belongs_at(row: Private<Find>, key: FindKey) -> Bool {
  opened(row) is some(find) and (row.owner, find.item_id, find.number) == key
}

fn is_listed_if_saved(db: State, hunt_id: Str, id: Str) -> Bool {
  (db.item_orders.get(hunt_id) else []).has(id) == db.items.has((hunt_id, id))
}

fn names_saved_items_once(db: State, hunt_id: Str, ids: [Text]) -> Bool {
  claim result
    == (ids.all_distinct(id => id) and every id in ids { db.items.row((hunt_id, id)) is not none })

  for i, id in ids {
    if ids[..i].has(id) or not db.items.has((hunt_id, id)) { return false }
  }

  true
}
