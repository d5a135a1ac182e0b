// What the store holds, in the words that claims use. No code calls these.
import server/private_rows
import ./scoring { Contest }
import ./state { Find, ItemDetails, Outcome, OutcomeDetails, State }

pub spec fn item(db: State, hunt_id: Str, id: Str) -> ItemDetails? {
  row = try db.items.row((hunt_id, id))
  row.read(private_rows.read_as(row.owner))?.details
}

// A hunt's items, in the host's order.
pub spec fn list(db: State, hunt_id: Str) -> [ItemDetails?] {
  (db.item_orders.row(hunt_id) else []).map(id => item(db, hunt_id, id))
}

pub spec fn find(db: State, hunt_id: Str, item_id: Str, number: Int) -> Find? {
  row = try db.finds.row((hunt_id, item_id, number))
  row.read(private_rows.read_as(row.owner))
}

pub spec fn details(outcome: Outcome) -> OutcomeDetails? {
  row = try outcome.details
  row.read(private_rows.read_as(row.owner))
}

// Whether a contest has its item as it's saved, each of that item's finds once, and no others.
pub spec fn is_contest(db: State, hunt_id: Str, contest: Contest) -> Bool {
  item(db, hunt_id, contest.item_id) == contest.item
    and scoring.has_distinct_numbers(contest)
    and (every gathered in contest.finds {
      find(db, hunt_id, contest.item_id, gathered.number) == gathered
    })
    and every number: Int {
      if find(db, hunt_id, contest.item_id, number) is some(stored) { contest.finds.has(stored) }
    }
}
