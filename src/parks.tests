// Builds saved rows by hand, for the tests that need rows which no mutation would write, or that
// call the exports with no server.
import time
import server/private_rows { Private }
import server/saved_state
import ../share/figures { Figure }
import ../share/terms { Stage, Status }
import ./old_finds { FindV1 }
import ./state {
  Additions, Find, Hunt, Item, ItemDetails, ItemName, Outcome, OutcomeDetails, Participant, Ruling,
  State, Team, TeamDetails, TeamName, UserName,
}

// ## Parks

// Hana hosts the hunt "park". Ann plays for the foxes, Jo judges, and Fay does both.
pub fn park() -> State {
  var db = State {}
  db.hunts.insert("park", hosted_by("hana"))
  put_leaf(edit db)
  db.item_orders.put("park", ["leaf"])
  for team_id in ["foxes", "frogs", "owls"] { put_team(edit db, team_id) }
  put_person(edit db, "ann", Participant { team_id: "foxes" })
  put_person(edit db, "jo", Participant { is_judge: true })
  put_person(edit db, "fay", Participant { team_id: "foxes", is_judge: true })
  db
}

pub fn park_at(stage: Stage) -> State {
  var db = park()
  set_stage(edit db, stage)
  db
}

pub fn park_with_find(status: Status = :waiting) -> State {
  var db = park_at(:hunting)
  set_status(edit db, status)
  db
}

// The foxes and the leaf have the first name, and the frogs and the coin the second.
pub fn park_named(first: Str, second: Str) -> State {
  var db = park_with_find()
  db.participants.put(("park", "hana"), Participant {})
  put_team(edit db, "foxes", name: TeamName(first))
  db.teams.put(("park", "frogs"), Team { details: frogs_named(second) })
  put_leaf(edit db, details: item_named(first))
  db.items.put(("park", "coin"), Private("park", Item { details: item_named(second) }))
  db.item_orders.put("park", ["leaf", "coin"])
  db
}

// These are the rows that an earlier release saved when Hana accepted the foxes' 34 cm, and Jo
// struck it.
pub fn old_park() -> State {
  var db = park_with_find()
  put_leaf(edit db, details: ItemDetails { name: "Leaf", unit: "cm" })
  put_team(edit db, "foxes", name: "Foxes")
  for name in ["ann", "hana", "jo"] { db.names.put(name, UserName(name)) }
  db.participants.put(("park", "hana"), Participant { is_judge: true })
  db.finds.put(("park", "leaf", 1), Private("park", Find.upgrade(FindV1 {
    number: 1,
    item_id: "leaf",
    team_id: "foxes",
    author_id: "ann",
    description: "Oak",
    figure: 34,
    entered: Moment.epoch(),
    status: :struck,
    ruling: Ruling { judge_id: "jo", reason: "Two leaves taped", at: Moment.epoch() },
  })))

  accepted = Outcome {
    item_id: "leaf",
    find_number: 1,
    status: :accepted,
    judge_id: "hana",
    at: Moment.epoch(),
    was_held_by: none,
    held_by: "foxes",
  }

  struck = Outcome {
    ..accepted,
    status: :struck,
    judge_id: "jo",
    was_held_by: "foxes",
    held_by: none,
  }

  db.outcomes.insert(("park", 1), accepted)
  db.outcomes.insert(("park", 2), struck)
  db
}

// ## Rows

pub fn hosted_by(host_id: Str) -> Hunt {
  Hunt { host_id, name: "Park", code: host_id, created: Moment.epoch() }
}

pub const anns_leaf = Find {
  number: 1,
  item_id: "leaf",
  team_id: "foxes",
  author_id: "ann",
  description: "Oak",
  figure: 12,
  entered: Moment.epoch(),
}

// What `rule_as` saves of a ruling that keeps the figure.
pub const why = OutcomeDetails { reason: "Why", figure: 12, is_measurement: false }

pub fn frogs_named(name: Str) -> TeamDetails { TeamDetails { name: TeamName(name), mascot: :frog } }

pub fn item_named(name: Str) -> ItemDetails { ItemDetails { name: ItemName(name) } }

// ## Edits

pub fn set_stage(edit db: State, stage: Stage) {
  _ = db.hunts.update("park", hunt => { hunt.timing.stage = stage })
}

pub fn put_leaf(edit db: State, details: ItemDetails = ItemDetails { name: "Leaf" }) {
  db.items.put(("park", "leaf"), Private("park", Item { details }))
}

pub fn add_coin(edit db: State) {
  db.items.put(("park", "coin"), Private("park", Item { details: ItemDetails { name: "Coin" } }))
  db.item_orders.put("park", ["leaf", "coin"])
}

pub fn remove_item(edit db: State, id: Str) {
  db.items.remove(("park", id))
  _ = db.item_orders.update("park", ids => ids.retain(other => other != id))
}

pub fn put_team(edit db: State, id: Str, name: TeamName = "A team") {
  db.teams.put(("park", id), Team { details: TeamDetails { name, mascot: :fox } })
}

pub fn put_person(edit db: State, id: Str, person: Participant) {
  db.participants.put(("park", id), person)
}

pub fn put_additions(edit db: State, user_id: Str, count: Int) {
  db.additions.put(user_id, Additions { day: time.date(Moment.epoch()), count })
}

pub fn put_find(edit db: State, find: Find) {
  db.finds.put(("park", find.item_id, find.number), Private("park", find))
}

pub fn set_status(edit db: State, status: Status) {
  put_find(edit db, Find { ..anns_leaf, status })
}

pub fn withdraw_as(edit db: State, user_id: Text?) {
  put_find(edit db, Find { ..anns_leaf, status: :withdrawn, withdrawn_by: user_id })
}

// Saves all that a ruling on Ann's leaf should.
pub fn rule_as(
  edit db: State,
  judge_id: Str,
  status: Status,
  measured: Figure? = none,
  is_measurement: Bool = false,
) {
  number = db.outcomes.count_under("park") + 1
  ruling = Ruling { judge_id, reason: why.reason, at: Moment.epoch(), number, is_measurement }
  put_find(edit db, Find { ..anns_leaf, status, ruling, measured })
  db.dealings.put(("foxes", judge_id), :ruled_on)
  db.outcomes.insert(("park", number), Outcome {
    item_id: "leaf",
    find_number: 1,
    status,
    judge_id,
    at: Moment.epoch(),
    was_held_by: none,
    held_by: none,
    details: Private("park", OutcomeDetails { ..why, figure: measured else 12, is_measurement }),
  })
}

pub fn accept_as(edit db: State, judge_id: Str) { rule_as(edit db, judge_id, :accepted) }

pub fn measure_as(edit db: State, judge_id: Str, status: Status = :accepted) {
  rule_as(edit db, judge_id, status, measured: 11, is_measurement: true)
}

// ## Trying an edit

// Returns the name of the rule that stops `user_id` from making this edit, if any does. The edit is
// counted as their first addition of the day.
pub fn broken_by(user_id: Str, before: State = park(), make_edit: fn(edit State)) -> Text? {
  var after = copy before, tx = saved_state.fake_tx(user_id, Moment.epoch())
  put_additions(edit after, user_id, 1)
  make_edit(edit after)
  saved_state.run_rules(before, after, edit tx)
  tx.broken_rule.map(rule => "{rule.text()}")
}
