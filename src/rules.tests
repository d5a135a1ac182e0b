// These tests break each rule on purpose. The mutations never do, so nothing else would notice if
// a rule were weakened or removed.
import server/private_rows { Private }
import ../share/terms { Stage }
import ./state { Hunt, Item, ItemDetails }

// Hana hosts the hunt "park".
fn park() -> State {
  var db = State {}
  db.hunts.insert("park", hosted_by("hana"))
  put_leaf(edit db)
  db
}

fn hosted_by(host_id: Str) -> Hunt {
  Hunt { host_id, name: "Park", code: host_id, created: Moment.epoch() }
}

// Returns the name of the rule that stops `user_id` from making this edit, if any does.
fn broken_by(user_id: Str, before: State = park(), make_edit: fn(edit State)) -> Text? {
  var after = copy before, tx = saved_state.fake_tx(user_id, Moment.epoch())
  make_edit(edit after)
  saved_state.run_rules(before, after, edit tx)
  tx.broken_rule.map(rule => "{rule.text()}")
}

test "only staff can set someone else's name" {
  expect broken_by("ann", db => db.names.put("ann", "Ann")) is none
  expect broken_by("bo", db => db.names.put("ann", "Ann"))
    == "only staff can set someone else's name"
}

test "only its host changes a hunt" {
  rule = "only its host changes a hunt"
  expect broken_by("hana", db => {
    _ = db.hunts.update("park", it => { it.name = "Wood" })
  }) is none

  expect broken_by("ann", db => {
    _ = db.hunts.update("park", it => { it.name = "Wood" })
  }) == rule

  expect broken_by("ann", db => db.hunts.put("park", hosted_by("ann"))) == rule
  expect broken_by("ann", db => db.hunts.put("beach", hosted_by("bo"))) == rule
}

fn put_leaf(edit db: State, details: ItemDetails = ItemDetails { name: "Leaf" }) {
  db.items.put(("park", "leaf"), Private("park", Item { details, position: 0 }))
}

test "only the host changes the list" {
  rule = "only the host changes the list"
  expect broken_by("hana", db => put_leaf(edit db, details: ItemDetails { name: "Frond" })) is none
  expect broken_by("ann", db => put_leaf(edit db, details: ItemDetails { name: "Frond" })) == rule
  expect broken_by("ann", db => db.items.remove(("park", "leaf"))) == rule
}

fn set_stage(edit db: State, stage: Stage) {
  _ = db.hunts.update("park", hunt => { hunt.timing.stage = stage })
}

fn park_at(stage: Stage) -> State {
  var db = park()
  set_stage(edit db, stage)
  db
}

test "a hunt that has started stays started" {
  (rule, started) = ("a hunt that has started stays started", park_at(:hunting))
  expect broken_by("hana", before: started, db => set_stage(edit db, :judging)) is none
  expect broken_by("hana", before: started, db => set_stage(edit db, :planning)) == rule
  expect broken_by("hana", before: started, db => db.hunts.remove("park")) == rule
}

test "final results don't change" {
  (rule, over) = ("final results don't change", park_at(:finished))
  expect broken_by("hana", before: over, db => put_leaf(edit db, details: ItemDetails {
    name: "Frond",
  })) == rule
}
