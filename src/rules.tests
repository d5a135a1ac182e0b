// These tests break each rule on purpose. The mutations never do, so nothing else would notice if
// a rule were weakened or removed.
import server/private_rows { Private }
import ./parks {
  accept_as, add_coin, broken_by, hosted_by, park, park_at, park_with_find, put_additions, put_leaf,
  put_person, put_team, remove_item, set_stage,
}
import ./state { Hunt, Item, ItemDetails, Participant, Team, TeamDetails }

// ## Hunts

test "only its host changes a hunt" {
  rule = "only its host changes a hunt"
  expect broken_by("hana", db => {
    _ = db.hunts.update("park", it => { it.name = "Wood" })
  }) is none

  expect broken_by("ann", db => {
    _ = db.hunts.update("park", it => { it.name = "Wood" })
  }) == rule

  expect broken_by("ann", db => db.hunts.put("park", hosted_by("ann"))) == rule
  expect broken_by("ann", db => db.hunts.put("beach", hosted_by("bo"))) == rule
}

test "a hunt that has started stays started" {
  (rule, started) = ("a hunt that has started stays started", park_at(:hunting))
  expect broken_by("hana", before: started, db => set_stage(edit db, :judging)) is none
  expect broken_by("hana", before: started, db => set_stage(edit db, :planning)) == rule
  expect broken_by("hana", before: started, db => db.hunts.remove("park")) == rule
}

test "results aren't declared while a find is waiting" {
  rule = "results aren't declared while a find is waiting"
  expect broken_by(
    "hana",
    before: park_with_find(status: :rejected),
    db => set_stage(edit db, :finished),
  ) is none
  expect broken_by("hana", before: park_with_find(), db => set_stage(edit db, :finished)) == rule
}

test "final results don't change" {
  (rule, over) = ("final results don't change", park_at(:finished))
  expect broken_by("hana", before: over, db => put_leaf(edit db, details: ItemDetails {
    name: "Frond",
  })) == rule

  expect broken_by("hana", before: over, db => put_team(edit db, "bees")) == rule
  expect broken_by("hana", before: over, db => db.teams.remove(("park", "owls"))) == rule
}

test "the list is only reordered until the results are final" {
  var hunt = park_at(:judging)
  add_coin(edit hunt)
  reordered: List<Text> = ["coin", "leaf"]
  expect broken_by("hana", before: hunt, db => db.item_orders.put("park", reordered)) is none
  set_stage(edit hunt, :finished)
  expect broken_by("hana", before: hunt, db => db.item_orders.put("park", reordered))
    == "final results don't change"
}

test "no find is ruled on while the results are final" {
  var park = park_with_find(status: :rejected)
  set_stage(edit park, :finished)
  expect broken_by("jo", before: park, db => accept_as(edit db, "jo"))
    == "final results don't change"
}

// ## Lists

test "only the host changes the list" {
  rule = "only the host changes the list"
  expect broken_by("hana", db => put_leaf(edit db, details: ItemDetails { name: "Frond" })) is none
  expect broken_by("ann", db => put_leaf(edit db, details: ItemDetails { name: "Frond" })) == rule
  expect broken_by("ann", db => db.items.remove(("park", "leaf"))) == rule
  expect broken_by("ann", db => db.item_orders.put("park", [])) == rule
}

fn list_a_shell(edit db: State) {
  db.items.put(("beach", "shell"), Private("beach", Item {
    details: ItemDetails { name: "Shell" },
  }))

  db.item_orders.put("beach", ["shell"])
}

test "a hunt may come with a list, but only from its host" {
  rule = "only the host changes the list"
  expect broken_by("bo", db => {
    db.hunts.put("beach", hosted_by("bo"))
    list_a_shell(edit db)
  }) is none

  expect broken_by("bo", db => list_a_shell(edit db)) == rule
  var with_beach = park()
  with_beach.hunts.put("beach", hosted_by("bo"))
  expect broken_by("hana", before: with_beach, db => list_a_shell(edit db)) == rule
}

test "an item that has finds keeps its unit, direction and points" {
  (rule, park) = ("an item that has finds keeps its unit, direction and points", park_with_find())
  expect broken_by("hana", before: park, db => put_leaf(edit db, details: ItemDetails {
    name: "Frond",
  })) is none

  expect broken_by("hana", before: park, db => db.items.remove(("park", "leaf"))) == rule

  changed = each(
    ItemDetails { name: "Leaf", unit: "m" },
    ItemDetails { name: "Leaf", direction: :low },
    ItemDetails { name: "Leaf", points: 99 },
  )
  expect broken_by("hana", before: park, db => put_leaf(edit db, details: changed)) == rule
}

test "an item that has finds stays on the list" {
  rule = "an item that has finds stays on the list"
  var park = park_with_find()
  add_coin(edit park)
  expect broken_by("hana", before: park, db => db.item_orders.put("park", ["coin", "leaf"])) is none
  expect broken_by("hana", before: park, db => remove_item(edit db, "coin")) is none
  expect broken_by("hana", before: park, db => db.item_orders.put("park", ["coin"])) == rule
  expect broken_by("hana", before: park, db => db.item_orders.remove("park")) == rule
}

fn copy_to_beach(edit db: State) {
  db.hunts.put("beach", Hunt { ..hosted_by("hana"), code: "beach" })
  list_a_shell(edit db)
}

test "a change to one hunt or its list touches no other hunt" {
  rule = "a change to one hunt or its list touches no other hunt"
  expect broken_by("hana", db => copy_to_beach(edit db)) is none

  // Neither making the copy nor changing its list later may reach the park.
  var with_beach = park()
  is_later = each(false, true)
  if is_later { copy_to_beach(edit with_beach) }
  slip = each(0..5)
  expect broken_by("hana", before: with_beach, db => {
    if is_later { db.item_orders.put("beach", []) } else { copy_to_beach(edit db) }
    match slip {
      0 => put_leaf(edit db, details: ItemDetails { name: "Frond" })
      1 => db.item_orders.remove("park")
      2 => set_stage(edit db, :hunting)
      3 => db.teams.remove(("park", "owls"))
      else => db.participants.remove(("park", "jo"))
    }
  }) == rule
}

// ## People and teams

test "only the host appoints judges and manages people" {
  (rule, judge) =
    ("only the host appoints judges and manages people", Participant { is_judge: true })
  playing_judge = Participant { ..judge, team_id: "foxes" }
  expect broken_by("hana", db => put_person(edit db, "ann", playing_judge)) is none
  expect broken_by("bo", db => put_person(edit db, "bo", Participant {})) is none
  expect broken_by("bo", db => put_person(edit db, "bo", judge)) == rule
  expect broken_by("ann", db => put_person(edit db, "jo", Participant {})) == rule

  var without_bo = park()
  put_person(edit without_bo, "bo", Participant { presence: :removed })
  expect broken_by("bo", before: without_bo, db => put_person(edit db, "bo", Participant {}))
    == rule
}

test "only the host changes someone's team once the hunt has started" {
  frog = Participant { team_id: "frogs" }
  expect broken_by("ann", db => put_person(edit db, "ann", frog)) is none
  expect broken_by("ann", before: park_at(:hunting), db => put_person(edit db, "ann", frog))
    == "only the host appoints judges and manages people"
}

test "nobody is put in a hunt by someone else" {
  var without_bo = park()
  put_person(edit without_bo, "bo", Participant { presence: :left })
  id = each("bo", "stranger")
  expect broken_by(id, before: without_bo, db => put_person(edit db, id, Participant {})) is none
  expect broken_by("hana", before: without_bo, db => put_person(edit db, id, Participant {}))
    == "nobody is put in a hunt by someone else"
}

test "after the start, only the host puts anyone on an existing team" {
  rule = "after the start, only the host puts anyone on an existing team"
  player = Participant { team_id: each("foxes", "owls") }  // The owls have nobody.
  expect broken_by("bo", db => put_person(edit db, "bo", player)) is none

  var started = park_at(each(:hunting, :judging))
  expect broken_by("bo", before: started, db => put_person(edit db, "bo", player)) == rule
  put_person(edit started, "bo", Participant {})
  expect broken_by("bo", before: started, db => put_person(edit db, "bo", player)) == rule
  expect broken_by("hana", before: started, db => put_person(edit db, "bo", player)) is none
  expect broken_by("bo", before: started, db => {
    put_team(edit db, "bees")
    put_person(edit db, "bo", Participant { team_id: "bees" })
  }) is none

  put_person(edit started, "bo", Participant { ..player, presence: :left })
  expect broken_by("bo", before: started, db => put_person(edit db, "bo", player)) is none
}

test "only its players and the host change a team, and one with finds stays" {
  rule = "only its players and the host change a team, and one with finds stays"
  foxes = Team { details: TeamDetails { name: "Foxes", mascot: :fox } }
  expect broken_by(each("ann", "hana"), db => db.teams.put(("park", "foxes"), foxes)) is none
  expect broken_by("jo", db => db.teams.put(("park", "foxes"), foxes)) == rule

  var park = park_with_find()
  park.teams.put(("park", "foxes"), foxes)
  expect broken_by("hana", before: park, db => db.teams.remove(("park", "foxes"))) == rule

  put_person(edit park, "ann", Participant { presence: :left, team_id: "foxes" })
  expect broken_by("ann", before: park, db => put_team(edit db, "foxes")) == rule
}

// ## Accounts

test "only staff can set someone else's name" {
  expect broken_by("ann", db => db.names.put("ann", "Ann")) is none
  expect broken_by("bo", db => db.names.put("ann", "Ann"))
    == "only staff can set someone else's name"
}

fn add_bos_hunt(edit db: State, counted_as: Int) {
  db.hunts.put("beach", hosted_by("bo"))
  put_additions(edit db, "bo", counted_as)
}

test "an account only adds so much in a day" {
  rule = "an account only adds so much in a day"
  var busy = park()
  put_additions(edit busy, "bo", 9_999)
  expect broken_by("bo", before: busy, db => add_bos_hunt(edit db, 10_000)) is none
  expect broken_by("bo", before: busy, db => add_bos_hunt(edit db, 9_999)) == rule
  expect broken_by("bo", before: busy, db => add_bos_hunt(edit db, 10_001)) == rule
  expect broken_by(each("bo", "ann"), before: busy, db => db.additions.remove("bo")) == rule
}
