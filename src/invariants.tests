// As in rules.tests, each of these breaks an invariant on purpose.
import ./parks { add_coin, anns_leaf, broken_by, park_at, park_with_find, put_person, remove_item }
import ./state { Item, ItemDetails, Participant }

test "the list has each item once" {
  rule = "the list has each item once"
  expect broken_by("hana", db => add_coin(edit db)) is none
  expect broken_by("hana", db => remove_item(edit db, "leaf")) is none
  expect broken_by("hana", db => db.items.remove(("park", "leaf"))) == rule
  expect broken_by("hana", db => db.item_orders.remove("park")) == rule

  wrong: List<Text> = each([], ["leaf", "leaf"], ["leaf", "coin"])
  expect broken_by("hana", db => db.item_orders.put("park", wrong)) == rule
}

test "someone who has gone isn't a judge, and has no team if they were removed" {
  rule = "someone who has gone isn't a judge, and has no team if they were removed"
  fair = each(Participant { presence: :left, team_id: "foxes" }, Participant { presence: :removed })
  expect broken_by("hana", db => put_person(edit db, "fay", fair)) is none

  unfair = each(
    Participant { presence: :left, is_judge: true },
    Participant { presence: :removed, is_judge: true },
    Participant { presence: :removed, team_id: "foxes" },
  )
  expect broken_by("hana", db => put_person(edit db, "fay", unfair)) == rule
}

test "everyone's team is in their hunt" {
  rule = "everyone's team is in their hunt"
  expect broken_by("hana", db => db.teams.remove(("park", "owls"))) is none
  expect broken_by("hana", db => db.teams.remove(("park", "foxes"))) == rule
  expect broken_by("ann", db => put_person(edit db, "ann", Participant { team_id: "bees" })) == rule
}

fn give_leaf_to_beach(edit db: State) {
  db.items.put(("park", "leaf"), Private("beach", Item { details: ItemDetails { name: "Leaf" } }))
}

test "a private row belongs to its hunt" {
  rule = "a private row belongs to its hunt, and a find is saved under its own item and number"
  expect broken_by("hana", db => give_leaf_to_beach(edit db)) == rule
  expect rule == broken_by("ann", before: park_at(:hunting), db => {
    db.finds.put(("park", "leaf", 1), Private("ann", anns_leaf))
  })
}

// A rule in `State.rules` would stop each of these changes first, so this asks the invariant
// itself.
test "a find's item exists" {
  park = park_with_find()
  var without_leaf = copy park, with_stray = copy park
  remove_item(edit without_leaf, "leaf")
  with_stray.finds.put(("park", "coin", 1), Private("park", anns_leaf))
  expect not finds_have_items(park, without_leaf)
  expect not finds_have_items(park, with_stray) and not rows_match_keys(park, with_stray)
}

test "a start accepts valid rows, and refuses any that the board would miscount" {
  var db = park_with_find()
  add_coin(edit db)
  expect all_rows_are_valid(db)
  match each(0..6) {
    0 => give_leaf_to_beach(edit db)
    1 => db.finds.put(("park", "leaf", 1), Private("beach", anns_leaf))
    2 => db.finds.put(("park", "leaf", 2), Private("park", anns_leaf))
    3 => remove_item(edit db, "leaf")
    4 => db.item_orders.put("park", ["coin"])
    else => db.item_orders.put("park", ["leaf", "coin", "leaf"])
  }

  expect not all_rows_are_valid(db)
}
