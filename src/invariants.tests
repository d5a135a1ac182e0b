// As in rules.tests, each of these breaks an invariant on purpose.
import ./rules { add_coin, broken_by, remove_item }

test "the list has each item once" {
  rule = "the list has each item once"
  expect broken_by("hana", db => add_coin(edit db)) is none
  expect broken_by("hana", db => remove_item(edit db, "leaf")) is none
  expect broken_by("hana", db => db.items.remove(("park", "leaf"))) == rule
  expect broken_by("hana", db => db.item_orders.remove("park")) == rule

  wrong: List<Text> = each([], ["leaf", "leaf"], ["leaf", "coin"])
  expect broken_by("hana", db => db.item_orders.put("park", wrong)) == rule
}
