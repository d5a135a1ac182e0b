// As in rules.tests, each of these breaks an invariant on purpose.
import ./rules { add_coin, broken_by, put_person, remove_item }
import ./state { Participant }

test "the list has each item once" {
  rule = "the list has each item once"
  expect broken_by("hana", db => add_coin(edit db)) is none
  expect broken_by("hana", db => remove_item(edit db, "leaf")) is none
  expect broken_by("hana", db => db.items.remove(("park", "leaf"))) == rule
  expect broken_by("hana", db => db.item_orders.remove("park")) == rule

  wrong: List<Text> = each([], ["leaf", "leaf"], ["leaf", "coin"])
  expect broken_by("hana", db => db.item_orders.put("park", wrong)) == rule
}

test "someone who has gone isn't a judge, and has no team if they were removed" {
  rule = "someone who has gone isn't a judge, and has no team if they were removed"
  fair = each(Participant { presence: :left, team_id: "foxes" }, Participant { presence: :removed })
  expect broken_by("hana", db => put_person(edit db, "fay", fair)) is none

  unfair = each(
    Participant { presence: :left, is_judge: true },
    Participant { presence: :removed, is_judge: true },
    Participant { presence: :removed, team_id: "foxes" },
  )
  expect broken_by("hana", db => put_person(edit db, "fay", unfair)) == rule
}
