// As in rules.tests, each of these breaks a rule on purpose.
import ../share/terms { Status }
import ./parks {
  accept_as, anns_leaf, broken_by, measure_as, park_at, park_with_find, put_find, put_person,
  rule_as, set_status, why, withdraw_as,
}

// ## Finds

test "a find is entered in one's own name, for one's own team, while the hunt is on" {
  rule = "a find is entered in one's own name, for one's own team, while the hunt is on"
  var park = park_at(:hunting)
  expect broken_by("ann", before: park, db => put_find(edit db, anns_leaf)) is none
  expect broken_by("fay", before: park, db => put_find(edit db, anns_leaf)) == rule
  expect broken_by("ann", before: park, db => put_find(edit db, Find {
    ..anns_leaf,
    team_id: "owls",
  })) == rule

  expect broken_by("ann", before: park, db => put_find(edit db, Find {
    ..anns_leaf,
    item_id: "coin",
  })) == rule

  expect broken_by("ann", before: park, db => set_status(edit db, :accepted)) == rule
  expect broken_by(
    "ann",
    before: park_at(each(:planning, :judging)),
    db => put_find(edit db, anns_leaf),
  ) == rule

  _ = park.hunts.update("park", hunt => { hunt.timing.ends_at = Moment.epoch() })
  expect broken_by("ann", before: park, db => put_find(edit db, anns_leaf)) == rule
}

test "a find is never altered, removed or numbered out of turn" {
  (rule, park) = ("a find is never altered, removed or numbered out of turn", park_with_find())
  expect broken_by("ann", before: park, db => put_find(edit db, Find { ..anns_leaf, number: 2 }))
    is none
  expect broken_by("ann", before: park, db => put_find(edit db, Find { ..anns_leaf, number: 0 }))
    == rule
  expect broken_by("ann", before: park, db => put_find(edit db, Find { ..anns_leaf, figure: 99 }))
    == rule
  expect rule == broken_by("jo", before: park, db => {
    put_find(edit db, Find { ..anns_leaf, old_reason: "Made up" })
  })

  expect broken_by("hana", before: park, db => db.finds.remove(("park", "leaf", 1))) == rule
}

test "only its own team withdraws a waiting find, and that's for good" {
  rule = "only its own team withdraws a waiting find, and that's for good"
  expect broken_by("fay", before: park_with_find(), db => withdraw_as(edit db, "fay")) is none
  expect broken_by("jo", before: park_with_find(), db => set_status(edit db, :withdrawn)) == rule
  expect broken_by(
    "ann",
    before: park_with_find(status: :accepted),
    db => set_status(edit db, :withdrawn),
  ) == rule
  expect broken_by(
    "ann",
    before: park_with_find(status: :withdrawn),
    db => set_status(edit db, :waiting),
  ) == rule
}

test "a withdrawal names the person who made it, and that never changes" {
  rule = "a withdrawal names the person who made it, and that never changes"
  other: Text? = each(some("ann"), none)
  var park = park_with_find()
  expect broken_by("fay", before: park, db => withdraw_as(edit db, other)) == rule
  expect rule == broken_by("ann", before: park, db => {
    put_find(edit db, Find { ..anns_leaf, number: 2, withdrawn_by: "fay" })
  })

  // The rule that a withdrawal is for good would stop these first, so this asks the rule itself.
  var renamed = copy park
  withdraw_as(edit park, "fay")
  withdraw_as(edit renamed, other)
  expect not withdrawals_are_signed(park, renamed, saved_state.fake_tx("ann", Moment.epoch()))
  expect not withdrawals_are_signed(renamed, park, saved_state.fake_tx("fay", Moment.epoch()))
}

// ## Judging

test "only a judge rules on a find, and never on their own team's" {
  rule = "only a judge rules on a find, and never on their own team's"
  var park = park_with_find()
  put_person(edit park, "bo", Participant { team_id: "frogs" })
  put_person(edit park, "rex", Participant { presence: :removed, is_judge: true })
  expect broken_by("jo", before: park, db => accept_as(edit db, "jo")) is none
  expect broken_by("jo", before: park, db => accept_as(edit db, "hana")) == rule

  other = each("fay", "ann", "bo", "rex", "stranger")
  expect broken_by(other, before: park, db => accept_as(edit db, other)) == rule
  expect broken_by(other, before: park, db => measure_as(edit db, other)) == rule
}

test "nobody both plays for a team and rules on its finds" {
  rule = "nobody both plays for a team and rules on its finds"
  (judge, fox) = (Participant { is_judge: true }, Participant { is_judge: true, team_id: "foxes" })
  var park = park_with_find()
  expect broken_by("hana", before: park, db => put_person(edit db, "jo", fox)) is none
  expect broken_by("hana", before: park, db => put_person(edit db, "fay", judge)) == rule
  expect rule == broken_by("jo", before: park, db => {
    accept_as(edit db, "jo")
    db.dealings.remove(("foxes", "jo"))
  })

  put_person(edit park, "fay", judge)
  park.record_dealing("foxes", "fay", :played_for)
  expect broken_by("fay", before: park, db => accept_as(edit db, "fay")) == rule

  accept_as(edit park, "jo")
  expect broken_by("hana", before: park, db => put_person(edit db, "jo", fox)) == rule
}

test "a ruling accepts, rejects, strikes, reinstates or measures a find, and nothing else" {
  from: Status = each(:waiting, :accepted, :rejected, :struck)
  to: Status = each(:waiting, :accepted, :rejected, :struck)
  broken = broken_by("jo", before: park_with_find(status: from), db => rule_as(edit db, "jo", to))
  fair: List<(Status, Status)> = [
    (:waiting, :accepted), (:waiting, :rejected), (:accepted, :struck), (:rejected, :accepted),
    (:struck, :accepted),
  ]

  rule = "a ruling accepts, rejects, strikes, reinstates or measures a find, and nothing else"
  if fair.has((from, to)) { expect broken is none } else { expect broken == rule }

  measuring = broken_by(
    "jo",
    before: park_with_find(status: from),
    db => measure_as(edit db, "jo", status: to),
  )
  if to is :accepted { expect measuring is none } else { expect measuring == rule }
  expect rule == broken_by("jo", before: park_with_find(status: from), db => {
    rule_as(edit db, "jo", to, measured: none, is_measurement: true)
  })
}

test "the figure that counts only changes when a judge measures the find" {
  rule = "the figure that counts only changes when a judge measures the find"
  var park = park_with_find()
  expect broken_by("jo", before: park, db => rule_as(edit db, "jo", :accepted, measured: 11))
    == rule
  expect rule == broken_by("ann", before: park, db => {
    put_find(edit db, Find { ..anns_leaf, number: 2, measured: 99 })
  })

  expect rule == broken_by("ann", before: park, db => {
    put_find(edit db, Find { ..anns_leaf, status: :withdrawn, withdrawn_by: "ann", measured: 99 })
  })

  measure_as(edit park, "jo")
  expect broken_by("jo", before: park, db => rule_as(edit db, "jo", :struck, measured: 11)) is none
  expect broken_by("jo", before: park, db => rule_as(edit db, "jo", :struck)) == rule
}

// ## Histories

test "no ruling in a history or the news is ever altered or removed" {
  rule = "no ruling in a history or the news is ever altered or removed"
  var park = park_with_find()
  rule_as(edit park, "jo", :rejected)
  expect broken_by("hana", before: park, db => db.outcomes.remove(("park", 1))) == rule
  expect rule == broken_by("jo", before: park, db => {
    _ = db.outcomes.update(("park", 1), line => { line.details = none })
  })
}

test "a find's history has each of its rulings, and no others" {
  fault = each(0..12)
  broken = broken_by("jo", before: park_with_find(), db => {
    accept_as(edit db, "jo")
    var line = db.outcomes.get(("park", 1)) else panic("it was just added")
    match fault {
      0 => line.find_number = 2
      1 => line.status = :rejected
      2 => line.judge_id = "hana"
      3 => line.at = Moment.epoch() + 1s
      4 => line.details = none
      5 => line.details = Private("park", OutcomeDetails { ..why, reason: "Another" })
      6 => line.details = Private("park", OutcomeDetails { ..why, figure: 13 })
      7 => line.details = Private("park", OutcomeDetails { ..why, is_measurement: true })
      8 => line.details = Private("beach", why)
      9 => db.outcomes.put(("park", 2), line)
      10 => put_find(edit db, anns_leaf)  // A line, and no ruling.
      else => {}
    }

    if fault < 11 { db.outcomes.put(("park", 1), line) } else { db.outcomes.remove(("park", 1)) }
  })

  expect broken == "a find's history has each of its rulings, and no others"
}
