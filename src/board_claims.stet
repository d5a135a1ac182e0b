// What the board's claims mean, and the lemmas that their proofs use.
part of board

// ## What a board has to say
// These go by the saved rows and the reply alone, so they cover all the code in between.

spec fn BoardItem.is_right(self, db: State, hunt_id: Str) -> Bool {
  saved.item(db, hunt_id, @id) == @details
    and has_rightful_holder(db, hunt_id, self)
    and marks_each_threat(db, hunt_id, self)
}

// The holder is a saved find that's accepted, and no accepted find beats it.
spec fn has_rightful_holder(db: State, hunt_id: Str, item: BoardItem) -> Bool {
  held = item.holder else return every number: Int {
    saved.find(db, hunt_id, item.id, number)?.status != :accepted
  }

  best = saved.find(db, hunt_id, item.id, held.number) else return false
  held.shows(best) and best.status is :accepted and every number: Int {
    if saved.find(db, hunt_id, item.id, number) is some(find) and find.status is :accepted {
      not scoring.beats(item.details.direction, find, best)
    }
  }
}

// The challengers are just the saved finds that are threats.
spec fn marks_each_threat(db: State, hunt_id: Str, item: BoardItem) -> Bool {
  are_threats = every shown in item.challengers {
    saved.find(db, hunt_id, item.id, shown.number) is some(find)
      and shown.shows(find)
      and is_threat(db, hunt_id, item, find)
  }

  are_threats and every number: Int {
    if saved.find(db, hunt_id, item.id, number) is some(find)
        and is_threat(db, hunt_id, item, find) {
      any shown in item.challengers { shown.shows(find) }
    }
  }
}

spec fn is_threat(db: State, hunt_id: Str, item: BoardItem, find: Find) -> Bool {
  find.status is :waiting
    and if item.holder is some(held)
        and saved.find(db, hunt_id, item.id, held.number) is some(best) {
          find.team_id != best.team_id and scoring.beats(item.details.direction, find, best)
        }
}

spec fn has_each_team_once(db: State, hunt_id: Str, tags: [TeamTag]) -> Bool {
  tags.all_distinct(tag => tag.id) and every id: Text {
    (any tag in tags { tag.id == id }) == (db.teams.row((hunt_id, id)) is not none)
  }
}

// A team's figures follow from the items that the board shows it holding.
spec fn Standing.adds_up(self, items: [BoardItem]) -> Bool {
  @items == items.count(item => item.holder?.team.id == @team.id)
    and @points == items.sum(item => item.points_for(@team.id))
    and @at_risk
      == items.sum(item => if item.challengers.is_empty() { 0 } else { item.points_for(@team.id) })
}

spec fn BoardItem.points_for(self, team_id: Str) -> Int {
  if @holder?.team.id == team_id { Int(@details.points) } else { 0 }
}

spec fn are_ranked(rows: [Standing]) -> Bool {
  is_in_order = every i in 1..rows.size { rows[i - 1].place <= rows[i].place }
  is_in_order and every row in rows {
    row.place == 1 + rows.count(other => other.points > row.points)
  }
}

// ## From the contests to the board

spec fn BoardItem.shows(self, contest: Contest) -> Bool {
  has_holder = match contest.holder() {
    some(best) => @holder is some(shown) and shown.shows(best)
    none => @holder is none
  }

  has_challengers = every find in contest.challengers() {
    any shown in @challengers { shown.shows(find) }
  }

  has_no_others = every shown in @challengers {
    any find in contest.challengers() { shown.shows(find) }
  }

  @id == contest.item_id
    and @details == contest.item
    and has_holder
    and has_challengers
    and has_no_others
}

spec fn Standing.scores(self, contests: [Contest]) -> Bool {
  @items == contests.count(contest => contest.is_held_by(@team.id))
    and @points == scoring.total(contests, @team.id)
    and @at_risk
      == scoring.total(contests.filter(contest => not contest.challengers().is_empty()), @team.id)
}

proof fn item_is_right(db: State, hunt_id: Str, contest: Contest, item: BoardItem) {
  require item.shows(contest)
  claim if saved.is_contest(db, hunt_id, contest) { item.is_right(db, hunt_id) }

  if saved.is_contest(db, hunt_id, contest) {
    prove every find in contest.challengers() {
      contest.challengers().has(find)
        and contest.finds.has(find)
        and is_threat(db, hunt_id, item, find)
    }
  }
}

proof fn items_are_right(db: State, hunt_id: Str, contests: [Contest], items: [BoardItem]) {
  require items.size == contests.size and every i, item in items { item.shows(contests[i]) }
  claim every i, item in items {
    if saved.is_contest(db, hunt_id, contests[i]) { item.is_right(db, hunt_id) }
  } by {
    item_is_right(db, hunt_id, contests[i], item)
  }
}

proof fn rows_add_up(contests: [Contest], items: [BoardItem], rows: [Standing]) {
  require items.size == contests.size and every i, item in items { item.shows(contests[i]) }
  require every row in rows { row.scores(contests) }
  claim every row in rows { row.adds_up(items) } by { row_adds_up(contests, items, row) }
}

proof fn row_adds_up(contests: [Contest], items: [BoardItem], row: Standing) {
  require items.size == contests.size and every i, item in items { item.shows(contests[i]) }
  require row.scores(contests)
  claim row.adds_up(items)

  prove every i, item in items {
    (item.holder?.team.id == row.team.id) == contests[i].is_held_by(row.team.id)
  }

  prove every i, item in items {
    item.challengers.is_empty() == contests[i].challengers().is_empty()
  }
}
