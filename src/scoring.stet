// Who holds each item, whose lead is in danger, and what that adds up to. None of this is saved.
// It's worked out from the finds each time, so the order of the rulings can't matter.
import ../share/figures { Figure }
import ../share/terms { Direction }
import ./state { Find, ItemDetails }

// One item, and every find that has been entered for it.
pub data Contest { item_id: Text, item: ItemDetails, finds: List<Find> }

// The game's rules, in their own words. The claims below are written with these, and the code
// isn't.
pub spec fn counts_at(find: Find) -> Figure {
  match find.measured {
    some(by_a_judge) => by_a_judge
    none => find.figure
  }
}

pub spec fn beats(direction: Direction, find: Find, other: Find) -> Bool {
  if counts_at(find) == counts_at(other) { return find.number < other.number }
  match direction {
    :high => counts_at(find) > counts_at(other)
    :low => counts_at(find) < counts_at(other)
  }
}

fn Contest.rank(self, find: Find) -> (Int, Int) {
  @item.direction.rank(find.counted(), find.number)
}

pub fn Contest.best_first(self, finds: [Find]) -> List<Find> {
  finds.sorted_by(find => @rank(find))
}

pub fn Contest.holder(self) -> Find? {
  // An item is held if any of its finds is accepted, and then by one that no accepted find beats.
  claim (result is none) == every find in @finds { find.status is not :accepted }
  claim if result is some(best) { @finds.has(best) and best.status is :accepted }
  claim if result is some(best) {
    every find in @finds {
      not (find.status is :accepted and beats(@item.direction, find, best))
    }
  }

  @finds.filter(find => find.status is :accepted).min_by(find => @rank(find))
}

// The waiting finds that would win the item for a team that doesn't hold it.
pub fn Contest.challengers(self) -> List<Find> {
  claim every find: Find {
    result.has(find)
      == (@finds.has(find)
        and find.status is :waiting
        and if @holder() is some(best) {
          find.team_id != best.team_id and beats(@item.direction, find, best)
        })
  }

  waiting = @finds.filter(find => find.status is :waiting)
  held = @holder() else return waiting
  waiting.filter(find => find.team_id != held.team_id and @rank(find) < @rank(held))
}

pub fn Contest.is_held_by(self, team_id: Str) -> Bool { @holder()?.team_id == team_id }

pub fn total(contests: [Contest], team_id: Str) -> Int {
  claim result == contests.sum(contest => {
    if contest.holder() is some(best) and best.team_id == team_id {
      Int(contest.item.points)
    } else {
      0
    }
  })

  contests.filter(contest => contest.is_held_by(team_id)).sum(contest => Int(contest.item.points))
}

// ## What must never happen to a team

// No ruling on one find takes an item from another, unless it leaves that one accepted and better.
pub proof fn only_a_better_find_takes_an_item(before: Contest, after: Contest, at: Int) {
  require 0 <= at < before.finds.size and differ_by_one_ruling(before, after, at)
  require has_distinct_numbers(before)
  claim if before.holder() is some(held) and held != before.finds[at] and after.holder() != held {
    after.finds[at].status is :accepted and beats(before.item.direction, after.finds[at], held)
  }
}

// No team loses an item to a waiting find that's accepted as it was entered, unless the board
// warned of it. No warning is empty.
pub proof fn challengers_are_what_would_overturn(before: Contest, after: Contest, at: Int) {
  require 0 <= at < before.finds.size and differ_by_one_ruling(before, after, at)
  require has_distinct_numbers(before)
  require before.finds[at].status is :waiting and after.finds[at].status is :accepted
  require after.finds[at].measured == before.finds[at].measured
  claim before.challengers().has(before.finds[at])
    == (after.holder()?.team_id != before.holder()?.team_id)
}

spec fn differ_by_one_ruling(before: Contest, after: Contest, at: Int) -> Bool {
  after.item == before.item
    and after.finds.size == before.finds.size
    and every i, find in before.finds {
      now = after.finds[i]
      ruled = Find { ..find, status: now.status, ruling: now.ruling, measured: now.measured }
      now == if i == at { ruled } else { find }
    }
}

// `Viewer.contest` claims this of what it gathers.
pub spec fn has_distinct_numbers(contest: Contest) -> Bool {
  every i, find in contest.finds {
    every j, other in contest.finds { i == j or find.number != other.number }
  }
}
