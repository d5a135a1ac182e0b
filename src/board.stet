// The board: who holds each item, whose lead is in danger, and the teams' totals.
part board_claims

import server/backend { User }
import ./access { Viewer }
import ./invariants
import ./saved
import ./scoring { Contest }
import ./shown_finds { ShownFind }
import ./state { Find, ItemDetails, State }
import ./teams { TeamTag }

pub data BoardItem {
  key id: Text,
  details: ItemDetails,
  holder: ShownFind?,
  challengers: List<ShownFind>,  // best first
}

// `at_risk` is how many of the points are for items that have a challenger.
pub data Standing { team: TeamTag, place: Int, points: Int, items: Int, at_risk: Int }

pub data Board { items: List<BoardItem>, standings: List<Standing> }

export query show(user: User, db: State, hunt_id: Text) -> Board {
  // Once the hunt has started, the board has the whole list.
  claim if succeeds and db.hunts.get(hunt_id)?.timing.stage != :planning {
    result.items.map(item => item.id) == (db.item_orders.row(hunt_id) else [])
  }

  claim if succeeds and invariants.is_valid(db) {
    every item in result.items { item.is_right(db, hunt_id) }
  }

  claim if succeeds {
    has_each_team_once(db, hunt_id, result.standings.map(row => row.team))
  }

  claim if succeeds {
    every row in result.standings { row.adds_up(result.items) }
  }

  claim if succeeds { are_ranked(result.standings) }

  viewer = access.viewer(db, user, hunt_id)
  contests = viewer.contests(db)
  tags = team_tags(db, viewer)
  items = contests.map(contest => board_item(db, viewer, contest))
  rows = standings(contests, tags)
  proof items_are_right(db, hunt_id, contests, items)
  proof rows_add_up(contests, items, rows)
  Board { items, standings: rows }
}

// All of an item's finds, best first. Those in play are accepted or waiting.
pub data Ladder { item: BoardItem, in_play: List<ShownFind>, out: List<ShownFind> }

export query ladder(user: User, db: State, hunt_id: Text, item_id: Text) -> Ladder {
  claim if succeeds and invariants.is_valid(db) {
    result.item.id == item_id and result.item.is_right(db, hunt_id)
  }

  viewer = access.viewer(db, user, hunt_id)
  contest = viewer.contest(db, item_id)
  ranked =
    contest.best_first(contest.finds).map(find => shown_finds.show(db, viewer, contest, find))
  item = board_item(db, viewer, contest)
  proof item_is_right(db, hunt_id, contest, item)
  Ladder {
    item,
    in_play: ranked.filter(find => find.state.status is :accepted | :waiting),
    out: ranked.filter(find => find.state.status is :rejected | :struck | :withdrawn),
  }
}

fn board_item(db: State, viewer: Viewer, contest: Contest) -> BoardItem {
  claim if succeeds { result.shows(contest) }

  challengers = contest.best_first(contest.challengers())
  BoardItem {
    id: contest.item_id,
    details: contest.item,
    holder: contest.holder().map(find => shown_finds.show(db, viewer, contest, find)),
    challengers: challengers.map(find => shown_finds.show(db, viewer, contest, find)),
  }
}

fn team_tags(db: State, viewer: Viewer) -> List<TeamTag> {
  claim if succeeds { has_each_team_once(db, viewer.hunt_id, result) }

  viewer.teams(db).map(((id, _)) => teams.tag(db, viewer, id))
}

// The leaders come first. Teams that are level share a place.
fn standings(contests: [Contest], tags: [TeamTag]) -> List<Standing> {
  claim is_permutation(result.map(row => row.team), tags)
  claim every row in result { row.scores(contests) }
  claim are_ranked(result)

  totals = tags.map(team => scoring.total(contests, team.id))
  challenged = contests.filter(contest => not contest.challengers().is_empty())
  var rows = List<Standing>()
  for i, team in tags {
    rows.push(Standing {
      team,
      place: 1 + totals.count(other => other > totals[i]),
      points: totals[i],
      items: contests.count(contest => contest.is_held_by(team.id)),
      at_risk: scoring.total(challenged, team.id),
    })
  }

  // Counting the higher totals is the same as counting the rows that have them.
  prove every row in rows { row.place == 1 + totals.count(other => other > row.points) }
  prove every row in rows {
    row.place == 1 + rows.count(other => other.points > row.points)
  }

  rows.sorted_by(row => row.place)
}
