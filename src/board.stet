// The board: who holds each item, whose lead is in danger, and the teams' totals.
import server/backend { User }
import ./access { Viewer }
import ./scoring { Contest }
import ./shown_finds { ShownFind }
import ./state { ItemDetails, State }
import ./teams { TeamTag }

pub data BoardItem {
  key id: Text,
  details: ItemDetails,
  holder: ShownFind?,
  challengers: List<ShownFind>,  // best first
}

// `at_risk` is how many of the points are for items that have a challenger.
pub data Standing { team: TeamTag, place: Int, points: Int, items: Int, at_risk: Int }

pub data Board { items: List<BoardItem>, standings: List<Standing> }

export query show(user: User, db: State, hunt_id: Text) -> Board {
  viewer = access.viewer(db, user, hunt_id)
  contests = viewer.contests(db)
  tags = viewer.teams(db).map(((id, _)) => teams.tag(db, viewer, id))
  Board {
    items: contests.map(contest => board_item(db, viewer, contest)),
    standings: standings(contests, tags),
  }
}

// All of an item's finds, best first. Those in play are accepted or waiting.
pub data Ladder { item: BoardItem, in_play: List<ShownFind>, out: List<ShownFind> }

export query ladder(user: User, db: State, hunt_id: Text, item_id: Text) -> Ladder {
  viewer = access.viewer(db, user, hunt_id)
  contest = viewer.contest(db, item_id)
  ranked =
    contest.best_first(contest.finds).map(find => shown_finds.show(db, viewer, contest, find))
  Ladder {
    item: board_item(db, viewer, contest),
    in_play: ranked.filter(find => find.state.status is :accepted | :waiting),
    out: ranked.filter(find => find.state.status is :rejected | :struck | :withdrawn),
  }
}

fn board_item(db: State, viewer: Viewer, contest: Contest) -> BoardItem {
  challengers = contest.best_first(contest.challengers())
  BoardItem {
    id: contest.item_id,
    details: contest.item,
    holder: contest.holder().map(find => shown_finds.show(db, viewer, contest, find)),
    challengers: challengers.map(find => shown_finds.show(db, viewer, contest, find)),
  }
}

// The leaders come first. Teams that are level share a place.
fn standings(contests: [Contest], tags: [TeamTag]) -> List<Standing> {
  totals = tags.map(team => scoring.total(contests, team.id))
  challenged = contests.filter(contest => not contest.challengers().is_empty())
  var rows = List<Standing>()
  for i, team in tags {
    rows.push(Standing {
      team,
      place: 1 + totals.count(other => other > totals[i]),
      points: totals[i],
      items: contests.count(contest => contest.is_held_by(team.id)),
      at_risk: scoring.total(challenged, team.id),
    })
  }

  rows.sorted_by(row => row.place)
}
