// Finds as the page gets them.
import ../share/figures { Figure }
import ../share/terms { Judgment, Status, Verdict }
import ./access { Viewer }
import ./account
import ./scoring { Contest }
import ./state { Find, State }
import ./teams { TeamTag }

// Names a find, and has all that can change about it. A decision passes this back, and is refused
// if someone else got there first.
pub data FindState {
  item_id: Text,
  number: Int,
  status: Status,
  ruled_at: Moment?,
  ruling_number: Int?,  // Two rulings may have the same status and time, but never this.
}

pub fn FindState.new(find: Find) -> FindState {
  FindState {
    item_id: find.item_id,
    number: find.number,
    status: find.status,
    ruled_at: find.ruling?.at,
    ruling_number: find.ruling?.number,
  }
}

pub data ShownRuling { judge: Text, reason: Text, is_measurement: Bool = false }

pub data ShownFind {
  key number: Int,
  state: FindState,
  item: Text,
  unit: Text,
  team: TeamTag,
  author: Text,
  description: Text,
  figure: Figure,     // the one that counts
  measurement: Text,  // that figure with its unit
  entered_as: Text?,  // the team's measurement, if it's not the one that counts
  entered: Moment,
  ruling: ShownRuling?,
  withdrawn_by: Text?,
  may_withdraw: Bool,
  may_measure: Bool,
  verdicts: List<Verdict>,  // those that the viewer may give
}

// Whether this has all that counts about a find.
pub spec fn ShownFind.shows(self, find: Find) -> Bool {
  @number == find.number
    and @team.id == find.team_id
    and @figure == scoring.counts_at(find)
    and @state.status == find.status
}

pub fn show(db: State, viewer: Viewer, contest: Contest, find: Find) -> ShownFind {
  claim if succeeds { result.shows(find) }

  (figure, unit) = (find.counted(), contest.item.unit[..])
  may_rule = viewer.ruling_refusal(db, find) is none
  ShownFind {
    number: find.number,
    state: FindState(find),
    item: contest.item.name,
    unit,
    team: teams.tag(db, viewer, find.team_id),
    author: account.name_of(db, find.author_id),
    description: find.description,
    figure,
    measurement: figures.measurement(figure, unit),
    entered_as: if figure == find.figure { none } else { figures.measurement(find.figure, unit) },
    entered: find.entered,
    ruling: find.ruling.map(it => ShownRuling {
      judge: account.name_of(db, it.judge_id),
      reason: it.reason,
      is_measurement: it.is_measurement,
    }),
    withdrawn_by: find.withdrawn_by.map(id => account.name_of(db, id)),
    may_withdraw: viewer.withdrawing_refusal(find) is none,
    may_measure: may_rule and Judgment.measurement(figure).applies_to(find.status),
    verdicts: Verdict.all.filter(verdict => may_rule and verdict.applies_to(find.status)),
  }
}

pub fn show_all(db: State, viewer: Viewer, contests: [Contest]) -> List<ShownFind> {
  contests.flat_map(contest => contest.finds.map(find => show(db, viewer, contest, find)))
}
