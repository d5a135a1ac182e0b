// All that has happened to one find.
import server/backend { User }
import ../share/terms { Judgment, Status, Verdict }
import ./access
import ./account
import ./shown_finds { ShownFind }
import ./state { State }

// It's numbered as its headline is.
pub data PastRuling { key number: Int, judgment: Judgment, judge: Text, at: Moment, reason: Text }

// The oldest ruling comes first.
pub data History { find: ShownFind, rulings: List<PastRuling> }

export query show(user: User, db: State, hunt_id: Text, item_id: Text, number: Int) -> History {
  viewer = access.viewer(db, user, hunt_id)
  contest = viewer.contest(db, item_id)
  find = viewer.find(db, item_id, number)
  outcomes = viewer.outcomes_of(db, number)
  first = outcomes.first()?.0
  last_without_details = outcomes.last_where(((_, outcome)) => outcome.details is none)?.0

  rulings = outcomes.map(((ruling_number, outcome)) => {
    details = viewer.details_of(outcome)
    PastRuling {
      number: ruling_number,
      judgment: match details {
        some(it) if it.is_measurement => :measurement(it.figure)
        else => :verdict(verdict_for(outcome.status, was_waiting: ruling_number == first))
      },
      judge: account.name_of(db, outcome.judge_id),
      at: outcome.at,
      reason: details?.reason
        else if ruling_number == last_without_details { find.old_reason } else { "" },
    }
  })

  History { find: shown_finds.show(db, viewer, contest, find), rulings }
}

// The verdict that gave a find this status.
fn verdict_for(status: Status, was_waiting: Bool) -> Verdict {
  match status {
    :accepted => if was_waiting { :accept } else { :reinstate }
    :rejected => :reject
    :struck => :strike
    :waiting | :withdrawn => panic("no ruling gives that status")
  }
}
