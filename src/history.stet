// All that has happened to one find.
import server/backend { User }
import ../share/terms { Judgment, Status, Verdict }
import ./access
import ./account
import ./old_finds
import ./saved
import ./shown_finds { ShownFind }
import ./state { Outcome, State }

// It's numbered as its headline is.
pub data PastRuling { key number: Int, judgment: Judgment, judge: Text, at: Moment, reason: Text }

// Whether this has all that's saved of a ruling, apart from its judge, who is shown by name.
spec fn PastRuling.tells(self, outcome: Outcome) -> Bool {
  details = saved.details(outcome)
  has_judgment = match @judgment {
    :measurement(figure) => details?.is_measurement == true and details?.figure == figure
    :verdict(verdict) => details?.is_measurement != true and verdict.status == outcome.status
  }

  has_judgment and @at == outcome.at and (details is none or details?.reason == @reason)
}

pub data History { find: ShownFind, rulings: List<PastRuling> }

export query show(user: User, db: State, hunt_id: Text, item_id: Text, number: Int) -> History {
  // It has each saved ruling on the find, and no others, in the order that they were given.
  claim if succeeds {
    every ruling_number: Int {
      if db.outcomes.row((hunt_id, ruling_number))?.find_number == number {
        any ruling in result.rulings { ruling.number == ruling_number }
      }
    }
  }

  claim if succeeds {
    every ruling in result.rulings {
      db.outcomes.row((hunt_id, ruling.number)) is some(outcome)
        and outcome.find_number == number
        and ruling.tells(outcome)
    }
  }

  claim if succeeds {
    every i in 1..result.rulings.size { result.rulings[i - 1].number < result.rulings[i].number }
  }

  viewer = access.viewer(db, user, hunt_id)
  contest = viewer.contest(db, item_id)
  find = viewer.find(db, item_id, number)
  outcomes = viewer.outcomes_of(db, number)
  first = outcomes.first()?.0
  last_old = old_finds.number_of_last_old_ruling(outcomes)

  rulings = outcomes.map(((ruling_number, outcome)) => {
    details = viewer.details_of(outcome)
      else old_finds.details_of_old_ruling(find, was_last: ruling_number == last_old)

    PastRuling {
      number: ruling_number,
      judgment: if details.is_measurement {
        :measurement(details.figure)
      } else {
        :verdict(verdict_for(outcome.status, was_waiting: ruling_number == first))
      },
      judge: account.name_of(db, outcome.judge_id),
      at: outcome.at,
      reason: details.reason,
    }
  })

  History { find: shown_finds.show(db, viewer, contest, find), rulings }
}

// The verdict that gave a find this status.
fn verdict_for(status: Status, was_waiting: Bool) -> Verdict {
  match status {
    :accepted => if was_waiting { :accept } else { :reinstate }
    :rejected => :reject
    :struck => :strike
    :waiting | :withdrawn => panic("no ruling gives that status")
  }
}
