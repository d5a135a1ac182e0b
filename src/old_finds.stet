// Finds and rulings as they were saved before each find had a history.
import server/store
import ../share/figures { Figure }
import ../share/terms { Status }
import ./state { Description, Find, Outcome, OutcomeDetails, Ruling }

pub data FindV1 {
  number: Int,
  item_id: Text,
  team_id: Text,
  author_id: Text,
  description: Description,
  figure: Figure,
  entered: Moment,
  status: Status = :waiting,
  ruling: Ruling? = none,
  withdrawn_by: Text? = none,
}

pub FindV1 is store.Row

// Stands in for the details that an old ruling was saved without. Judges couldn't measure then, so
// the figure is the team's. A find kept just one reason, which each ruling replaced, so that
// belongs to the last of them.
pub fn details_of_old_ruling(find: Find, was_last: Bool = false) -> OutcomeDetails {
  OutcomeDetails {
    reason: if was_last { find.old_reason } else { "" },
    figure: find.figure,
    is_measurement: false,
  }
}

// `outcomes` are one find's, oldest first. Newer rulings may follow the old ones.
pub fn number_of_last_old_ruling(outcomes: [(Int, Outcome)]) -> Int? {
  outcomes.last_where(((_, outcome)) => outcome.details is none)?.0
}
