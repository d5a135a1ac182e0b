// Finds as they were saved before each had a history.
import server/store
import ../share/figures { Figure }
import ../share/terms { Status }
import ./state { Description, Find, Ruling }

pub data FindV1 {
  number: Int,
  item_id: Text,
  team_id: Text,
  author_id: Text,
  description: Description,
  figure: Figure,
  entered: Moment,
  status: Status = :waiting,
  ruling: Ruling? = none,
  withdrawn_by: Text? = none,
}

pub FindV1 is store.Row
