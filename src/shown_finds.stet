// Finds as the page gets them.
import ../share/terms { Status }
import ./state { Find }

// Names a find, and has all that can change about it. A decision passes this back, and is refused
// if someone else got there first.
pub data FindState { item_id: Text, number: Int, status: Status }

pub fn FindState.new(find: Find) -> FindState {
  FindState { item_id: find.item_id, number: find.number, status: find.status }
}
