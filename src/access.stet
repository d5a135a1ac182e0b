// Who may see and do what. Queries and mutations get their rows from these functions, and don't
// test the user themselves.
import server/backend { User }
import ./state { Hunt, State }

// The user's hunts and their ids, newest first.
pub fn own_hunts(db: State, user: User) -> List<(Text, Hunt)> {
  db.hunts.all().reversed().to_list().filter(((_, hunt)) => hunt.host_id == user.id)
}
