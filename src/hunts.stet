// Hosting a hunt, and finding your own.
import server/backend { Tx, User }
import ./access
import ./account
import ./state { Hunt, HuntName, State }

pub data ListedHunt { key id: Text, name: Text, host: Text, created: Moment }

export query mine(user: User, db: State) -> List<ListedHunt> {
  access.own_hunts(db, user).map(((id, hunt)) => ListedHunt {
    id,
    name: hunt.name,
    host: account.name_of(db, hunt.host_id),
    created: hunt.created,
  })
}

export mutation create(user: User, edit db: State, edit tx: Tx, name: HuntName) -> Text {
  id = tx.new_id()
  db.hunts.insert(id, Hunt { host_id: user.id, name, created: tx.now })
  id
}
