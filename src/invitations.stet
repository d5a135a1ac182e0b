// Joining a hunt by its code.
import server/backend { Now, User }
import ./access
import ./account
import ./allowance
import ./join_codes
import ./state { Hunt, Participant, State }

pub data Invitation { hunt: Text, host: Text }

export query preview(_user: User, db: State, code: Text) -> Invitation {
  (_, hunt) = access.hunt_with_code(db, code)
  Invitation { hunt: hunt.name, host: account.name_of(db, hunt.host_id) }
}

// Returns the hunt's id. Joining twice does no harm.
export mutation accept(user: User, edit db: State, now: Now, code: Text) -> Text {
  (hunt_id, _) = access.hunt_with_code(db, code)
  person = access.joiner(db, user, hunt_id)
  allowance.spend(edit db, user, now)
  db.participants.put((hunt_id, user.id), Participant { ..person, presence: :present })
  hunt_id
}

// For a code that has got out. Those who have already joined stay.
export mutation replace_code(user: User, edit db: State, hunt_id: Text) {
  host = access.host(db, user, hunt_id)
  db.hunts.put(hunt_id, Hunt { ..host.hunt, code: unused_code(db) })
}

pub fn unused_code(db: State) -> Text {
  loop {
    code = join_codes.random()
    if db.hunts.count_by(it => it.code, code) == 0 { return code }
  }
}
