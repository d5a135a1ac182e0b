// Hosting a hunt, finding your own, and what every screen of one shows.
import calls { Edit }
import server/backend { Now, Tx, User }
import ../share/terms { Stage }
import ./access
import ./account
import ./allowance
import ./invitations
import ./items
import ./join_codes
import ./state { Hunt, Participant, State, Timing }
import ./teams { TeamTag }

pub type HuntName = state.HuntName

pub data Overview {
  key id: Text,
  name: HuntName,
  host: Text,
  created: Moment,
  code: Text,
  timing: Timing,
  stage: Stage,  // Unlike the one in `timing`, this moves on when time runs out.
  is_host: Bool,
  is_judge: Bool,
  team: TeamTag?,
  may_enter: Bool,
  item_count: Int,  // how many items the viewer can see
  to_judge: Int,    // how many waiting finds the viewer could rule on
}

export query overview(user: User, db: State, now: Now, hunt_id: Text) -> Overview {
  viewer = access.viewer(db, user, hunt_id)
  hunt = viewer.hunt
  Overview {
    id: hunt_id,
    name: hunt.name,
    host: account.name_of(db, hunt.host_id),
    created: hunt.created,
    code: join_codes.show(hunt.code),
    timing: hunt.timing,
    stage: hunt.timing.stage_at(now),
    is_host: viewer.is_host(),
    is_judge: viewer.participant.is_judge,
    team: viewer.participant.team_id.map(id => teams.tag(db, viewer, id)),
    may_enter: viewer.entering_refusal(now) is none,
    item_count: viewer.item_count(db),
    to_judge: viewer.waiting_finds(db).count(find => viewer.ruling_refusal(db, find) is none),
  }
}

export query mine(user: User, db: State, now: Now) -> List<Overview> {
  access.own_hunts(db, user).map(id => overview(user, db, now, id))
}

// `source_id` is the hunt whose list the new one starts from.
export mutation create(
  user: User,
  edit db: State,
  edit tx: Tx,
  name: HuntName,
  source_id: Text? = none,
) -> Text {
  list = if source_id is some(source) { access.list_to_copy(db, user, source) } else { [] }
  allowance.spend(edit db, user, tx.now, things: 1 + list.size)
  id = tx.new_id()
  code = invitations.unused_code(db)
  db.hunts.insert(id, Hunt { host_id: user.id, name, code, created: tx.now })
  db.participants.insert((id, user.id), Participant { is_judge: true })
  items.start_list(edit db, edit tx, id, list)
  id
}

export mutation rename(
  user: User,
  edit db: State,
  hunt_id: Text,
  change: Edit<HuntName>,
) -> HuntName {
  host = access.host(db, user, hunt_id)
  name = change.over(host.hunt.name)
  db.hunts.put(hunt_id, Hunt { ..host.hunt, name })
  name
}

// Once a hunt has started, it's the players' too, so it stays.
export mutation delete(user: User, edit db: State, hunt_id: Text) {
  host = access.host(db, user, hunt_id)
  if host.has_started() or db.finds.count_under(hunt_id) > 0 {
    fail calls.invalid("This hunt has started, so it can't be deleted.")
  }

  db.hunts.remove(hunt_id)
  db.item_orders.remove(hunt_id)
  _ = db.items.remove_range(:under(hunt_id))
  _ = db.teams.remove_range(:under(hunt_id))
  _ = db.participants.remove_range(:under(hunt_id))
}
