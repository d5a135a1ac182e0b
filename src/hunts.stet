// Hosting a hunt, finding your own, and what every screen of one shows.
import calls { Edit }
import time
import server/backend { Now, Tx, User }
import ../share/terms { Stage }
import ./access
import ./account
import ./allowance
import ./invitations
import ./invariants
import ./items
import ./join_codes
import ./saved
import ./state { Hunt, ItemDetails, Participant, State, Timing }
import ./teams { TeamTag }

pub type HuntName = state.HuntName

pub data Overview {
  key id: Text,
  name: HuntName,
  host: Text,
  created: Moment,
  code: Text,
  timing: Timing,
  stage: Stage,  // Unlike the one in `timing`, this moves on when time runs out.
  is_host: Bool,
  is_judge: Bool,
  team: TeamTag?,
  may_enter: Bool,
  item_count: Int,  // how many items the viewer can see
  to_judge: Int,    // how many waiting finds the viewer could rule on
}

export query overview(user: User, db: State, now: Now, hunt_id: Text) -> Overview {
  viewer = access.viewer(db, user, hunt_id)
  hunt = viewer.hunt
  Overview {
    id: hunt_id,
    name: hunt.name,
    host: account.name_of(db, hunt.host_id),
    created: hunt.created,
    code: join_codes.show(hunt.code),
    timing: hunt.timing,
    stage: hunt.timing.stage_at(now),
    is_host: viewer.is_host(),
    is_judge: viewer.participant.is_judge,
    team: viewer.participant.team_id.map(id => teams.tag(db, viewer, id)),
    may_enter: viewer.entering_refusal(now) is none,
    item_count: viewer.item_count(db),
    to_judge: viewer.waiting_finds(db).count(find => viewer.ruling_refusal(db, find) is none),
  }
}

export query mine(user: User, db: State, now: Now) -> List<Overview> {
  access.own_hunts(db, user).map(id => overview(user, db, now, id))
}

// `source_id` is the hunt whose list the new one starts from.
export mutation create(
  user: User,
  edit db: State,
  edit tx: Tx,
  name: HuntName,
  source_id: Text? = none,
) -> Text {
  // It gets the whole list that was chosen, in order.
  claim if succeeds and invariants.is_valid(old db) {
    saved.list(db, result) == chosen_list(old db, source_id)
  }

  // Nothing else comes along, and its creator is its host and a judge.
  claim if succeeds {
    not (old db).hunts.has(result)
      and db.hunts.row(result) is some(hunt)
      and (hunt.host_id, hunt.name, hunt.timing) == (user.id, name, Timing {})
      and db.participants.row((result, user.id)) == Participant { is_judge: true }
      and db.participants.differs_only_at(old db.participants, (result, user.id))
      and identical(db.teams, old db.teams)
      and identical(db.finds, old db.finds)
      and identical(db.outcomes, old db.outcomes)
  }

  // The hunt and each item count toward the day's limit.
  spec new_total = added_on(old db, user.id, old tx.now) + 1 + chosen_list(old db, source_id).size
  claim if succeeds { added_on(db, user.id, old tx.now) == new_total }

  // Nobody gets a list that they can't see, and nobody else is refused unless it doesn't fit.
  claim if invariants.is_valid(old db) {
    succeeds == (may_copy(old db, user.id, source_id) and new_total <= 10_000)
  }

  list = if source_id is some(source) { access.list_to_copy(db, user, source) } else { [] }
  prove if invariants.is_valid(db) {
    list.map(item => some(item.details)) == chosen_list(db, source_id)
  }

  allowance.spend(edit db, user, tx.now, things: 1 + list.size)
  id = tx.new_id()
  code = invitations.unused_code(db)
  db.hunts.insert(id, Hunt { host_id: user.id, name, code, created: tx.now })
  db.participants.insert((id, user.id), Participant { is_judge: true })
  items.start_list(edit db, edit tx, id, list)
  prove saved.list(db, id) == list.map(item => some(item.details))
  id
}

spec fn chosen_list(db: State, source_id: Text?) -> [ItemDetails?] {
  if source_id is some(id) { saved.list(db, id) } else { [] }
}

spec fn may_copy(db: State, user_id: Str, source_id: Text?) -> Bool {
  id = source_id else return true
  db.participants.row((id, user_id))?.presence == :present
    and db.hunts.row(id) is some(hunt)
    and (hunt.host_id == user_id or hunt.timing.stage is not :planning)
}

spec fn added_on(db: State, user_id: Str, now: Moment) -> Int {
  if db.additions.row(user_id) is some(it) and it.day == time.date(now) { it.count } else { 0 }
}

export mutation rename(
  user: User,
  edit db: State,
  hunt_id: Text,
  change: Edit<HuntName>,
) -> HuntName {
  host = access.host(db, user, hunt_id)
  name = change.over(host.hunt.name)
  db.hunts.put(hunt_id, Hunt { ..host.hunt, name })
  name
}

// Once a hunt has started, it's the players' too, so it stays.
export mutation delete(user: User, edit db: State, hunt_id: Text) {
  host = access.host(db, user, hunt_id)
  if host.has_started() or db.finds.count_under(hunt_id) > 0 {
    fail calls.invalid("This hunt has started, so it can't be deleted.")
  }

  db.hunts.remove(hunt_id)
  db.item_orders.remove(hunt_id)
  _ = db.items.remove_range(:under(hunt_id))
  _ = db.teams.remove_range(:under(hunt_id))
  _ = db.participants.remove_range(:under(hunt_id))
}
