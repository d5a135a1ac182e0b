// What the rules in `State.rules` mean, apart from those in find_rules.stet. Each function compares
// the saved data before and after a change, and returns whether its rule was kept.
//
// These share no code with access.stet, so that one slip can't get past both.
import time
import server/saved_state { Tx }
import ./find_rules { opened }
import ./roles { Role }
import ./state { State }

// ## Hunts

pub fn host_changes_hunt(before: State, after: State, tx: Tx) -> Bool {
  after.hunts.all_old_rows(before.hunts, hunt => hunt.host_id == tx.user_id)
    and after.hunts.all_new_values(before.hunts, hunt => hunt.host_id, id => id == tx.user_id)
}

pub fn start_is_kept(before: State, after: State) -> Bool {
  after.hunts.all_changes(
    before.hunts,
    (id, _, _) => not has_started(before, id) or has_started(after, id),
  )
}

pub fn nothing_waits_when_final(before: State, after: State) -> Bool {
  after.hunts.all_changes(before.hunts, (id, was, now) => {
    is_declared = now?.timing.stage == :finished and was?.timing.stage != :finished
    not is_declared or after.finds.count_by(it => it.waiting_in_hunt, id) == 0
  })
}

// These are all the tables that a score or a place is worked out from.
pub fn results_are_kept(before: State, after: State) -> Bool {
  after.items.all_changes(before.items, ((hunt_id, _), _, _) => not is_final(before, hunt_id))
    and after.item_orders.all_changes(before.item_orders, (id, _, _) => not is_final(before, id))
    and after.teams.all_changes(before.teams, ((hunt_id, _), _, _) => not is_final(before, hunt_id))
    and after.finds.all_changes(before.finds, (key, _, _) => not is_final(before, key.0))
}

// ## Lists

pub fn host_changes_list(before: State, after: State, tx: Tx) -> Bool {
  after.items.all_changes(before.items, (key, _, _) => owns_list(before, after, tx, key.0))
    and after.item_orders.all_changes(
      before.item_orders,
      (id, _, _) => owns_list(before, after, tx, id),
    )
}

// A hunt may get its list in the change that creates it.
fn owns_list(before: State, after: State, tx: Tx, hunt_id: Str) -> Bool {
  if before.hunts.has(hunt_id) { is_host(before, tx, hunt_id) } else { is_host(after, tx, hunt_id) }
}

pub fn claimed_items_are_kept(before: State, after: State) -> Bool {
  after.items.all_changes(before.items, (key, was, now) => {
    earlier = opened(was)?.details else return true
    if before.finds.count_under(key) == 0 { return true }
    opened(now)?.details is some(item)
      and (item.unit, item.direction, item.points)
        == (earlier.unit, earlier.direction, earlier.points)
  })
}

// The board only counts the items that `item_orders` names.
pub fn claimed_items_stay_listed(before: State, after: State) -> Bool {
  after.item_orders.all_changes(before.item_orders, (hunt_id, was, now) => {
    (was else []).all(id => (now else []).has(id) or after.finds.count_under((hunt_id, id)) == 0)
  })
}

// A list is all that one hunt gets from another, so this keeps a copy and its source apart.
pub fn lists_are_kept_apart(before: State, after: State) -> Bool {
  after.hunts.all_changes(before.hunts, (id, _, _) => keeps_to_hunt(before, after, id))
    and after.item_orders.all_changes(
      before.item_orders,
      (id, _, _) => keeps_to_hunt(before, after, id),
    )
    and after.items.all_changes(before.items, (key, _, _) => keeps_to_hunt(before, after, key.0))
}

fn keeps_to_hunt(before: State, after: State, hunt_id: Str) -> Bool {
  after.hunts.all_changes(before.hunts, (id, _, _) => id == hunt_id)
    and after.item_orders.all_changes(before.item_orders, (id, _, _) => id == hunt_id)
    and after.items.all_changes(before.items, (key, _, _) => key.0 == hunt_id)
    and after.participants.all_changes(before.participants, (key, _, _) => key.0 == hunt_id)
    and after.teams.all_changes(before.teams, (key, _, _) => key.0 == hunt_id)
    and after.finds.all_changes(before.finds, (key, _, _) => key.0 == hunt_id)
    and after.outcomes.all_changes(before.outcomes, (key, _, _) => key.0 == hunt_id)
}

// ## People and teams

pub fn host_manages_people(before: State, after: State, tx: Tx) -> Bool {
  after.participants.all_changes(before.participants, ((hunt_id, user_id), was, now) => {
    if is_host(before, tx, hunt_id) or is_host(after, tx, hunt_id) { return true }
    is_appointed = now?.is_judge == true and was?.is_judge != true
    is_defecting = has_started(before, hunt_id) and was?.team_id is some(id) and now?.team_id != id
    user_id == tx.user_id and was?.presence != :removed and not is_appointed and not is_defecting
  })
}

pub fn people_join_by_themselves(before: State, after: State, tx: Tx) -> Bool {
  after.participants.all_changes(before.participants, ((_, user_id), was, now) => {
    now?.presence != :present or was?.presence == :present or user_id == tx.user_id
  })
}

// Someone who leaves after the start keeps their team, so coming back doesn't change it.
pub fn host_admits_to_teams(before: State, after: State, tx: Tx) -> Bool {
  after.participants.all_changes(before.participants, ((hunt_id, _), was, now) => {
    team_id = now?.team_id else return true
    gets_onto_old_team = was?.team_id != team_id and before.teams.has((hunt_id, team_id))
    not (gets_onto_old_team and has_started(before, hunt_id)) or is_host(before, tx, hunt_id)
  })
}

pub fn teams_are_kept(before: State, after: State, tx: Tx) -> Bool {
  after.teams.all_changes(before.teams, ((hunt_id, team_id), _, now) => {
    // The index covers every hunt, and a proof doesn't know that no two of them share a team's id.
    has_finds =
      after.finds.count_under(hunt_id) > 0 and after.finds.count_by(it => it.team, team_id) > 0
    if now is none and has_finds { return false }
    if is_host(before, tx, hunt_id) { return true }
    player = after.participants.get((hunt_id, tx.user_id)) else return false
    player.presence is :present and player.team_id == team_id
  })
}

// ## Accounts

pub fn names_are_own(before: State, after: State, tx: Tx) -> Bool {
  tx.role >= Role.staff.rank()
    or after.names.all_changes(before.names, (user_id, _, _) => user_id == tx.user_id)
}

pub fn additions_are_limited(before: State, after: State, tx: Tx) -> Bool {
  State {
    names: _,        // One for each account.
    item_orders: _,  // One for each hunt.
    dealings: _,     // One for each team and person.
    hunts,
    participants,
    teams,
    items,
    finds,
    outcomes,
    additions,
  } = after

  adds_nothing = hunts.all_changes(before.hunts, (_, was, _) => was is not none)
    and participants.all_changes(before.participants, (_, was, _) => was is not none)
    and teams.all_changes(before.teams, (_, was, _) => was is not none)
    and items.all_changes(before.items, (_, was, _) => was is not none)
    and finds.all_changes(before.finds, (_, was, _) => was is not none)
    and outcomes.all_changes(before.outcomes, (_, was, _) => was is not none)

  is_counted = added_today(before, tx) < added_today(after, tx) <= state.max_additions_in_a_day
  (adds_nothing or is_counted)
    and additions.all_changes(before.additions, (id, _, _) => id == tx.user_id and is_counted)
}

fn added_today(db: State, tx: Tx) -> Int {
  latest = db.additions.get(tx.user_id) else return 0
  if latest.day == time.date(tx.now) { latest.count } else { 0 }
}

// ## Facts about a hunt

pub fn has_started(db: State, hunt_id: Str) -> Bool {
  db.hunts.get(hunt_id) is some(hunt) and hunt.timing.stage is not :planning
}

fn is_final(db: State, hunt_id: Str) -> Bool {
  db.hunts.get(hunt_id) is some(hunt) and hunt.timing.stage is :finished
}

fn is_host(db: State, tx: Tx, hunt_id: Str) -> Bool { db.hunts.get(hunt_id)?.host_id == tx.user_id }
