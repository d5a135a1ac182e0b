// What the rules about finds, judging and histories in `State.rules` mean. Like those in
// rules.stet, they share no code with access.stet.
import server/private_rows { Private }
import server/saved_state { Tx }
import ./rules
import ./saved
import ./state { Find, Outcome, OutcomeDetails, Participant, State }

// ## Finds

pub fn entered_fairly(before: State, after: State, tx: Tx) -> Bool {
  after.finds.all_changes(before.finds, ((hunt_id, item_id, number), was, now) => {
    if was is not none { return true }
    find = opened(now) else return true
    find.author_id == tx.user_id
      and caller(before, tx, hunt_id)?.team_id == find.team_id
      and is_on(before, tx, hunt_id)
      and before.items.has((hunt_id, item_id))
      and find.status is :waiting
      and (find.item_id, find.number) == (item_id, number)
  })
}

pub fn never_altered(before: State, after: State) -> Bool {
  after.finds.all_changes(before.finds, ((hunt_id, _, _), was, now) => {
    find = opened(now) else return false
    match opened(was) {
      some(earlier) => find == Find {
        ..earlier,
        status: find.status,
        ruling: find.ruling,
        withdrawn_by: find.withdrawn_by,
        measured: find.measured,
      }
      none => find.number == before.finds.count_under(hunt_id) + 1
    }
  })
}

pub fn withdrawn_by_own_team(before: State, after: State, tx: Tx) -> Bool {
  after.finds.all_changes(before.finds, ((hunt_id, _, _), was, now) => {
    (some(earlier), some(find)) = (opened(was), opened(now)) else return true
    if earlier.status is :withdrawn { return false }
    find.status is not :withdrawn
      or (earlier.status is :waiting and caller(before, tx, hunt_id)?.team_id == find.team_id)
  })
}

// No other change gives a find that name, or alters it.
pub fn withdrawals_are_signed(before: State, after: State, tx: Tx) -> Bool {
  after.finds.all_changes(before.finds, (_, was, now) => {
    (earlier, find) = (opened(was), opened(now))
    is_withdrawal = find?.status == :withdrawn and earlier?.status != :withdrawn
    if is_withdrawal { return find?.withdrawn_by == tx.user_id }
    find?.withdrawn_by == earlier?.withdrawn_by
  })
}

// ## Judging

// Any change to a find is a ruling, apart from its withdrawal.
pub fn judged_fairly(before: State, after: State, tx: Tx) -> Bool {
  after.finds.all_changes(before.finds, ((hunt_id, _, _), was, now) => {
    (some(earlier), some(find)) = (opened(was), opened(now)) else return true
    if find.status is :withdrawn { return find.ruling == earlier.ruling }
    judge = caller(before, tx, hunt_id) else return false
    judge.is_judge and judge.team_id != find.team_id and find.ruling?.judge_id == tx.user_id
  })
}

// A ruling is recorded as a dealing, which `State.rules` never lets another replace.
pub fn rulings_are_recorded(before: State, after: State, tx: Tx) -> Bool {
  after.finds.all_changes(before.finds, (_, was, now) => {
    (some(_), some(find)) = (opened(was), opened(now)) else return true
    find.status is :withdrawn or after.dealings.get((find.team_id, tx.user_id)) == :ruled_on
  })
}

// Leaving a team once the hunt has started is a dealing too, and whoever has ruled on a team can't
// join it.
pub fn moves_keep_sides(before: State, after: State) -> Bool {
  after.participants.all_changes(before.participants, ((hunt_id, user_id), was, now) => {
    (from, to) = (was?.team_id, now?.team_id)
    if from == to { return true }
    if to is some(team_id) and after.dealings.get((team_id, user_id)) == :ruled_on { return false }
    left = from else return true
    not rules.has_started(before, hunt_id) or after.dealings.get((left, user_id)) == :played_for
  })
}

pub fn verdicts_suit(before: State, after: State) -> Bool {
  after.finds.all_changes(before.finds, (_, was, now) => {
    (some(earlier), some(find)) = (opened(was), opened(now)) else return true
    if is_newly_measured(find) {
      return find.status is :accepted
        and find.measured is not none
        and earlier.status is not :withdrawn
    }

    match find.status {
      :waiting => false
      :accepted => earlier.status is :waiting | :rejected | :struck
      :rejected => earlier.status is :waiting
      :struck => earlier.status is :accepted
      :withdrawn => true  // That isn't a ruling.
    }
  })
}

// A measurement is a ruling, so the other rules say who may make one, and when.
pub fn only_measuring_changes_figure(before: State, after: State) -> Bool {
  after.finds.all_changes(before.finds, (_, was, now) => {
    find = opened(now) else return true
    earlier = opened(was) else return find.measured is none
    find.measured == earlier.measured or is_newly_measured(find)
  })
}

// This is for a find that has just changed.
fn is_newly_measured(find: Find) -> Bool {
  find.status is not :withdrawn and find.ruling?.is_measurement == true
}

// ## Histories

// Each ruling gets the hunt's next Outcome.
pub fn rulings_are_in_history(before: State, after: State, tx: Tx) -> Bool {
  after.finds.all_changes(before.finds, ((hunt_id, _, _), was, now) => {
    (some(_), some(find)) = (opened(was), opened(now)) else return true
    if find.status is :withdrawn { return true }
    next = before.outcomes.count_under(hunt_id) + 1
    outcome = after.outcomes.get((hunt_id, next)) else return false
    outcome.at == tx.now and tells_latest_ruling((hunt_id, next), outcome, find)
  })
}

pub fn history_has_only_rulings(before: State, after: State) -> Bool {
  after.outcomes.all_changes(before.outcomes, (key, _, now) => {
    outcome = now else return true
    find = opened(after.finds.get((key.0, outcome.item_id, outcome.find_number))) else return false
    tells_latest_ruling(key, outcome, find)
  })
}

fn tells_latest_ruling(key: (Text, Int), outcome: Outcome, find: Find) -> Bool {
  ruling = find.ruling else return false
  ruling.number == key.1
    and (outcome.item_id, outcome.find_number) == (find.item_id, find.number)
    and (outcome.status, outcome.judge_id, outcome.at) == (find.status, ruling.judge_id, ruling.at)
    and outcome.details?.owner == key.0
    and opened(outcome.details) == OutcomeDetails {
      reason: ruling.reason,
      figure: find.measured else find.figure,
      is_measurement: ruling.is_measurement,
    }
}

// ## Facts about the rows

// The rules and the mutations both count finds by their indexes, so only this would notice one that
// left a find out.
pub proof fn indexes_miss_no_find(db: State, hunt_id: Text, item_id: Text, number: Int) {
  claim if saved.find(db, hunt_id, item_id, number) is some(find) {
    db.finds.count_by(it => it.team, find.team_id) > 0
      and if find.status is :waiting { db.finds.count_by(it => it.waiting_in_hunt, hunt_id) > 0 }
  }
}

fn is_on(db: State, tx: Tx, hunt_id: Str) -> Bool {
  timing = db.hunts.get(hunt_id)?.timing else return false
  timing.stage is :hunting and not (timing.ends_at is some(end) and tx.now >= end)
}

// Whoever made the change, if they're in the hunt.
fn caller(db: State, tx: Tx, hunt_id: Str) -> Participant? {
  person = try db.participants.get((hunt_id, tx.user_id))
  if person.presence is :present { person } else { none }
}

pub fn opened<T: Copy + Owned>(stored: Private<T>?) -> T? {
  row = try stored
  copy try row.read(private_rows.read_as(row.owner))
}
