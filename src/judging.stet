// What a judge does.
import calls { Seen }
import time
import server/backend { Now, User }
import server/private_rows { Private }
import ../share/figures { Figure }
import ../share/terms { Judgment, Status, Verdict }
import ./access { Viewer }
import ./allowance
import ./invariants
import ./saved
import ./scoring { Contest }
import ./shown_finds { FindState, ShownFind }
import ./state { Find, Outcome, OutcomeDetails, Ruling, State }

pub type Reason = state.Note

const rulings_on_desk = 10

pub data WaitingFind {
  find: ShownFind,
  hint: Text,
  holder: ShownFind?,
  is_challenger: Bool,
  refusal: Text?,  // why this judge has to leave it to another
}

// The find that has waited longest comes first, and so does the latest ruling.
pub data Desk { waiting: List<WaitingFind>, ruled: List<ShownFind> }

export query desk(user: User, db: State, hunt_id: Text) -> Desk {
  // A judge who can't see the list yet gets an empty desk.
  claim if access.viewer(db, user, hunt_id) returns viewer {
    if viewer.participant.is_judge and not viewer.has_started() and not viewer.is_host() {
      succeeds and result.waiting.is_empty() and result.ruled.is_empty()
    }
  }

  judge = access.viewer(db, user, hunt_id)
  access.permit(judge.judging_refusal())
  contests = judge.contests(db)
  waiting = contests.flat_map(contest => waiting_in(db, judge, contest))

  var ruled = shown_finds.show_all(db, judge, contests).filter(find => find.ruling is not none)
  ruled.sort_by(find => find.state.ruled_at else find.entered)
  ruled.reverse()
  ruled.truncate(rulings_on_desk)
  Desk { waiting: waiting.sorted_by(it => it.find.number), ruled }
}

fn waiting_in(db: State, judge: Viewer, contest: Contest) -> List<WaitingFind> {
  holder = contest.holder().map(find => shown_finds.show(db, judge, contest, find))
  challengers = contest.challengers()
  contest.finds.filter(find => find.status is :waiting).map(find => WaitingFind {
    find: shown_finds.show(db, judge, contest, find),
    hint: contest.item.hint,
    holder,
    is_challenger: challengers.has(find),
    refusal: judge.ruling_refusal(db, find),
  })
}

export mutation rule(
  user: User,
  edit db: State,
  now: Now,
  hunt_id: Text,
  seen: Seen<FindState>,
  verdict: Verdict,
  reason: Reason,
) {
  // The find that the judge saw gets their verdict, and no other changes.
  claim if succeeds {
    saved.find(db, hunt_id, seen.value.item_id, seen.value.number)?.status == verdict.status
      and db.finds.differs_only_at(old db.finds, (hunt_id, seen.value.item_id, seen.value.number))
  }

  // It keeps the figure that counted.
  claim if succeeds {
    saved.find(db, hunt_id, seen.value.item_id, seen.value.number)?.measured
      == saved.find(old db, hunt_id, seen.value.item_id, seen.value.number)?.measured
  }

  claim if succeeds {
    follows_what_was_seen(old db, db, hunt_id, seen.value, reason)
  }

  // A server that refused every ruling would keep `State.rules` too.
  claim if invariants.is_valid(old db) and is_fair(old db, user.id, hunt_id, seen.value) {
    succeeds
      or not verdict.applies_to(seen.value.status)
      or has_used_allowance(old db, user.id, now)
  }

  give(user, edit db, now, hunt_id, seen, :verdict(verdict), reason)
}

export mutation measure(
  user: User,
  edit db: State,
  now: Now,
  hunt_id: Text,
  seen: Seen<FindState>,
  figure: Figure,
  reason: Reason,
) {
  // The find that the judge saw is accepted at their figure, and no other changes.
  claim if succeeds {
    saved.find(db, hunt_id, seen.value.item_id, seen.value.number) is some(find)
      and find.status is :accepted
      and scoring.counts_at(find) == figure
      and db.finds.differs_only_at(old db.finds, (hunt_id, seen.value.item_id, seen.value.number))
  }

  claim if succeeds {
    follows_what_was_seen(old db, db, hunt_id, seen.value, reason)
  }

  claim if invariants.is_valid(old db) and is_fair(old db, user.id, hunt_id, seen.value) {
    succeeds or seen.value.status is :withdrawn or has_used_allowance(old db, user.id, now)
  }

  give(user, edit db, now, hunt_id, seen, :measurement(figure), reason)
}

fn give(
  user: User,
  edit db: State,
  now: Now,
  hunt_id: Text,
  seen: Seen<FindState>,
  judgment: Judgment,
  reason: Reason,
) {
  viewer = access.viewer(db, user, hunt_id)
  FindState { item_id, number, .. } = seen.value
  find = viewer.find(db, item_id, number)
  access.permit(viewer.ruling_refusal(db, find))

  contest = viewer.contest(db, item_id)
  seen.check_unchanged(FindState(find), message: too_late(find, contest.item.unit))
  (verb, status, measured) = match judgment {
    :verdict(verdict) => (verdict.name, verdict.status, find.measured)
    :measurement(figure) => ("measure", Status.accepted, some(figure))
  }

  if not judgment.applies_to(find.status) {
    fail calls.invalid("You can't {verb} a claim that's {find.status.name}.")
  }

  allowance.spend(edit db, user, now)
  db.record_dealing(find.team_id, user.id, :ruled_on)

  was_held_by = contest.holder()?.team_id
  ruling_number = db.outcomes.count_under(hunt_id) + 1
  is_measurement = judgment is :measurement(_)
  ruling = Ruling { judge_id: user.id, reason, at: now, number: ruling_number, is_measurement }
  ruled = Find { ..find, status, ruling, measured }
  db.finds.put((hunt_id, item_id, number), Private(hunt_id, ruled))

  held_by = viewer.contest(db, item_id).holder()?.team_id
  db.outcomes.insert((hunt_id, ruling_number), Outcome {
    item_id,
    find_number: number,
    status,
    judge_id: user.id,
    at: now,
    was_held_by,
    held_by,
    details: Private(hunt_id, OutcomeDetails { reason, figure: ruled.counted(), is_measurement }),
  })
}

// What a judge is told if a find has changed since they saw it.
fn too_late(find: Find, unit: Str) -> Text {
  opening = "Someone got there first. This claim is now {find.status.name}"
  figure = find.measured else return "{opening}."
  "{opening}, and was measured at {figures.measurement(figure, unit)}."
}

// A ruling never replaces one that its judge hadn't seen, and it has the reason that they gave.
spec fn follows_what_was_seen(
  before: State,
  after: State,
  hunt_id: Str,
  seen: FindState,
  reason: Str,
) -> Bool {
  saved.find(before, hunt_id, seen.item_id, seen.number)?.ruling?.number == seen.ruling_number
    and saved.find(after, hunt_id, seen.item_id, seen.number)?.ruling?.reason == reason
}

// Whether the rules let a judge rule on a find, and that find is still as they saw it.
spec fn is_fair(db: State, judge_id: Str, hunt_id: Str, seen: FindState) -> Bool {
  hunt = db.hunts.row(hunt_id) else return false
  judge = db.participants.row((hunt_id, judge_id)) else return false
  find = saved.find(db, hunt_id, seen.item_id, seen.number) else return false
  hunt.timing.stage is :hunting | :judging
    and judge.presence is :present
    and judge.is_judge
    and judge.team_id != find.team_id
    and db.dealings.row((find.team_id, judge_id)) != :played_for
    and seen == FindState(find)
}

spec fn has_used_allowance(db: State, user_id: Str, now: Moment) -> Bool {
  db.additions.row(user_id) is some(it) and it.day == time.date(now) and it.count >= 10_000
}
