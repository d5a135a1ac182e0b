// The host's clock, which takes a hunt from planning to its final results.
import calls { Seen }
import server/backend { Now, User }
import ../share/terms { Stage }
import ./access { Viewer }
import ./state { Hunt, State }

pub type Timing = state.Timing
pub type Minutes = Int where 1 <= it <= 20_160, "Enter a number of minutes, up to two weeks."

// Starts the hunt, restarts it, or changes the time that's left. One that's started or restarted
// with no `minutes` runs until the host stops it.
export mutation open(
  user: User,
  edit db: State,
  now: Now,
  hunt_id: Text,
  seen: Seen<Timing>,
  minutes: Minutes?,
) {
  // It never takes away a limit that's running.
  claim if succeeds and has_running_limit(old db, hunt_id, now) {
    has_running_limit(db, hunt_id, now)
  }

  host = host_who_saw(db, user, hunt_id, seen)
  if host.items(db).is_empty() { fail calls.invalid("Put something on the list first.") }
  if minutes is none and host.hunt.timing.stage_at(now) is :hunting {
    fail calls.invalid("The hunt is already on, so enter a number of minutes.", field: "minutes")
  }

  ends_at = minutes.map(count => now + 1m * count)
  enter_stage(edit db, host, :hunting, ends_at: ends_at)
}

// The page asks first. `seen` is the clock as it was then.
export mutation remove_limit(
  user: User,
  edit db: State,
  now: Now,
  hunt_id: Text,
  seen: Seen<Timing>,
) {
  // It only takes away the limit that the host saw, and only while that's running.
  claim if succeeds {
    has_running_limit(old db, hunt_id, now) and (old db).hunts.row(hunt_id)?.timing == seen.value
  }

  claim if succeeds {
    db.hunts.row(hunt_id) is some(hunt)
      and hunt.timing.stage is :hunting
      and hunt.timing.ends_at is none
  }

  too_late = "The clock was changed meanwhile, so this did nothing."
  host = host_who_saw(db, user, hunt_id, seen, message: too_late)
  timing = host.hunt.timing
  if timing.ends_at is none { fail calls.invalid("There's no time limit to remove.") }
  if timing.stage_at(now) is not :hunting {
    fail calls.invalid("Time has run out, so this did nothing. You can restart the hunt instead.")
  }

  enter_stage(edit db, host, :hunting)
}

// Stops the hunt, or takes back its final results. Either way, only the judging goes on.
export mutation close(user: User, edit db: State, hunt_id: Text, seen: Seen<Timing>) {
  host = host_who_saw(db, user, hunt_id, seen)
  if host.hunt.timing.stage is :planning { fail calls.invalid("The hunt hasn't started.") }
  enter_stage(edit db, host, :judging)
}

export mutation finish(user: User, edit db: State, now: Now, hunt_id: Text, seen: Seen<Timing>) {
  host = host_who_saw(db, user, hunt_id, seen)
  if host.hunt.timing.stage_at(now) is not :judging {
    fail calls.invalid("The results can only be declared once time's up.")
  }

  waiting = db.finds.count_by(it => it.waiting_in_hunt, hunt_id)
  if waiting > 0 {
    fail calls.invalid("The judges still have {waiting.with_noun("claim", "claims")} to rule on.")
  }

  enter_stage(edit db, host, :finished)
}

// A press that arrives late mustn't undo a newer one.
fn host_who_saw(
  db: State,
  user: User,
  hunt_id: Str,
  seen: Seen<Timing>,
  message: Str? = none,
) -> Viewer {
  host = access.host(db, user, hunt_id)
  seen.check_unchanged(host.hunt.timing, message: message)
  host
}

fn enter_stage(edit db: State, host: Viewer, stage: Stage, ends_at: Moment? = none) {
  timing = Timing { stage, ends_at, revision: host.hunt.timing.revision + 1 }
  db.hunts.put(host.hunt_id, Hunt { ..host.hunt, timing })
}

spec fn has_running_limit(db: State, hunt_id: Str, now: Moment) -> Bool {
  db.hunts.row(hunt_id) is some(hunt)
    and hunt.timing.stage is :hunting
    and hunt.timing.ends_at is some(end)
    and now < end
}
