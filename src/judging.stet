// What a judge does.
import calls { Seen }
import server/backend { Now, User }
import server/private_rows { Private }
import ../share/terms { Verdict }
import ./access
import ./shown_finds { FindState }
import ./state { Find, Note, Ruling, State }

export mutation rule(
  user: User,
  edit db: State,
  now: Now,
  hunt_id: Text,
  seen: Seen<FindState>,
  verdict: Verdict,
  reason: Note,
) {
  viewer = access.viewer(db, user, hunt_id)
  FindState { item_id, number, .. } = seen.value
  find = viewer.find(db, item_id, number)
  access.permit(viewer.ruling_refusal(db, find))

  status = find.status.name
  seen.check_unchanged(
    FindState(find),
    message: "Someone got there first. This claim is now {status}.",
  )
  if not verdict.applies_to(find.status) {
    fail calls.invalid("You can't {verdict.name} a claim that's {status}.")
  }

  ruling = Ruling { judge_id: user.id, reason, at: now }
  ruled = Find { ..find, status: verdict.status, ruling }
  db.finds.put((hunt_id, item_id, number), Private(hunt_id, ruled))
  db.record_dealing(find.team_id, user.id, :ruled_on)
}
