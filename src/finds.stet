// Listing a hunt's finds, entering one and withdrawing one.
import calls { Seen }
import server/backend { Tx, User }
import server/private_rows { Private }
import ../share/figures { Figure }
import ./access { Viewer }
import ./allowance
import ./items { ListedItem }
import ./saved
import ./shown_finds { FindState, ShownFind }
import ./state { Find, State }

pub type Description = state.Description

// Ties go to the earlier find, so without this a team could enter every likely figure in advance.
const max_waiting_for_an_item = 3

// This keeps the board quick, even if a team enters and withdraws all day.
const max_finds_for_a_team = 300

// The newest comes first.
export query list(user: User, db: State, hunt_id: Text) -> List<ShownFind> {
  viewer = access.viewer(db, user, hunt_id)
  shown_finds.show_all(db, viewer, viewer.contests(db)).sorted_by(find => -find.number)
}

// `item` is as the team saw it, so that a figure in inches isn't saved as centimeters.
export mutation enter(
  user: User,
  edit db: State,
  edit tx: Tx,
  hunt_id: Text,
  item: Seen<ListedItem>,
  description: Description,
  figure: Figure,
) -> FindState {
  // What's saved is what the team entered.
  claim if succeeds {
    saved.find(db, hunt_id, item.value.id, result.number) is some(entered)
      and entered.figure == figure
      and entered.description == description
  }

  viewer = access.viewer(db, user, hunt_id)
  access.permit(viewer.entering_refusal(tx.now))
  item_id = item.value.id
  item.check_unchanged(ListedItem { id: item_id, details: viewer.item(db, item_id).details })

  find = Find {
    number: db.finds.count_under(hunt_id) + 1,
    item_id,
    team_id: viewer.participant.team_id else panic("entering takes a team"),
    author_id: user.id,
    description,
    figure,
    entered: tx.now,
  }

  check_has_room(db, viewer, find)
  allowance.spend(edit db, user, tx.now)
  db.finds.insert((hunt_id, item_id, find.number), Private(hunt_id, find))
  FindState(find)
}

fn check_has_room(db: State, viewer: Viewer, new: Find) {
  waiting = viewer.contest(db, new.item_id).finds
    .filter(find => find.team_id == new.team_id and find.status is :waiting)

  // Two teammates may each enter what they found together.
  if waiting.any(find => find.figure == new.figure) {
    fail calls.invalid(
      "Your team already has a claim waiting with that measurement.",
      field: "figure",
    )
  }

  if waiting.size >= max_waiting_for_an_item {
    fail calls.invalid(
      "Your team has {waiting.size} claims waiting for this item. Withdraw one, or see a judge."
    )
  }

  if db.finds.count_by(it => it.team, new.team_id) >= max_finds_for_a_team {
    fail calls.invalid("Your team has entered {max_finds_for_a_team} claims, which is the limit.")
  }
}

export mutation withdraw(user: User, edit db: State, hunt_id: Text, seen: Seen<FindState>) {
  viewer = access.viewer(db, user, hunt_id)
  FindState { item_id, number, .. } = seen.value
  find = viewer.find(db, item_id, number)
  access.permit(viewer.withdrawing_refusal(find))
  seen.check_unchanged(FindState(find))
  withdrawn = Find { ..find, status: :withdrawn, withdrawn_by: user.id }
  db.finds.put((hunt_id, item_id, number), Private(hunt_id, withdrawn))
}
