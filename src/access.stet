// Who may see and do what. Queries and mutations get their rows from these functions, and don't
// test the user themselves.
import calls
import server/backend { User }
import server/private_rows { Private, Reader }
import ./invariants
import ./join_codes
import ./saved
import ./scoring { Contest }
import ./state {
  Find, Hunt, Item, Outcome, OutcomeDetails, Participant, Presence, State, TeamDetails,
}

// Someone who is in a hunt. Only `viewer` makes one, so an export can't skip that check.
pub check Viewer {
  pub readonly id: Text,
  pub readonly hunt_id: Text,
  pub readonly hunt: Hunt,
  pub readonly participant: Participant,
  reader: Reader,
} where reader.owner == hunt_id

pub fn viewer(db: State, user: User, hunt_id: Str) -> Viewer {
  // Only someone who is in a hunt can look inside its private rows.
  claim if succeeds {
    db.participants.get((result.reader.owner, user.id))?.presence == :present
  }

  // Everyone who is in it gets in, as themselves, and with the part that's saved for them.
  claim succeeds
    == (db.hunts.has(hunt_id) and db.participants.get((hunt_id, user.id))?.presence == :present)
  claim if succeeds {
    result.id == user.id
      and result.hunt_id == hunt_id
      and db.hunts.get(hunt_id) == result.hunt
      and db.participants.get((hunt_id, user.id)) == result.participant
  }

  // A stranger is told the same whether or not the hunt exists.
  refusal = calls.not_found("You aren't in this hunt. To join it, ask its host for the code.")
  hunt = db.hunts.get(hunt_id) else fail refusal
  participant = db.participants.get((hunt_id, user.id)) else fail refusal
  if participant.presence is not :present { fail refusal }
  Viewer { id: user.id, hunt_id, hunt, participant, reader: private_rows.read_as(hunt_id) }
}

// Like `viewer`, for what only the host may do.
pub fn host(db: State, user: User, hunt_id: Str) -> Viewer {
  caller = viewer(db, user, hunt_id)
  if not caller.is_host() { fail calls.forbidden("Only the host can do that.") }
  caller
}

pub fn Viewer.is_host(self) -> Bool { @hunt.host_id == @id }

// Each function that's named for a refusal returns why the viewer may not do something, or none if
// they may. A mutation passes that to this, and a query tells the page, which therefore offers only
// what the server would allow.
pub fn permit(refusal: Str?) {
  if refusal is some(reason) { fail calls.forbidden(reason) }
}

// ## Hunts

pub fn Viewer.has_started(self) -> Bool { @hunt.timing.stage is not :planning }

fn Viewer.is_final(self) -> Bool { @hunt.timing.stage is :finished }

const results_are_final: Str = "The results are final."

// The hunts that the user is in, newest first.
pub fn own_hunts(db: State, user: User) -> List<Text> {
  db.participants.all_with_key(it => it.user, user.id).reversed().map(row => copy row.key().0)
}

// Whoever has a hunt's code may see its name and its host, and join it.
pub fn hunt_with_code(db: State, code: Str) -> (Text, Hunt) {
  db.hunts.find(it => it.code, join_codes.read(code))
    else fail calls.not_found("No hunt has that code. Check it with your host.")
}

// The part that someone who has the code would have in the hunt.
pub fn joiner(db: State, user: User, hunt_id: Str) -> Participant {
  person = db.participants.get((hunt_id, user.id)) else Participant {}
  if person.presence is :removed {
    fail calls.forbidden("The host has removed you from this hunt.")
  }

  person
}

// ## Teams and people

// The teams and their ids, oldest first.
pub fn Viewer.teams(self, db: State) -> List<(Text, TeamDetails)> {
  claim result.all_distinct(team => team.0)
  claim every (id, _) in result { db.teams.row((@hunt_id, id)) is not none }
  claim every id: Text {
    if db.teams.row((@hunt_id, id)) is not none {
      any team in result { team.0 == id }
    }
  }

  stored = db.teams.all().under(@hunt_id).to_list()
  prove every (key, row) in stored {
    key.0 == @hunt_id and identical(db.teams.row(key), some(row))
  }

  stored.map(((key, team)) => (copy key.1, copy team.details))
}

pub fn Viewer.team(self, db: State, id: Str) -> TeamDetails {
  db.teams.get((@hunt_id, id))?.details else fail calls.not_found("That team isn't in this hunt.")
}

// Only the host sees who has gone.
pub fn Viewer.people(self, db: State, presence: Presence = :present) -> List<(Text, Participant)> {
  if presence is not :present and not @is_host() { return [] }
  everyone = db.participants.all().under(@hunt_id).map(row => (copy row.key().1, row.value()))
  everyone.filter(((_, person)) => person.presence == presence)
}

const not_in_hunt: Str = "They aren't in this hunt."

pub fn Viewer.person(self, db: State, id: Str) -> Participant {
  person = @person_even_if_gone(db, id)
  if person.presence is not :present { fail calls.not_found(not_in_hunt) }
  person
}

pub fn Viewer.person_even_if_gone(self, db: State, id: Str) -> Participant {
  db.participants.get((@hunt_id, id)) else fail calls.not_found(not_in_hunt)
}

pub fn Viewer.is_on(self, team_id: Str) -> Bool { @participant.team_id == team_id }

pub fn Viewer.team_editing_refusal(self, team_id: Str) -> Str? {
  if @is_final() { return results_are_final }
  if @is_host() or @is_on(team_id) { none } else { "That isn't your team." }
}

pub fn Viewer.team_removing_refusal(self, db: State, team_id: Str) -> Str? {
  if not @is_host() { return "Only the host can remove a team." }
  if @is_final() { return results_are_final }
  if db.finds.count_by(it => it.team, team_id) > 0 {
    return "That team has entered claims, so it has to stay."
  }

  // This includes anyone who has left the hunt, since they'd come back to that team.
  has_people =
    db.participants.all().under(@hunt_id).values().any(person => person.team_id == team_id)
  if has_people { "Move everyone off that team first." } else { none }
}

pub fn Viewer.moving_refusal(self, person_id: Str) -> Str? {
  if @is_final() { return results_are_final }
  if @is_host() { return none }
  if person_id != @id { return "Only the host can move someone else." }
  if @has_started() and @participant.team_id is not none {
    return "The hunt has started, so only the host can change your team."
  }

  none
}

// Moving someone onto a team that already exists. They could then withdraw its finds.
pub fn Viewer.team_joining_refusal(self, person_id: Str) -> Str? {
  if @moving_refusal(person_id) is some(reason) { return reason }
  if @is_host() or not @has_started() { return none }
  "The hunt has started, so only the host can put you on that team."
}

// ## Items

pub fn list_editor(db: State, user: User, hunt_id: Str) -> Viewer {
  caller = host(db, user, hunt_id)
  if caller.is_final() { fail calls.forbidden(results_are_final) }
  caller
}

// Seeing the list early would be a head start.
fn Viewer.sees_list(self) -> Bool { @is_host() or @has_started() }

// The items and their ids, in the host's order.
pub fn Viewer.items(self, db: State) -> List<(Text, Item)> {
  // Only the host sees the list before the hunt starts.
  claim if succeeds and @hunt.timing.stage is :planning and @hunt.host_id != @id {
    result.is_empty()
  }

  if not @sees_list() { return [] }
  (db.item_orders.get(@hunt_id) else []).map(id => (copy id, @item(db, id)))
}

// Whoever can see a list may start a hunt of their own from it.
pub fn list_to_copy(db: State, user: User, hunt_id: Str) -> List<Item> {
  // As ever, a stranger is told the same whether or not the hunt exists.
  caller = viewer(db, user, hunt_id) catch _ {
    fail calls.not_found("The hunt that you picked has been deleted, or you're no longer in it.")
  }

  if not caller.sees_list() {
    fail calls.forbidden("That hunt hasn't started, so only its host can use its list.")
  }

  caller.items(db).map(((_, item)) => copy item)
}

pub fn Viewer.item_count(self, db: State) -> Int {
  if @sees_list() { db.items.count_under(@hunt_id) } else { 0 }
}

pub fn Viewer.item(self, db: State, id: Str) -> Item {
  claim if @hunt.timing.stage is :planning and @hunt.host_id != @id { fails }

  if @sees_list()
      and db.items.get((@hunt_id, id)) is some(row)
      and row.read(@reader) is some(item) {
    return copy item
  }

  fail calls.not_found("That item isn't on the list.")
}

// ## Finds
// Everyone in a hunt may read all of its finds.

pub fn Viewer.contest(self, db: State, item_id: Str) -> Contest {
  claim if succeeds { result.item_id == item_id }
  claim if succeeds and invariants.is_valid(db) { saved.is_contest(db, @hunt_id, result) }

  item = @item(db, item_id).details
  Contest { item_id, item, finds: @finds_for(db, item_id) }
}

// Each of an item's saved finds, once.
fn Viewer.finds_for(self, db: State, item_id: Str) -> List<Find> {
  claim if invariants.finds_are_filed_rightly(db) { result.all_distinct(find => find.number) }
  claim if invariants.finds_are_filed_rightly(db) {
    every find in result { saved.find(db, @hunt_id, item_id, find.number) == find }
  }

  claim if invariants.finds_are_filed_rightly(db) {
    every number: Int {
      if saved.find(db, @hunt_id, item_id, number) is some(find) { result.has(find) }
    }
  }

  stored = db.finds.all().under((@hunt_id, item_id)).to_list()

  // No two keys are the same, and they only differ in their numbers.
  prove every (key, row) in stored {
    key.0 == @hunt_id and key.1 == item_id and identical(db.finds.row(key), some(row))
  }

  prove every i in 0..stored.size {
    every j in 0..i { stored[i].0 != stored[j].0 }
  }

  stored.map(((_, row)) => @open(row))
}

pub fn Viewer.contests(self, db: State) -> List<Contest> {
  claim if succeeds and (@hunt.timing.stage is not :planning or @hunt.host_id == @id) {
    result.map(contest => contest.item_id) == (db.item_orders.row(@hunt_id) else [])
  }

  claim if invariants.is_valid(db) {
    succeeds and every contest in result { saved.is_contest(db, @hunt_id, contest) }
  }

  @items(db).map(((id, _)) => @contest(db, id))
}

pub fn Viewer.waiting_finds(self, db: State) -> List<Find> {
  stored = db.finds.all_with_key(it => it.waiting_in_hunt, @hunt_id).values()
  stored.map(row => @open(row))
}

fn Viewer.open(self, row: Private<Find>) -> Find {
  copy row.read(@reader) else panic("a find's owner is its hunt")
}

pub fn Viewer.find(self, db: State, item_id: Str, number: Int) -> Find {
  if db.finds.get((@hunt_id, item_id, number)) is some(row) and row.read(@reader) is some(find) {
    return copy find
  }

  fail calls.not_found("That claim isn't in this hunt.")
}

pub fn Viewer.latest_outcomes(self, db: State, count: Size) -> List<(Int, Outcome)> {
  db.outcomes.all().under(@hunt_id).reversed().limit(count).map(row => (row.key().1, row.value()))
}

// Each ruling on a find, oldest first.
pub fn Viewer.outcomes_of(self, db: State, find_number: Int) -> List<(Int, Outcome)> {
  claim every i in 1..result.size { result[i - 1].0 < result[i].0 }
  claim every (number, outcome) in result {
    identical(db.outcomes.row((@hunt_id, number)), some(outcome))
      and outcome.find_number == find_number
  }

  claim every number: Int {
    if db.outcomes.row((@hunt_id, number))?.find_number == find_number {
      any found in result { found.0 == number }
    }
  }

  stored = db.outcomes.all_with_key(it => it.find, (@hunt_id, find_number)).to_list()
  prove every (key, _) in stored { key.0 == @hunt_id }
  prove every i in 1..stored.size { stored[i - 1].0 < stored[i].0 }
  stored.map(((key, outcome)) => (key.1, copy outcome))
}

pub fn Viewer.details_of(self, outcome: Outcome) -> OutcomeDetails? {
  row = try outcome.details
  copy row.read(@reader) else panic("a ruling's owner is its hunt")
}

// The latest ruling that won or lost an item for the viewer's team.
pub fn Viewer.last_lead_change(self, db: State, item_id: Str) -> (Int, Outcome)? {
  team_id = try @participant.team_id
  changes = db.outcomes.all_with_key(it => it.won_or_lost, (item_id, team_id))
  changes.reversed().limit(1).map(row => (row.key().1, row.value())).first()
}

pub fn Viewer.entering_refusal(self, now: Moment) -> Str? {
  match @hunt.timing.stage_at(now) {
    :planning => "The hunt hasn't started."
    :hunting => if @participant.team_id is none { "Join a team first." } else { none }
    :judging | :finished => "Time's up, so no more claims can be entered."
  }
}

pub fn Viewer.withdrawing_refusal(self, find: Find) -> Str? {
  if @is_final() { return results_are_final }
  if not @is_on(find.team_id) { return "That isn't your team's claim." }
  if find.status is :waiting { none } else { "That claim is no longer waiting." }
}

pub fn Viewer.judging_refusal(self) -> Str? {
  if @participant.is_judge { none } else { "Only a judge can rule on a claim." }
}

pub fn Viewer.ruling_refusal(self, db: State, find: Find) -> Str? {
  if @judging_refusal() is some(reason) { return reason }
  if @is_final() { return results_are_final }
  conflict_of_interest(db, @id, @participant, find.team_id)
}

// Whether anyone in the hunt may rule on a team's finds.
pub fn Viewer.has_judge_for(self, db: State, team_id: Str) -> Bool {
  @people(db).any(
    ((id, person)) => person.is_judge and conflict_of_interest(db, id, person, team_id) is none
  )
}

fn conflict_of_interest(db: State, judge_id: Str, judge: Participant, team_id: Str) -> Literal? {
  if judge.team_id == team_id { return "You can't rule on your own team's find." }
  if db.dealings.get((team_id, judge_id)) == :played_for {
    return "You've played for that team, so you can't rule on its finds."
  }

  none
}
