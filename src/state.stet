// What the server saves. state_rules.stet says how it may change, and access.stet who may see it.
part state_rules

import time
import server/members
import server/private_rows { Private }
import server/saved_state
import server/store
import ../share/figures { Figure }
import ../share/mascots { Mascot }
import ../share/terms { Direction, Stage, Status }
import ./find_rules
import ./invariants
import ./old_finds { FindV1 }
import ./roles { Role }
import ./rules

// A form shows the message that follows each `where`.
pub type UserName = Text
  where not it.is_blank() and it.char_count() <= 100, "Enter a name of up to 100 characters."

pub type HuntName = Text
  where not it.is_blank() and it.char_count() <= 60, "Name the hunt, in up to 60 characters."

pub type TeamName = Text
  where not it.is_blank() and it.char_count() <= 30, "Name the team, in up to 30 characters."

pub type ItemName = Text
  where not it.is_blank() and it.char_count() <= 60, "Say what to find, in up to 60 characters."

pub type Description = Text
  where not it.is_blank() and it.char_count() <= 140, "Describe it, in up to 140 characters."

pub type Unit = Text where it.char_count() <= 12, "Keep the unit to 12 characters."
pub type Note = Text where it.char_count() <= 200, "Keep this to 200 characters."
pub type Points = Int where 1 <= it <= 100, "Give it 1 to 100 points."

// The clock as the host last set it. `revision` goes up each time that they do.
pub data Timing { stage: Stage = :planning, ends_at: Moment? = none, revision: Int = 0 }

// Nothing is saved when time runs out, so a hunt ends on time even if the server is down.
pub fn Timing.stage_at(self, now: Moment) -> Stage {
  if @stage is :hunting and @ends_at is some(end) and end <= now { :judging } else { @stage }
}

pub data Hunt {
  host_id: Text,
  name: HuntName,
  code: Text,
  created: Moment,
  timing: Timing = Timing {},
}

pub data HuntIndexes { code: store.Index<Text> }

pub HuntIndexes is store.Indexes<Text, Hunt> {
  fn add_keys(edit self, _id: Text, hunt: Hunt) { @code.add_unique(hunt.code) }
}

pub data TeamDetails { name: TeamName, mascot: Mascot }
pub data Team { details: TeamDetails }

pub type Presence = present | left | removed

// Someone's part in one hunt. It's kept when they go, so that going and coming back isn't a way to
// change teams.
pub data Participant {
  presence: Presence = :present,
  team_id: Text? = none,
  is_judge: Bool = false,
}

pub data ParticipantIndexes { user: store.Index<Text> }

pub ParticipantIndexes is store.Indexes<(Text, Text), Participant> {
  fn add_keys(edit self, key: (Text, Text), participant: Participant) {
    if participant.presence is :present { @user.add(key.1) }
  }
}

// What someone has had to do with a team that they aren't on. They get one of these for good, so
// nobody can both play for a team and judge it, in either order.
pub type Dealing = played_for | ruled_on

// What the host says about a thing to find. A year or a count needs no unit.
pub data ItemDetails {
  name: ItemName,
  hint: Note = "",
  unit: Unit = "",
  direction: Direction = :high,
  points: Points = 10,
}

pub data Item { details: ItemDetails }

pub data Ruling {
  judge_id: Text,
  reason: Note,
  at: Moment,
  number: Int? = none,  // that of its Outcome, which earlier releases didn't save
  is_measurement: Bool = false,
}

// A team's claim to an item. The code says "find", since `claim` is a word of Stet's. A hunt's
// finds are numbered as they're entered, and ties go by that, so a clock that's set back can't
// break one.
pub data Find {
  number: Int,
  item_id: Text,
  team_id: Text,
  author_id: Text,
  description: Description,
  figure: Figure,  // as the team entered it
  entered: Moment,
  status: Status = :waiting,
  ruling: Ruling? = none,      // the latest
  withdrawn_by: Text? = none,  // a user's id, which earlier releases didn't save
  measured: Figure? = none,    // the latest figure that a judge gave

  // Earlier releases kept just one reason for a find, which was that of the last ruling they saved.
  old_reason: Note = "",
}

pub fn Find.counted(self) -> Figure { @measured else @figure }

pub Find is store.Row {
  version = 2

  fn upgrade(take old: FindV1) -> Find {
    Find {
      number: old.number,
      item_id: old.item_id,
      team_id: old.team_id,
      author_id: old.author_id,
      description: old.description,
      figure: old.figure,
      entered: old.entered,
      status: old.status,
      ruling: old.ruling,
      withdrawn_by: old.withdrawn_by,
      old_reason: old.ruling?.reason else "",
    }
  }
}

pub type FindKey = (Text, Text, Int)  // its hunt, its item and its number

pub data FindIndexes { team: store.Index<Text>, waiting_in_hunt: store.Index<Text> }

pub FindIndexes is store.Indexes<FindKey, Private<Find>> {
  fn add_keys(edit self, key: FindKey, row: Private<Find>) {
    find = row.read_for_index(@team)
    @team.add(find.team_id)
    if find.status is :waiting { @waiting_in_hunt.add(key.0) }
  }
}

// The part of an Outcome that's as private as its find. `figure` is the one that counted afterward.
pub data OutcomeDetails { reason: Note, figure: Figure, is_measurement: Bool }

// What one ruling did. This is for the news and its find's history, and the scores never depend on
// it.
pub data Outcome {
  item_id: Text,
  find_number: Int,
  status: Status,
  judge_id: Text,
  at: Moment,
  was_held_by: Text?,  // the team that held the item just before
  held_by: Text?,
  details: Private<OutcomeDetails>? = none,  // which earlier releases didn't save
}

// `won_or_lost` finds the rulings that gave an item to a team or took it away, by item and team.
// `find` goes by hunt and find number.
pub data OutcomeIndexes { won_or_lost: store.Index<(Text, Text)>, find: store.Index<(Text, Int)> }

pub OutcomeIndexes is store.Indexes<(Text, Int), Outcome> {
  fn add_keys(edit self, key: (Text, Int), outcome: Outcome) {
    @find.add((key.0, outcome.find_number))
    if outcome.held_by == outcome.was_held_by { return }
    if outcome.held_by is some(team_id) { @won_or_lost.add((outcome.item_id, team_id)) }
    if outcome.was_held_by is some(team_id) { @won_or_lost.add((outcome.item_id, team_id)) }
  }
}

// How many things an account has added on one day, in UTC.
pub data Additions { day: time.Date, count: Int }

// Anyone may create an account, so one mustn't be able to fill the server. This is enough for a
// lone judge to rule twice on every find of the largest hunt.
pub const max_additions_in_a_day = 10_000

// The owner of each private row is its hunt.
pub type State {
  // By user id. Show these to others, and not email addresses.
  pub names: store.Table<Text, UserName> = store.Table(),
  pub hunts: store.Table<Text, Hunt, store.InMemory, HuntIndexes> = store.Table(),  // by id

  // By hunt and user.
  pub participants: store.Table<(Text, Text), Participant, store.InMemory, ParticipantIndexes> =
    store.Table(),

  pub teams: store.Table<(Text, Text), Team> = store.Table(),           // by hunt and id
  pub dealings: store.Table<(Text, Text), Dealing> = store.Table(),     // by team and user
  pub items: store.Table<(Text, Text), Private<Item>> = store.Table(),  // by hunt and id
  pub item_orders: store.Table<Text, List<Text>> = store.Table(),       // the items' ids, by hunt
  pub finds: store.Table<FindKey, Private<Find>, store.InMemory, FindIndexes> = store.Table(),

  // By hunt, in order.
  pub outcomes: store.Table<(Text, Int), Outcome, store.InMemory, OutcomeIndexes> = store.Table(),

  pub additions: store.Table<Text, Additions> = store.Table(),  // the latest, by user id
}

pub State is store.Tables

pub fn State.record_dealing(edit self, team_id: Str, user_id: Str, dealing: Dealing) {
  earlier = @dealings.get((team_id, user_id)) else dealing
  if earlier != dealing { panic("the caller should have refused this") }
  @dealings.put((team_id, user_id), dealing)
}

pub const database = saved_state.Database<State>.new()

// Users sign in with an email address that they've shown is theirs. Their session is in a cookie.
pub const store_options: saved_state.Options = saved_state.Options {
  members: members.Options {
    token_transport: :cookie,
    names: :confirmed_emails,
    top_role: Role.admin.rank(),  // so that an admin who leaves can be removed by another
  },

  // The reply to each of a page's mutations is kept for a day, so those could fill the server too.
  max_idempotency_keys_per_caller: 2 * max_additions_in_a_day,
}
