// A plain model of one hunt, written from SPEC.md and NOTES.md. It shares no logic with the server.
import ../share/terms { Stage, Status, Verdict }

pub type Who = hana | ann | bo | cy | jo
pub type Side = foxes | frogs | bees

// Two are worth the same, so that teams are often level.
pub table Thing | points: Int | high_wins: Bool {
  leaf          | 10          | true
  coin          | 25          | false
  twig          | 10          | true
}

// There are few figures, so that ties are common.
pub type SmallFigure = Int where -1 <= it <= 2

// A find is named by its position in `Model.finds`.
pub type Action =
  | enter(thing: Thing, figure: SmallFigure)
  | rule(at: Int, verdict: Verdict)
  | measure(at: Int, figure: SmallFigure)
  | withdraw(at: Int)
  | assign(whom: Who, side: Side?)
  | assign_after_asking(whom: Who, side: Side)
  | set_judge(whom: Who, is_judge: Bool)
  | leave
  | come_back
  | remove(whom: Who)
  | readmit(whom: Who)
  | move_last(thing: Thing)
  | copy_list
  | open(is_timed: Bool)
  | remove_limit
  | let_time_run_out
  | close
  | finish

pub type Answer = done | not_found | forbidden | invalid

pub type Whereabouts = here | left | removed

pub data Person {
  side: Side? = none,
  is_judge: Bool = false,
  whereabouts: Whereabouts = :here,
  played_for: List<Side> = [],  // since the start
  ruled_on: List<Side> = [],
}

pub data ModelFind {
  side: Side,
  thing: Thing,
  entered_as: Int,
  figure: Int,  // the one that counts
  status: Status = :waiting,
  history: List<Text> = [],  // such as "jo: strike", or "jo: 2" for a measurement
}

// Hana hosts. She and Jo judge, and so does Cy, who also plays.
pub data Model {
  people: List<Person> = [
    Person { is_judge: true },
    Person { side: :foxes },
    Person { side: :frogs },
    Person { side: :bees, is_judge: true },
    Person { is_judge: true },
  ],
  things: List<Thing> = [:leaf, :coin, :twig],
  finds: List<ModelFind> = [],
  copies: List<(Who, List<Thing>)> = [],  // the hunts that were started from this one
  stage: Stage = :planning,
  is_timed: Bool = false,
}

// ## Scoring

// Goes through the finds as they were entered. Only a strictly better one takes over.
pub fn Model.holder(self, thing: Thing) -> Int? {
  var holder: Int? = none
  for at, find in @finds {
    if find.thing != thing or find.status is not :accepted { continue }
    to_beat = holder.map(best => @finds[best].figure) else if thing.high_wins { -99 } else { 99 }
    is_better = if thing.high_wins { find.figure > to_beat } else { find.figure < to_beat }
    if is_better { holder = at }
  }

  holder
}

pub fn Model.held_by(self, thing: Thing) -> Side? { @holder(thing).map(at => @finds[at].side) }

// Tries accepting each waiting find, and sees whether the item changes hands.
pub fn Model.challengers(self, thing: Thing) -> List<Int> {
  var found = List<Int>()
  for at, find in @finds {
    if find.status is not :waiting { continue }
    var tried = copy self
    tried.finds[at].status = :accepted
    if tried.held_by(thing) != @held_by(thing) { found.push(at) }
  }

  found
}

pub fn Model.holdings(self, side: Side) -> List<Thing> {
  @things.filter(thing => @held_by(thing) == side)
}

pub fn Model.total(self, side: Side) -> Int { @holdings(side).sum(thing => thing.points) }

pub fn Model.at_risk(self, side: Side) -> Int {
  @holdings(side).filter(thing => not @challengers(thing).is_empty()).sum(thing => thing.points)
}

// Where a team's total first comes among all of them, from the highest down.
pub fn Model.place(self, side: Side) -> Int {
  totals = Side.all.map(other => @total(other)).sorted().reversed()
  1 + (totals.find(@total(side)) else panic("it's one of them"))
}

// ## Playing

// Returns what the server should answer. Only `:done` changes anything.
pub fn Model.act(edit self, who: Who, action: Action) -> Answer {
  answer = @answer_to(who, action)
  if answer is :done { @carry_out(who, action) }
  answer
}

pub fn Model.answer_to(self, who: Who, action: Action) -> Answer {
  me = @people[Int(who)]
  if action is :let_time_run_out { return :done }
  if action is :come_back {
    return if me.whereabouts is :removed { :forbidden } else { :done }
  }

  if me.whereabouts is not :here { return :not_found }
  if not @may(who, action) { return :forbidden }
  match action {
    :assign(whom, _) | :assign_after_asking(whom, _) | :set_judge(whom, _)
      if @people[Int(whom)].whereabouts is not :here => :not_found
    :assign(whom, some(side)) if @has_to_ask(@people[Int(whom)], side) => :invalid
    :assign(whom, some(side)) | :assign_after_asking(whom, side)
      if @people[Int(whom)].ruled_on.has(side) => :forbidden
    else => if @makes_sense(who, action) { :done } else { :invalid }
  }
}

fn Model.has_to_ask(self, person: Person, side: Side) -> Bool {
  @stage is not :planning and person.is_judge and person.side != side
}

fn Model.may(self, who: Who, action: Action) -> Bool {
  me = @people[Int(who)]
  (is_host, is_final) = (who is :hana, @stage is :finished)
  match action {
    :enter(_, _) => @stage is :hunting and me.side is not none
    :rule(at, _) | :measure(at, _) =>
      me.is_judge and not is_final and not me.played_for.has(@finds[at].side)
    :withdraw(at) => me.side == @finds[at].side and @finds[at].status is :waiting
    :assign(whom, side) => {
      stays_off_teams = me.side is none and side is none
      not is_final and (is_host or (whom == who and (@stage is :planning or stays_off_teams)))
    }
    :assign_after_asking(_, _) | :move_last(_) => is_host and not is_final
    :copy_list => is_host or @stage is not :planning
    :leave => true
    else => is_host
  }
}

fn Model.makes_sense(self, who: Who, action: Action) -> Bool {
  match action {
    :enter(thing, figure) => {
      side = @people[Int(who)].side
      waiting = @finds.filter(it => side == it.side and it.thing == thing and it.status is :waiting)
      waiting.size < 3 and waiting.all(it => it.figure != figure)
    }
    :rule(at, verdict) => after_ruling(@finds[at].status, verdict) is not none
    :measure(at, _) => @finds[at].status is not :withdrawn
    :leave => who is not :hana
    :remove(whom) => whom is not :hana
    :open(is_timed) => is_timed or @stage is not :hunting
    :remove_limit => @stage is :hunting and @is_timed
    :close => @stage is not :planning
    :finish => @stage is :judging and @finds.all(it => it.status is not :waiting)
    else => true
  }
}

table after_ruling(status: Status, verdict: Verdict) -> Status? {
  :waiting             | :accept    => :accepted
  :waiting             | :reject    => :rejected
  :accepted            | :strike    => :struck
  :rejected or :struck | :reinstate => :accepted
  _                    | _          => none
}

fn Model.carry_out(edit self, who: Who, action: Action) {
  me = Int(who)
  match action {
    :enter(thing, figure) => {
      side = @people[me].side else panic("it was allowed")
      @finds.push(ModelFind { side, thing, entered_as: figure, figure })
    }
    :rule(at, verdict) => {
      @finds[at].status = after_ruling(@finds[at].status, verdict) else panic("it was allowed")
      @note_ruling(who, at, verdict.name)
    }
    :measure(at, figure) => {
      (@finds[at].status, @finds[at].figure) = (:accepted, figure)
      @note_ruling(who, at, "{figure}")
    }
    :withdraw(at) => @finds[at].status = :withdrawn
    :assign(whom, side) => @people[Int(whom)].side = side
    :assign_after_asking(whom, side) => @people[Int(whom)].side = side
    :set_judge(whom, is_judge) => @people[Int(whom)].is_judge = is_judge
    :leave => @take_out(who, :left)
    :come_back => @people[me].whereabouts = :here
    :remove(whom) => @take_out(whom, :removed)
    :readmit(whom) => if @people[Int(whom)].whereabouts is :removed {
      @people[Int(whom)].whereabouts = :left
    }
    :move_last(thing) => @things = @things.filter(other => other != thing) + [thing]
    :copy_list => @copies.push((who, copy @things))
    :open(is_timed) => (@stage, @is_timed) = (:hunting, is_timed)
    :remove_limit => @is_timed = false
    :let_time_run_out => if @stage is :hunting and @is_timed { @stage = :judging }
    :close => @stage = :judging
    :finish => @stage = :finished
  }

  for edit person in @people {
    if @stage is not :planning and person.side is some(side) and not person.played_for.has(side) {
      person.played_for.push(side)
    }
  }
}

fn Model.note_ruling(edit self, who: Who, at: Int, what: Str) {
  @people[Int(who)].ruled_on.push(@finds[at].side)
  @finds[at].history.push("{who.name}: {what}")
}

fn Model.take_out(edit self, who: Who, whereabouts: Whereabouts) {
  loses_team = whereabouts is :removed or @stage is :planning
  edit person = @people[Int(who)]
  (person.whereabouts, person.is_judge) = (whereabouts, false)
  if loses_team { person.side = none }
}
