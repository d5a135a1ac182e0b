// The game's terms, with the words that the page and the server use for them.
import ./figures { Figure }

// Which end of an item's measurements wins.
pub table Direction | label: Str {
  high              | "Highest wins"
  low               | "Lowest wins"
}

// The best claim has the least rank. Claims are numbered as they're entered.
pub fn Direction.rank(self, figure: Figure, number: Int) -> (Int, Int) {
  (if self is :high { -figure.units } else { figure.units }, number)
}

// Claims are entered while hunting, and can still be ruled on while judging.
pub table Stage | label: Str       | tone: Literal {
  planning      | "Getting ready"  | "hue-2"
  hunting       | "The hunt is on" | "success"
  judging       | "Time's up"      | "warning"
  finished      | "Final results"  | "primary"
}

// A judge who is put on a team after the start can never again rule on its claims. So the page asks
// before such a move, and the server refuses one that wasn't asked about.
pub fn Stage.asks_before_moving(self, is_judge: Bool) -> Bool { is_judge and self is not :planning }

// Where a claim stands. Only an accepted one counts.
pub table Status | label: Str  | tone: Literal {
  waiting        | "Waiting"   | "warning"
  accepted       | "Accepted"  | "success"
  rejected       | "Rejected"  | "danger"
  struck         | "Struck"    | "danger"
  withdrawn      | "Withdrawn" | "muted"
}

// What a judge can do to a claim, and the status that it then has.
pub table Verdict | label: Str  | past: Str    | status: Status {
  accept          | "Accept"    | "Accepted"   | :accepted
  reject          | "Reject"    | "Rejected"   | :rejected
  strike          | "Strike"    | "Struck"     | :struck
  reinstate       | "Reinstate" | "Reinstated" | :accepted
}

pub table Verdict.applies_to(self, status: Status) -> Bool {
  :accept or :reject | :waiting             => true
  :strike            | :accepted            => true
  :reinstate         | :rejected or :struck => true
  _                  | _                    => false
}

// A judge gives a verdict, or else accepts a claim at a figure of their own.
pub type Judgment = verdict(Verdict) | measurement(Figure)

pub fn Judgment.applies_to(self, status: Status) -> Bool {
  match self {
    :verdict(verdict) => verdict.applies_to(status)
    :measurement(_) => status is not :withdrawn
  }
}

// The claims about rulings go by Verdict's two tables, which therefore need claims of their own.
// Reject and Strike never make a claim count, and the others always do.
claim every verdict: Verdict {
  (verdict.status is :accepted) == (verdict is :accept | :reinstate)
}

// Unless its team has withdrawn a claim, a judge can always decide it either way.
claim every status: Status {
  outcomes = Verdict.all.filter(it => it.applies_to(status)).map(it => it.status) + [status]
  status is :withdrawn
    or (outcomes.has(:accepted) and (outcomes.has(:rejected) or outcomes.has(:struck)))
}
