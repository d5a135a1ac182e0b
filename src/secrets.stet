// Proves that no query about a hunt gives away its secrets. Nothing calls this code.
import calls { CallError }
import error
import server/backend { Now, User }
import server/private_rows { Private }
import server/store
import ./board
import ./finds
import ./history
import ./hunts
import ./items
import ./judging
import ./news
import ./roster
import ./shown_finds { ShownFind }
import ./state { Item, State }

// Every query that takes a hunt's id. Add a case for each new one.
pub type Query =
  | overview
  | roster
  | items
  | claimed
  | board
  | ladder(item_id: Text)
  | finds
  | history(item_id: Text, number: Int)
  | desk
  | news
  | team_news

type Reply =
  | overview(hunts.Overview)
  | roster(roster.Roster)
  | items(List<items.ListedItem>)
  | claimed(List<Text>)
  | board(board.Board)
  | ladder(board.Ladder)
  | finds(List<ShownFind>)
  | history(history.History)
  | desk(judging.Desk)
  | news(List<news.Headline>)
  | team_news(news.TeamNews)
  | refused(CallError)
  | failed(error.Error)

fn reply_to(query: Query, user: User, db: State, now: Now, hunt_id: Text) -> Reply {
  match query {
    :overview => Reply.overview(hunts.overview(user, db, now, hunt_id))
    :roster => :roster(roster.list(user, db, hunt_id))
    :items => :items(items.list(user, db, hunt_id))
    :claimed => :claimed(items.claimed(user, db, hunt_id))
    :board => :board(board.show(user, db, hunt_id))
    :ladder(item_id) => :ladder(board.ladder(user, db, hunt_id, item_id))
    :finds => :finds(finds.list(user, db, hunt_id))
    :history(item_id, number) => :history(history.show(user, db, hunt_id, item_id, number))
    :desk => :desk(judging.desk(user, db, hunt_id))
    :news => :news(news.latest(user, db, hunt_id))
    :team_news => :team_news(news.for_team(user, db, hunt_id))
  } catch refusal {
    match refusal {
      CallError(e) => :refused(e)
      error.Error(e) => :failed(e)
    }
  }
}

// Someone who isn't in a hunt is told just what they would be by a server that had no data at all.
pub fn outsider_learns_nothing(
  query: Query,
  user: User,
  db: State,
  now: Now,
  hunt_id: Text,
) -> ProofOnly<Bool> fails nothing {
  claim result

  if db.participants.get((hunt_id, user.id))?.presence == :present { return proof_only(true) }
  real = reply_to(query, user, db, now, hunt_id)
  empty = reply_to(query, user, State {}, now, hunt_id)
  proof_only(identical(real, empty))
}

// Before the start, swapping the list for any other changes no reply to anyone but the host.
pub fn list_is_hidden_until_the_start(
  query: Query,
  user: User,
  edit db: State,
  now: Now,
  hunt_id: Text,
  take other_items: store.Table<(Text, Text), Private<Item>>,
  take other_orders: store.Table<Text, List<Text>>,
) -> ProofOnly<Bool> fails nothing {
  claim result

  hunt = db.hunts.get(hunt_id) else return proof_only(true)
  if hunt.timing.stage is not :planning or hunt.host_id == user.id { return proof_only(true) }
  before = reply_to(query, user, db, now, hunt_id)
  db.items = other_items
  db.item_orders = other_orders
  after = reply_to(query, user, db, now, hunt_id)
  proof_only(identical(before, after))
}
