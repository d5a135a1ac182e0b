// Sets up hunts for the other files' scenes, and reads them back.
import calls { ExportCall, Seen }
import test_tabs { BrowserTab, css }
import server/scenarios { TestClient, wait }
import ../share/figures { Figure }
import ../share/mascots { Mascot }
import ../share/terms { Verdict }
import ./account { joined }
import ./board
import ./finds
import ./history { History }
import ./hunts { HuntName, Overview }
import ./invitations
import ./items { ItemDetails, ListedItem }
import ./judging { Reason }
import ./roster
import ./shown_finds { FindState, ShownFind }
import ./state { Description }
import ./stages { Minutes }
import ./teams { TeamDetails }

pub const leaf = ItemDetails { name: "Longest leaf", unit: "cm", points: 10 }
pub const hinted_leaf = ItemDetails { ..leaf, hint: "Stalk doesn't count" }
pub const coin = ItemDetails { name: "Oldest coin", direction: :low, points: 25 }

// ## Hunts

pub data TestHunt { id: Text, host: TestClient }

pub fn new_hunt(host_name: Str = "hana") -> TestHunt {
  host_a_hunt(joined(host_name), "{host_name}'s hunt")
}

// With `source_id`, it starts from that hunt's list.
pub fn host_a_hunt(host: TestClient, name: HuntName, source_id: Text? = none) -> TestHunt {
  TestHunt { id: host.send(Server.hunts.create(name, source_id)), host }
}

pub fn hunts_of(person: TestClient) -> List<Text> {
  person.send(Server.hunts.mine()).map(hunt => Text(hunt.name))
}

pub fn TestHunt.overview(self) -> Overview { @host.send(Server.hunts.overview(@id)) }

// Has someone create an account and join the hunt.
pub fn TestHunt.add_person(self, name: Str) -> TestClient {
  person = joined(name)
  _ = person.send(Server.invitations.accept(@overview().code))
  person
}

// Adds someone who starts a team of their own.
pub fn TestHunt.add_player(self, name: Str, team: Str, mascot: Mascot) -> TestClient {
  player = @add_person(name)
  _ = player.send(Server.teams.create(@id, TeamDetails { name: team, mascot }))
  player
}

pub fn TestHunt.add_judge(self, name: Str) -> TestClient {
  judge = @add_person(name)
  @host.send(Server.roster.set_judge(@id, @id_of(judge), true))
  judge
}

pub fn TestHunt.id_of(self, person: TestClient) -> Text {
  person.send(Server.roster.list(@id)).my_id
}

pub fn TestHunt.team_of(self, person: TestClient) -> Text {
  person.send(Server.hunts.overview(@id)).team?.id else panic("they aren't on a team")
}

pub fn TestHunt.assigning(self, person: TestClient, team_id: Text?) -> ExportCall<()> {
  Server.teams.assign(@id, @id_of(person), team_id)
}

// The call that follows the host's question, which a judge's move needs after the start.
pub fn TestHunt.assigning_judge(self, judge: TestClient, team_id: Text) -> ExportCall<()> {
  Server.teams.assign_after_asking(@id, @id_of(judge), team_id)
}

// Returns the new item's id.
pub fn TestHunt.add_item(self, details: ItemDetails) -> Text {
  @host.send(Server.items.add(@id, details))
  copy (@host.send(Server.items.list(@id)).last() else panic("it was just added")).id
}

pub fn TestHunt.item(self, id: Str) -> ListedItem {
  @host.send(Server.items.list(@id)).first_where(item => item.id == id) else panic("not listed")
}

pub fn TestHunt.list(self) -> List<ItemDetails> {
  @host.send(Server.items.list(@id)).map(item => copy item.details)
}

// Each team and its points, with the leader first.
pub fn TestHunt.totals(self) -> List<Text> {
  @host.send(Server.board.show(@id)).standings.map(row => "{row.team.name} {row.points}")
}

pub fn TestHunt.start(self, minutes: Minutes? = none) {
  @host.send(Server.stages.open(@id, Seen.of(@overview().timing), minutes))
}

pub fn TestHunt.stop(self) {
  @host.send(Server.stages.close(@id, Seen.of(@overview().timing)))
}

pub fn TestHunt.finish(self) {
  @host.send(Server.stages.finish(@id, Seen.of(@overview().timing)))
}

// ## Games

// A hunt that's under way. Ann is a fox, Bo is a frog, and Hana hosts and judges.
pub data Game { hunt: TestHunt, fox: TestClient, frog: TestClient, leaf: Text, coin: Text }

pub fn new_game() -> Game {
  game = Game.planned(new_hunt(), leaf)
  game.hunt.start()
  game
}

// Its coin was moved above its leaf, which Foxes hold at 33.2 cm, entered as 34 cm.
pub fn spring_walk() -> Game {
  game = Game.planned(host_a_hunt(joined("hana"), "Spring walk"), hinted_leaf)
  game.hunt.host.send(Server.items.move(game.hunt.id, game.coin, game.leaf))
  game.hunt.start()
  game.measure(game.enter(game.fox, game.leaf, 34), 33.2)
  game
}

fn Game.planned(hunt: TestHunt, first_item: ItemDetails) -> Game {
  Game {
    fox: hunt.add_player("ann", "Foxes", :fox),
    frog: hunt.add_player("bo", "Frogs", :frog),
    leaf: hunt.add_item(first_item),
    coin: hunt.add_item(coin),
    hunt,
  }
}

pub fn Game.enter(
  self,
  player: TestClient,
  item_id: Str,
  figure: Figure,
  description: Description = "A find",
) -> FindState {
  player.send(Server.finds.enter(@hunt.id, Seen.of(@hunt.item(item_id)), description, figure))
}

// Returns a find as the host sees it now.
pub fn Game.shown(self, find: FindState) -> ShownFind {
  listed = @hunt.host.send(Server.finds.list(@hunt.id))
  listed.first_where(it => it.number == find.number) else panic("not listed")
}

// The call that rules on a find as it is now.
pub fn Game.ruling(self, find: FindState, verdict: Verdict, reason: Reason = "") -> ExportCall<()> {
  Server.judging.rule(@hunt.id, Seen.of(@shown(find).state), verdict, reason)
}

pub fn Game.rule(self, find: FindState, verdict: Verdict, reason: Reason = "") {
  @hunt.host.send(@ruling(find, verdict, reason: reason))
}

// The call that measures a find as it is now.
pub fn Game.measuring(
  self,
  find: FindState,
  figure: Figure,
  reason: Reason = "",
) -> ExportCall<()> {
  Server.judging.measure(@hunt.id, Seen.of(@shown(find).state), figure, reason)
}

pub fn Game.measure(self, find: FindState, figure: Figure) {
  @hunt.host.send(@measuring(find, figure))
}

pub fn Game.history(self, find: FindState) -> History {
  @hunt.host.send(Server.history.show(@hunt.id, find.item_id, find.number))
}

// ## What's shown

// Each team's place, name, items and total.
pub fn standings_on(tab: BrowserTab) -> List<Text> {
  parts = tab.texts(css(".standings :is(.place, strong, small, .total)"))
  parts.chunks(4).list().map(row => row.join(" | "))
}

// Once the board has caught up, its first tile's figure, what that was entered as, its team and any
// challenge.
pub fn leaf_on(tab: BrowserTab) -> List<Text> {
  wait(3s)
  parts = ".unclaimed, .caption + .figure, .entered-as, .team-name, .challenge"
  tab.texts(css(".item-tile:first-child :is({parts})"))
}

// Write each expected text with plain spaces, which is how `tab.texts` gives it. A reply,
// `is_visible` and `has_text` keep the no-break space before a unit, so for those, pass it to this.
pub fn unbroken(text: Str) -> Text { text.replace(" cm", "\u{a0}cm").replace(" °C", "\u{a0}°C") }
