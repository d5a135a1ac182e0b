// Sets up hunts for the other files' scenes.
import calls { ExportCall, Seen }
import server/scenarios { TestClient }
import ../share/figures { Figure }
import ../share/mascots { Mascot }
import ../share/terms { Verdict }
import ./account { joined }
import ./finds
import ./history { History }
import ./hunts { Overview }
import ./invitations
import ./items { ItemDetails, ListedItem }
import ./judging { Reason }
import ./roster
import ./shown_finds { FindState, ShownFind }
import ./state { Description }
import ./stages { Minutes }
import ./teams { TeamDetails }

pub const leaf = ItemDetails { name: "Longest leaf", unit: "cm", points: 10 }
pub const coin = ItemDetails { name: "Oldest coin", direction: :low, points: 25 }

pub data TestHunt { id: Text, host: TestClient }

pub fn new_hunt(host_name: Str = "hana") -> TestHunt {
  host = joined(host_name)
  TestHunt { id: host.send(Server.hunts.create("{host_name}'s hunt")), host }
}

pub fn TestHunt.overview(self) -> Overview { @host.send(Server.hunts.overview(@id)) }

// Has someone create an account and join the hunt.
pub fn TestHunt.add_person(self, name: Str) -> TestClient {
  person = joined(name)
  _ = person.send(Server.invitations.accept(@overview().code))
  person
}

// Adds someone who starts a team of their own.
pub fn TestHunt.add_player(self, name: Str, team: Str, mascot: Mascot) -> TestClient {
  player = @add_person(name)
  _ = player.send(Server.teams.create(@id, TeamDetails { name: team, mascot }))
  player
}

pub fn TestHunt.add_judge(self, name: Str) -> TestClient {
  judge = @add_person(name)
  @host.send(Server.roster.set_judge(@id, @id_of(judge), true))
  judge
}

pub fn TestHunt.id_of(self, person: TestClient) -> Text {
  person.send(Server.roster.list(@id)).my_id
}

pub fn TestHunt.team_of(self, person: TestClient) -> Text {
  person.send(Server.hunts.overview(@id)).team?.id else panic("they aren't on a team")
}

pub fn TestHunt.assigning(self, person: TestClient, team_id: Text?) -> ExportCall<()> {
  Server.teams.assign(@id, @id_of(person), team_id)
}

// The call that follows the host's question, which a judge's move needs after the start.
pub fn TestHunt.assigning_judge(self, judge: TestClient, team_id: Text) -> ExportCall<()> {
  Server.teams.assign_after_asking(@id, @id_of(judge), team_id)
}

// Returns the new item's id.
pub fn TestHunt.add_item(self, details: ItemDetails) -> Text {
  @host.send(Server.items.add(@id, details))
  copy (@host.send(Server.items.list(@id)).last() else panic("it was just added")).id
}

pub fn TestHunt.item(self, id: Str) -> ListedItem {
  @host.send(Server.items.list(@id)).first_where(item => item.id == id) else panic("not listed")
}

pub fn TestHunt.start(self, minutes: Minutes? = none) {
  @host.send(Server.stages.open(@id, Seen.of(@overview().timing), minutes))
}

pub fn TestHunt.stop(self) {
  @host.send(Server.stages.close(@id, Seen.of(@overview().timing)))
}

pub fn TestHunt.finish(self) {
  @host.send(Server.stages.finish(@id, Seen.of(@overview().timing)))
}

// A hunt that's under way. Ann is a fox, Bo is a frog, and Hana hosts and judges.
pub data Game { hunt: TestHunt, fox: TestClient, frog: TestClient, leaf: Text, coin: Text }

pub fn new_game() -> Game {
  hunt = new_hunt()
  game = Game {
    fox: hunt.add_player("ann", "Foxes", :fox),
    frog: hunt.add_player("bo", "Frogs", :frog),
    leaf: hunt.add_item(leaf),
    coin: hunt.add_item(coin),
    hunt,
  }

  game.hunt.start()
  game
}

pub fn Game.enter(
  self,
  player: TestClient,
  item_id: Str,
  figure: Figure,
  description: Description = "A find",
) -> FindState {
  player.send(Server.finds.enter(@hunt.id, Seen.of(@hunt.item(item_id)), description, figure))
}

// Returns a find as the host sees it now.
pub fn Game.shown(self, find: FindState) -> ShownFind {
  listed = @hunt.host.send(Server.finds.list(@hunt.id))
  listed.first_where(it => it.number == find.number) else panic("not listed")
}

// The call that rules on a find as it is now.
pub fn Game.ruling(self, find: FindState, verdict: Verdict, reason: Reason = "") -> ExportCall<()> {
  Server.judging.rule(@hunt.id, Seen.of(@shown(find).state), verdict, reason)
}

pub fn Game.rule(self, find: FindState, verdict: Verdict, reason: Reason = "") {
  @hunt.host.send(@ruling(find, verdict, reason: reason))
}

// The call that measures a find as it is now.
pub fn Game.measuring(
  self,
  find: FindState,
  figure: Figure,
  reason: Reason = "",
) -> ExportCall<()> {
  Server.judging.measure(@hunt.id, Seen.of(@shown(find).state), figure, reason)
}

pub fn Game.measure(self, find: FindState, figure: Figure) {
  @hunt.host.send(@measuring(find, figure))
}

pub fn Game.history(self, find: FindState) -> History {
  @hunt.host.send(Server.history.show(@hunt.id, find.item_id, find.number))
}
