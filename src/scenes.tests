// Sets up hunts for the other files' scenes.
import calls { Seen }
import server/scenarios { TestClient }
import ./account { joined }
import ./hunts { Overview }
import ./invitations
import ./items { ItemDetails, ListedItem }
import ./stages { Minutes }

pub const leaf = ItemDetails { name: "Longest leaf", unit: "cm", points: 10 }
pub const coin = ItemDetails { name: "Oldest coin", direction: :low, points: 25 }

pub data TestHunt { id: Text, host: TestClient }

pub fn new_hunt(host_name: Str = "hana") -> TestHunt {
  host = joined(host_name)
  TestHunt { id: host.send(Server.hunts.create("{host_name}'s hunt")), host }
}

pub fn TestHunt.overview(self) -> Overview { @host.send(Server.hunts.overview(@id)) }

// Has someone create an account and join the hunt.
pub fn TestHunt.add_person(self, name: Str) -> TestClient {
  person = joined(name)
  _ = person.send(Server.invitations.accept(@overview().code))
  person
}

// Returns the new item's id.
pub fn TestHunt.add_item(self, details: ItemDetails) -> Text {
  @host.send(Server.items.add(@id, details))
  copy (@host.send(Server.items.list(@id)).last() else panic("it was just added")).id
}

pub fn TestHunt.item(self, id: Str) -> ListedItem {
  @host.send(Server.items.list(@id)).first_where(item => item.id == id) else panic("not listed")
}

pub fn TestHunt.start(self, minutes: Minutes? = none) {
  @host.send(Server.stages.open(@id, Seen.of(@overview().timing), minutes))
}

pub fn TestHunt.stop(self) {
  @host.send(Server.stages.close(@id, Seen.of(@overview().timing)))
}

pub fn TestHunt.finish(self) {
  @host.send(Server.stages.finish(@id, Seen.of(@overview().timing)))
}
