// Sets up hunts for the other files' scenes.
import server/scenarios { TestClient }
import ./account { joined }
import ./hunts { Overview }
import ./invitations

pub data TestHunt { id: Text, host: TestClient }

pub fn new_hunt(host_name: Str = "hana") -> TestHunt {
  host = joined(host_name)
  TestHunt { id: host.send(Server.hunts.create("{host_name}'s hunt")), host }
}

pub fn TestHunt.overview(self) -> Overview { @host.send(Server.hunts.overview(@id)) }

// Has someone create an account and join the hunt.
pub fn TestHunt.add_person(self, name: Str) -> TestClient {
  person = joined(name)
  _ = person.send(Server.invitations.accept(@overview().code))
  person
}
