// Starting a hunt from another hunt's list.
import calls { Edit, Seen }
import tasks
import server/scenarios { TestClient, kill, start }
import ./account { joined, signed_in }
import ./board
import ./finds
import ./hunts { HuntName }
import ./invitations
import ./items { ItemDetails }
import ./main { play }
import ./news
import ./roster
import ./scenes {
  Game, TestHunt, coin, hinted_leaf, host_a_hunt, hunts_of, leaf, new_hunt, spring_walk, unbroken,
}
import ./teams { TeamDetails }
import ./state

with scenarios

test "a finished hunt's list comes along in order, and nothing else does" {
  play(() => {
    spring = spring_walk()
    jo = spring.hunt.add_judge("jo")
    spring.hunt.stop()
    spring.hunt.finish()
    hana = copy spring.hunt.host
    summer = host_a_hunt(hana, "Summer walk", spring.hunt.id)
    for _ in 0..2 {
      expect summer.list() == [coin, hinted_leaf]
      shown = summer.overview()
      expect shown.timing == state.Timing {} and shown.code != spring.hunt.overview().code
      expect shown.is_host and shown.is_judge
      everyone = hana.send(Server.roster.list(summer.id))
      expect everyone.people.map(it => copy it.name) == ["hana"] and everyone.teams.is_empty()
      expect hana.send(Server.finds.list(summer.id)).is_empty()
      expect hana.send(Server.news.latest(summer.id)).is_empty()
      expect hunts_of(spring.fox) == ["Spring walk"] and hunts_of(jo) == ["Spring walk"]
      expect spring.hunt.totals() == ["Foxes 10", "Frogs 0"]
      kill()
      start([])
    }
  })
}

test "a copy is played by itself, from claim #1" {
  play(() => {
    spring = spring_walk()
    (ann, old_id) = (copy spring.fox, copy spring.hunt.id)
    (old_board, old_news) =
      (ann.send(Server.board.show(old_id)), ann.send(Server.news.latest(old_id)))

    hunt = host_a_hunt(spring.frog, "Rematch", old_id)
    hunt.start()
    _ = ann.send(Server.invitations.accept(hunt.overview().code))
    _ = ann.send(Server.teams.create(hunt.id, TeamDetails { name: "Owls", mascot: :owl }))
    ids = ann.send(Server.items.list(hunt.id)).map(item => copy item.id)
    rematch = Game { hunt, fox: ann, frog: spring.frog, coin: ids[0], leaf: ids[1] }
    find = rematch.enter(ann, rematch.leaf, 20)
    expect find.number == 1
    rematch.rule(find, :accept)
    expect ann.send(Server.board.show(hunt.id)).items[1].holder?.measurement == unbroken("20 cm")
    expect hunt.totals() == ["Owls 10"]

    expect old_board.items[1].holder?.measurement == unbroken("33.2 cm")
    expect ann.send(Server.board.show(old_id)) == old_board
    expect ann.send(Server.news.latest(old_id)) == old_news
  })
}

test "before the start, only the host can copy the list" {
  play(() => {
    hunt = new_hunt()
    _ = hunt.add_item(leaf)
    for person in [hunt.add_person("ann"), hunt.add_judge("jo")] {
      expect person.send(Server.hunts.create("A peek", hunt.id)) fails e
        and e.message == "That hunt hasn't started, so only its host can use its list."
      expect hunts_of(person) == ["hana's hunt"]
    }

    expect host_a_hunt(hunt.host, "Another", hunt.id).list() == [leaf]
  })
}

test "nobody outside a hunt can copy it, or tell it from one that isn't there" {
  play(() => {
    spring = spring_walk()
    hunt = copy spring.hunt
    spring.fox.send(Server.roster.leave(hunt.id))
    hunt.host.send(Server.roster.remove(hunt.id, hunt.id_of(spring.frog)))
    for outsider in [copy spring.fox, copy spring.frog, joined("mal"), signed_in("admin")] {
      for id in [copy hunt.id, "nowhere", ""] {
        expect outsider.send(Server.hunts.create("A peek", id)) fails e
          and e.kind is :not_found
          and e.message == "The hunt that you picked has been deleted, or you're no longer in it."
      }

      expect hunts_of(outsider).is_empty()
    }
  })
}

test "someone who is removed keeps the copy that they made before" {
  play(() => {
    spring = spring_walk()
    bos = host_a_hunt(spring.frog, "Rematch", spring.hunt.id)
    spring.hunt.host.send(Server.roster.remove(spring.hunt.id, spring.hunt.id_of(spring.frog)))
    expect hunts_of(spring.frog) == ["Rematch"] and bos.list() == [coin, hinted_leaf]
  })
}

test "two people copy a list as its host adds to it, and each gets a whole one" {
  play(() => {
    spring = spring_walk()
    (id, twig) = (copy spring.hunt.id, ItemDetails { name: "Twig" })
    racers = [
      spring.fox.new_call(Server.hunts.create("Ann's", id)),
      spring.hunt.host.new_call(Server.items.add(id, twig)),
      spring.frog.new_call(Server.hunts.create("Bo's", id)),
    ]

    simulate(only: [], () => {
      expect tasks.map_index(3, i => racers[i].send().status()) == [200, 200, 200]
      for host in [copy spring.fox, copy spring.frog] {
        list = TestHunt { id: host.send(Server.hunts.mine())[0].id, host }.list()
        expect list == [coin, hinted_leaf] or list == [coin, hinted_leaf, twig]
      }
    })
  })
}

test "a copy is saved whole and once, even if the server crashes or its disk fails" {
  set_time_limit(5m)
  play(() => {
    hunt = new_hunt()
    _ = (hunt.add_item(coin), hunt.add_item(leaf))
    copying = Server.hunts.create("Again", hunt.id)
    same_call = hunt.host.with_header("idempotency-key", "first-copy")
    _ = simulate(() => same_call.post_call(copying))
    expect TestHunt { ..hunt, id: same_call.send(copying) }.list() == [coin, leaf]
    expect hunts_of(hunt.host) == ["Again", "hana's hunt"]
  })
}
