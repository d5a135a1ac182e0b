import calls { Edit, Seen }
import server/access_test { Customer }
import server/scenarios { TestClient, anonymous }
import server/two_worlds
import ../share/figures { Figure }
import ./account { joined, signed_in }
import ./finds
import ./history
import ./invitations
import ./items { ItemDetails }
import ./judging
import ./main { play }
import ./people { invited }
import ./roster
import ./scenes { TestHunt, coin, leaf, new_game, new_hunt }
import ./stages
import ./teams
import ./news
import ./hunts

// This fails if a user can see or change what's another's, or use what's only for staff. It finds
// each export by itself. What the app is meant to share is listed here.
test "each route keeps users apart" with scenarios {
  set_time_limit(5m)
  access_test.run(play, set_up_users, [
    :shared("/_calls/account/join"),
    :shared("/_calls/reset/*"),
    :shared_input("/_calls/invitations/preview /_calls/invitations/accept", "code"),
  ])
}

// Each of these plays a scene twice, changing only a secret, and fails if any route then sends an
// outsider something different.
test "a player or a judge can't tell what's on the list before the hunt starts" with scenarios {
  set_time_limit(5m)
  two_worlds.run(play, worlds => {
    hunt = new_hunt()
    (ann, jo) = (hunt.add_person("ann"), hunt.add_judge("jo"))
    leaf_id = hunt.add_item(leaf)
    _ = worlds.secretly(
      owner: hunt.host,
      outsiders: [ann, jo],
      () => hunt.host.post_call(Server.items.add(hunt.id, coin)),
    )

    // Being told that a name is taken would give it away.
    renaming = Server.items.update(hunt.id, leaf_id, Edit.of(leaf, coin))
    _ = (ann.post_call(renaming), jo.post_call(renaming))

    // So would a copy.
    copying = Server.hunts.create("A peek", hunt.id)
    _ = (ann.post_call(copying), jo.post_call(copying))
    try_the_clock(hunt, [ann, jo])
  })
}

// The tests can't make up these calls.
fn try_the_clock(hunt: TestHunt, outsiders: [TestClient]) {
  seen = Seen.of(hunt.overview().timing)
  for outsider in outsiders {
    _ = outsider.post_call(Server.stages.remove_limit(hunt.id, seen))
    _ = outsider.post_call(Server.stages.close(hunt.id, seen))
    _ = outsider.post_call(Server.stages.finish(hunt.id, seen))
  }
}

test "nobody outside a hunt can tell what's been found, even an admin" with scenarios {
  set_time_limit(5m)
  two_worlds.run(play, worlds => {
    game = new_game()
    hunt = copy game.hunt
    hunt.host.send(Server.roster.remove(hunt.id, hunt.id_of(game.frog)))
    hunt.host.send(Server.invitations.replace_code(hunt.id))
    entering = Server.finds.enter(hunt.id, Seen.of(hunt.item(game.leaf)), "A fern", 30)
    outsiders = [copy game.frog, signed_in("admin"), anonymous()]
    _ = worlds.secretly(owner: game.fox, outsiders: outsiders, () => game.fox.post_call(entering))
    for outsider in outsiders {
      _ = outsider.post_call(Server.history.show(hunt.id, game.leaf, 1))
    }

    try_the_clock(hunt, outsiders)
  })
}

test "only staff can tell what a member's email address is" with scenarios {
  set_time_limit(5m)
  two_worlds.run(play, worlds => {
    (admin, (bo, _)) = (signed_in("admin"), invited("bo"))
    _ = worlds.secretly_either(
      owner: admin,
      outsiders: [bo, anonymous()],
      () => admin.post_call(Server.people.invite("Ann", "ann@example.com", :member)),
      () => admin.post_call(Server.people.invite("Ann", "amy@example.com", :member)),
    )
  })
}

// List what a lower role may use after `except`, so that a route that's added later is refused too.
const only_for_admins = """
  /_calls/people/* except /_calls/people/list /_calls/people/invite /_calls/people/withdraw
  /_calls/people/set_disabled
  """

const only_for_hosts_and_judges = """
  /_calls/stages/* /_calls/items/* /_calls/roster/* /_calls/judging/* /_calls/hunts/rename
  /_calls/hunts/delete /_calls/invitations/replace_code /_calls/teams/remove
  /_calls/teams/assign_after_asking
  except /_calls/items/list /_calls/items/claimed /_calls/roster/list /_calls/roster/leave
  """

// A call that only works once is only tried as those whose own calls are over by then. These come
// before the player's finds, so they're added to what follows `except`, and a rival who enters none
// tries them instead.
const sent_before_the_finds =
  "/_calls/items/remove /_calls/stages/open /_calls/stages/close /_calls/stages/finish"

// This is called for each of two groups, on one server. If the test can't make an export work, it
// prints a line to add here, and a release waits for that.
fn set_up_users(name: Str) -> Customer {
  (signed_out, admin) = (joined("old-{name}"), signed_in("admin"))
  expect signed_out.post("/_calls/sign_out", "").status() == 204
  ((clerk, _), (leaver, leaver_id)) =
    (invited("clerk-{name}", :staff), invited("left-{name}", :staff))

  // Without an example to copy, the test tries this on the host, who then can't remove anyone.
  admin.send(Server.people.set_disabled(invited("disabled-{name}").1, true))

  hunt = new_hunt(host_name: name)
  removed = hunt.add_judge("removed-{name}")
  removal = hunt.host.new_call(Server.roster.remove(hunt.id, hunt.id_of(removed)))
  player = with_new_password(hunt.add_player("player-{name}", "{name}'s team", :fox))
  rival = hunt.add_player("rival-{name}", "{name}'s rivals", :owl)
  play_a_round(hunt, player, name)
  Customer {
    people: [copy hunt.host, copy player],
    staff: [copy admin, copy clerk],
    staff_only: ["/_calls/people/*"],
    refused: [
      (signed_out, "/_calls/account/my_name"),
      (clerk, only_for_admins),
      (rival, only_for_hosts_and_judges),
      (player, "{only_for_hosts_and_judges} {sent_before_the_finds}"),
    ],
    leavers: [
      (leaver, admin.new_call(Server.people.set_disabled(leaver_id, true))),
      (removed, removal),
    ],
  }
}

// The test can't make up this call. It gives the person a new session.
fn with_new_password(person: TestClient) -> TestClient {
  person.with_login(
    person.post_call(Server.account.change_password("a-password", "a-new-password"))
  )
}

// Makes the calls whose arguments have to agree, which the test couldn't make up.
fn play_a_round(hunt: TestHunt, player: TestClient, name: Str) {
  (item, team) =
    (ItemDetails { name: "{name}'s item" }, TeamDetails { name: "{name}'s spare", mascot: :bee })
  (item_id, team_id) = (hunt.add_item(item), hunt.host.send(Server.teams.create(hunt.id, team)))
  _ = hunt.host.send(Server.items.update(hunt.id, item_id, Edit.of(item, item)))
  _ = hunt.host.send(Server.teams.update(hunt.id, team_id, Edit.of(team, team)))
  hunt.host.send(Server.items.remove(hunt.id, Seen.of(hunt.item(hunt.add_item(coin)))))
  hunt.start()
  hunt.stop()
  hunt.finish()
  hunt.start()

  _ = player.send(Server.news.for_team(hunt.id))  // It has nothing for the host, who has no team.
  figures: List<Figure> = [1, 2, 3]
  entered = figures.map(figure => {
    player.send(Server.finds.enter(hunt.id, Seen.of(hunt.item(item_id)), "{name}'s find", figure))
  })

  player.send(Server.finds.withdraw(hunt.id, Seen.of(entered[0])))
  fourth = player.send(Server.finds.enter(hunt.id, Seen.of(hunt.item(item_id)), "{name}'s find", 4))

  // The test only tries these as the player if the player's own calls are over.
  hunt.host.send(Server.judging.rule(hunt.id, Seen.of(entered[1]), :accept, "{name}'s reason"))
  hunt.host.send(Server.judging.measure(hunt.id, Seen.of(fourth), 5, "{name}'s tape"))
  _ = hunt.host.send(Server.history.show(hunt.id, item_id, fourth.number))
  hunt.start(minutes: 30)
  hunt.host.send(Server.stages.remove_limit(hunt.id, Seen.of(hunt.overview().timing)))
}
