import calls { Seen }
import test_tabs { css }
import server/scenarios
import ./board
import ./finds
import ./main { play }
import ./scenes { leaf, new_game, new_hunt }
import ./roster

with scenarios

test "a player starts a team, renames it, and then joins another" with test_tabs {
  play(() => {
    hunt = new_hunt()
    _ = hunt.add_player("bo", "Frogs", :frog)
    tab = hunt.add_person("ann").open_tab("/hunts/{hunt.id}/teams")
    tab.click("Start a team")
    tab.type("Team name", "frogs")
    expect tab.count("frog") == 0
    tab.click("whale")
    tab.click("Create the team")
    expect tab.is_visible("Another team has that name.")
    tab.type("Team name", "Wales")
    tab.click("Create the team")
    tab.click("Edit Wales")
    tab.type("Team name", "Whales")
    tab.click("Save")

    names = css(".tiles h3, .people .grow")
    expect tab.texts(names) == ["Frogs", "bo", "Whales", "ann (you)", "Not on a team", "hana"]
    expect not tab.is_visible("Edit Frogs")
    tab.click("Join Frogs")
    expect tab.texts(names) == ["Frogs", "ann (you)", "bo", "Whales", "Not on a team", "hana"]
  })
}

test "once the hunt starts, only the host moves anyone" {
  play(() => {
    hunt = new_hunt()
    (ann, bo) = (hunt.add_player("ann", "Foxes", :fox), hunt.add_player("bo", "Frogs", :frog))
    _ = hunt.add_item(leaf)
    hunt.start()
    (cy, frogs) = (hunt.add_person("cy"), hunt.team_of(bo))
    expect cy.send(hunt.assigning(cy, frogs)) fails e and e.message.contains("only the host")
    expect ann.send(hunt.assigning(ann, frogs)) fails e and e.message.contains("only the host")
    expect ann.send(hunt.assigning(ann, none)) fails e and e.kind is :forbidden
    expect ann.send(Server.teams.create(hunt.id, TeamDetails {
      name: "Bees",
      mascot: :bee,
    })) fails e and e.kind is :forbidden

    hunt.host.send(hunt.assigning(ann, frogs))
    expect hunt.team_of(ann) == frogs
  })
}

test "a latecomer can't get onto a team and throw away its win" {
  play(() => {
    game = new_game()
    hunt = copy game.hunt
    game.rule(game.enter(game.frog, game.leaf, 30), :accept)
    waiting = game.enter(game.fox, game.leaf, 34)
    hunt.stop()

    cy = hunt.add_person("cy")
    expect cy.send(hunt.assigning(cy, hunt.team_of(game.fox))) fails e and e.kind is :forbidden
    expect cy.send(Server.finds.withdraw(hunt.id, Seen.of(waiting))) fails e
      and e.kind is :forbidden

    game.rule(waiting, :accept)
    standings = cy.send(Server.board.show(hunt.id)).standings
    expect standings.map(row => "{row.team.name} {row.points}") == ["Foxes 10", "Frogs 0"]
  })
}

test "someone with no team at the start may start one, or ask the host" with test_tabs {
  play(() => {
    hunt = new_hunt()
    (cy, di, leaf_id) = (hunt.add_person("cy"), hunt.add_person("di"), hunt.add_item(leaf))
    owls = hunt.host.send(Server.teams.create(hunt.id, TeamDetails { name: "Owls", mascot: :owl }))
    tabs = [cy.open_tab("/hunts/{hunt.id}/teams"), di.open_tab("/hunts/{hunt.id}/teams")]
    (join, advice) =
      (css("button", text: "Join"), "The hunt has started. To join a team, ask the host, hana.")
    for tab in tabs { expect tab.count(join) == 1 and not tab.is_visible(advice) }
    hunt.start()
    scenarios.wait(3s)
    for tab in tabs { expect tab.count(join) == 0 and tab.is_visible(advice) }

    tabs[0].click("Start a team")
    tabs[0].type("Team name", "Bees")
    tabs[0].click("Create the team")
    expect tabs[0].has_text(css("hgroup"), "You're with Bees") and not tabs[0].is_visible(advice)

    bees = hunt.team_of(cy)
    for team_id in [owls, bees] {
      expect di.send(hunt.assigning(di, team_id)) fails e
        and e.message == "The hunt has started, so only the host can put you on that team."
    }

    desk = hunt.host.open_tab("/hunts/{hunt.id}/teams")
    desk.click("Manage di")
    desk.click("Move to Bees")
    _ = di.send(Server.finds.enter(hunt.id, Seen.of(hunt.item(leaf_id)), "A fern", 30))
    expect di.send(Server.finds.list(hunt.id)).map(it => copy it.team.name) == ["Bees"]

    desk.click("Join Owls")
    desk.click("Join them")
    expect hunt.team_of(hunt.host) == owls
  })
}

test "a player can't move someone else, edit their team, or join one in another hunt" {
  play(() => {
    (hunt, other) = (new_hunt(), new_hunt(host_name: "otto"))
    (ann, bo) = (hunt.add_person("ann"), hunt.add_player("bo", "Frogs", :frog))
    expect ann.send(hunt.assigning(bo, none)) fails e and e.kind is :forbidden

    toads = TeamDetails { name: "Toads", mascot: :frog }
    change = Edit.of(TeamDetails { name: "Frogs", mascot: :frog }, toads)
    expect ann.send(Server.teams.update(hunt.id, hunt.team_of(bo), change)) fails e
      and e.kind is :forbidden
    expect ann.send(Server.teams.create(hunt.id, toads)) fails e
      and e.message == "Another team has that mascot."

    bees = other.team_of(other.add_player("cy", "Bees", :bee))
    expect ann.send(hunt.assigning(ann, bees)) fails e and e.kind is :not_found
  })
}

test "the host removes a team only if it has no people and no finds" with test_tabs {
  play(() => {
    game = new_game()
    (hunt, _) = (copy game.hunt, game.enter(game.fox, game.leaf, 12))
    (foxes, frogs) = (hunt.team_of(game.fox), hunt.team_of(game.frog))
    expect hunt.host.send(Server.teams.remove(hunt.id, frogs)) fails e
      and e.message.starts_with("Move everyone")
    hunt.host.send(hunt.assigning(game.fox, none))
    hunt.host.send(Server.roster.remove(hunt.id, hunt.id_of(game.frog)))
    expect hunt.host.send(Server.teams.remove(hunt.id, foxes)) fails e
      and e.message.contains("has entered claims")
    expect game.fox.send(Server.teams.remove(hunt.id, frogs)) fails e
      and e.message.starts_with("Only the host")

    tab = hunt.host.open_tab("/hunts/{hunt.id}/teams")
    expect not tab.is_visible("Remove Foxes")
    tab.click("Remove Frogs")
    expect tab.texts(css(".team-colored h3")) == ["Foxes"]
  })
}

test "someone whose mascot is taken while they type is asked for another" with test_tabs {
  play(() => {
    hunt = new_hunt()
    tab = hunt.add_person("ann").open_tab("/hunts/{hunt.id}/teams")
    tab.click("Start a team")
    tab.type("Team name", "Toads")
    tab.click("frog")
    _ = hunt.add_player("bo", "Frogs", :frog)
    scenarios.wait(3s)
    tab.click("Create the team")
    expect tab.is_visible("Another team has that mascot.")
    tab.click("turtle")
    tab.click("Create the team")
    expect tab.texts(css(".team-colored h3")) == ["Frogs", "Toads"]
  })
}

test "a team can't change to another's name or mascot" {
  play(() => {
    game = new_game()
    (foxes, saved) = (game.hunt.team_of(game.fox), TeamDetails { name: "Foxes", mascot: :fox })
    (wanted, clash) = each(
      (TeamDetails { ..saved, name: "FROGS" }, "name"),
      (TeamDetails { ..saved, mascot: :frog }, "mascot"),
    )
    expect game.fox.send(Server.teams.update(game.hunt.id, foxes, Edit.of(saved, wanted))) fails e
      and e.message == "Another team has that {clash}."
  })
}
