// A move only bars a judge from a team's claims once the host has been asked.
import test_tabs { BrowserTab, css }
import server/scenarios { TestClient, wait }
import ./hunts
import ./main { play }
import ./roster
import ./scenes { TestHunt, leaf, new_game, new_hunt }
import ./teams { TeamDetails }

with scenarios, test_tabs

fn choose(tab: BrowserTab, person: Str, choice: Str) {
  tab.click("Manage {person}")
  tab.click(choice)
}

fn is_asking(tab: BrowserTab) -> Bool { tab.count(css("dialog[open]")) > 0 }

fn team_name(hunt: TestHunt, person: TestClient) -> Text? {
  person.send(Server.hunts.overview(hunt.id)).team?.name
}

test "moving a judge onto a team asks first, and the question stays if they leave" {
  play(() => {
    game = new_game()
    (hunt, jo) = (copy game.hunt, game.hunt.add_judge("jo"))
    tab = hunt.host.open_tab("/hunts/{hunt.id}/teams")
    choose(tab, "jo", "Move to Foxes")
    expect team_name(hunt, jo) is none
    expect tab.texts(css("dialog h2, dialog p")) == [
      "Move jo to Foxes?",
      "They're a judge, and the hunt has started, so they can then never rule on its claims.",
    ]

    tab.click("Cancel")
    expect team_name(hunt, jo) is none
    jo.send(game.ruling(game.enter(game.fox, game.leaf, 30), :accept))

    choose(tab, "jo", "Move to Frogs")
    jo.send(Server.roster.leave(hunt.id))
    wait(5s)
    tab.click("Move them")
    expect tab.has_text(css("dialog"), "They aren't in this hunt.")
    expect hunt.host.send(Server.roster.list(hunt.id)).left.map(it => copy it.team_id) == [none]

    tab.click("Cancel")
    choose(tab, "bo", "Move to Foxes")
    expect not is_asking(tab) and team_name(hunt, game.frog) == "Foxes"
  })
}

test "a judge who is moved stays barred, and taking them off again asks nothing" {
  play(() => {
    game = new_game()
    (hunt, jo) = (copy game.hunt, game.hunt.add_judge("jo"))
    tab = hunt.host.open_tab("/hunts/{hunt.id}/teams")
    choose(tab, "jo", "Move to Frogs")
    if each(false, true) {
      _ = jo.send(Server.teams.create(hunt.id, TeamDetails { name: "Bees", mascot: :bee }))
      wait(5s)
    }

    tab.click("Move them")
    expect not is_asking(tab) and team_name(hunt, jo) == "Frogs"
    choose(tab, "jo", "Take off the team")
    expect not is_asking(tab) and team_name(hunt, jo) is none
    expect jo.send(game.ruling(game.enter(game.frog, game.leaf, 30), :accept)) fails e
      and e.message.starts_with("You've played for that team")
  })
}

test "before the start, moving a judge asks nothing" {
  play(() => {
    hunt = new_hunt()
    (_, jo) = (hunt.add_player("bo", "Frogs", :frog), hunt.add_judge("jo"))
    tab = hunt.host.open_tab("/hunts/{hunt.id}/teams")
    choose(tab, "jo", "Move to Frogs")
    expect not is_asking(tab) and team_name(hunt, jo) == "Frogs"
  })
}

test "a move that arrives after the start, or after an appointment, bars nobody" {
  play(() => {
    hunt = new_hunt()
    (_, jo) = (hunt.add_player("bo", "Frogs", :frog), hunt.add_person("jo"))
    _ = hunt.add_item(leaf)
    (appointing, starts_first) =
      (Server.roster.set_judge(hunt.id, hunt.id_of(jo), true), each(false, true))
    if starts_first { hunt.start() } else { hunt.host.send(appointing) }

    tab = hunt.host.open_tab("/hunts/{hunt.id}/teams")
    tab.set_network(:late_request(5s))
    choose(tab, "jo", "Move to Frogs")
    if starts_first { hunt.host.send(appointing) } else { hunt.start() }
    wait(8s)
    expect team_name(hunt, jo) is none and tab.has_text(css("#notices"), "bar a judge")
    choose(tab, "jo", "Move to Frogs")
    expect is_asking(tab)
  })
}

test "the host's Join asks first, and is then refused if they've ruled on that team" {
  play(() => {
    game = new_game()
    hunt = copy game.hunt
    tab = hunt.host.open_tab("/hunts/{hunt.id}/teams")
    tab.click("Join Foxes")
    expect tab.texts(css("dialog h2, dialog p"))
      == ["Join Foxes?", "The hunt has started, so after this you can never rule on their claims."]
    tab.click("Cancel")
    expect team_name(hunt, hunt.host) is none

    game.rule(game.enter(game.fox, game.leaf, 30), :accept)
    tab.click("Join Foxes")
    tab.click("Join them")
    expect tab.has_text(
      css("#notices"),
      "A judge who has ruled on a team's finds can't join that team.",
    )
    expect not is_asking(tab) and team_name(hunt, hunt.host) is none
  })
}

test "a host who isn't a judge is asked by Join, and not by their own menu" {
  play(() => {
    hunt = copy new_game().hunt
    hunt.host.send(Server.roster.set_judge(hunt.id, hunt.id_of(hunt.host), false))
    tab = hunt.host.open_tab("/hunts/{hunt.id}/teams")
    tab.click("Join Foxes")
    expect is_asking(tab) and team_name(hunt, hunt.host) is none
    tab.click("Cancel")
    choose(tab, "hana", "Move to Foxes")
    expect not is_asking(tab) and team_name(hunt, hunt.host) == "Foxes"
  })
}
