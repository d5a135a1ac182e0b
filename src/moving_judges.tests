// A move only bars a judge from a team's claims once the host has been asked.
import test_tabs { BrowserTab, css }
import server/scenarios { TestClient, wait }
import ./hunts
import ./main { play }
import ./roster
import ./scenes { TestHunt, leaf, new_game, new_hunt }

with scenarios, test_tabs

fn choose(tab: BrowserTab, person: Str, choice: Str) {
  tab.click("Manage {person}")
  tab.click(choice)
}

fn is_asking(tab: BrowserTab) -> Bool { tab.count(css("dialog[open]")) > 0 }

fn team_name(hunt: TestHunt, person: TestClient) -> Text? {
  person.send(Server.hunts.overview(hunt.id)).team?.name
}

test "moving a judge onto a team asks first, and the question stays if they leave" {
  play(() => {
    game = new_game()
    (hunt, jo) = (copy game.hunt, game.hunt.add_judge("jo"))
    tab = hunt.host.open_tab("/hunts/{hunt.id}/teams")
    choose(tab, "jo", "Move to Foxes")
    expect team_name(hunt, jo) is none
    expect tab.texts(css("dialog h2, dialog p")) == [
      "Move jo to Foxes?",
      "They're a judge, and the hunt has started, so they can then never rule on its claims.",
    ]

    tab.click("Cancel")
    expect team_name(hunt, jo) is none
    jo.send(game.ruling(game.enter(game.fox, game.leaf, 30), :accept))

    choose(tab, "jo", "Move to Frogs")
    jo.send(Server.roster.leave(hunt.id))
    wait(5s)
    tab.click("Move them")
    expect tab.has_text(css("dialog"), "They aren't in this hunt.")
    expect hunt.host.send(Server.roster.list(hunt.id)).left.map(it => copy it.team_id) == [none]

    tab.click("Cancel")
    choose(tab, "bo", "Move to Foxes")
    expect not is_asking(tab) and team_name(hunt, game.frog) == "Foxes"
  })
}
