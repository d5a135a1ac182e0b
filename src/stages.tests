import test_tabs { css }
import server/scenarios { wait }
import ./items
import ./main { play }
import ./scenes { coin, leaf, new_game, new_hunt }

with scenarios

test "a timed hunt runs from its start to its results" with test_tabs {
  play(() => {
    hunt = new_hunt()
    tab = hunt.host.open_tab("/hunts/{hunt.id}/host")
    tab.type("Minutes from now", "2")
    tab.click("Start the hunt")
    expect tab.is_visible("Put something on the list first.")
    tab.click("Add Longest leaf")
    tab.click("Start the hunt")
    expect tab.texts(css(".stage")) == ["The hunt is on"]
    wait(30s)
    expect tab.texts(css(".countdown")) == ["1:30"]
    wait(95s)
    expect tab.texts(css(".stage")) == ["Time's up"] and tab.count(css(".countdown")) == 0

    tab.click("Declare the results")
    expect tab.texts(css(".stage")) == ["Final results"] and not tab.is_visible("Add an item")
    expect hunt.add_item(coin) fails e and e.message == "The results are final."
    tab.click("Reopen the judging")
    expect hunt.overview().stage is :judging
  })
}

test "the host stops a hunt, restarts it, and declares that nobody scored" with test_tabs {
  play(() => {
    game = new_game()
    hunt = copy game.hunt
    tab = hunt.host.open_tab("/hunts/{hunt.id}/host")
    tab.click("Stop the hunt")
    tab.click("Cancel")
    expect hunt.overview().stage is :hunting
    tab.click("Stop the hunt")
    tab.click("Stop it")
    expect tab.texts(css(".stage")) == ["Time's up"]

    tab.click("Restart the hunt")
    expect hunt.overview().stage is :hunting and hunt.overview().timing.ends_at is none
    wait(1s)
    tab.click("Stop the hunt")
    tab.click("Stop it")
    tab.click("Declare the results")

    anns = game.fox.open_tab("/hunts/{hunt.id}")
    expect anns.texts(css(".winners h2")) == ["Nobody scored"]
    expect anns.texts(css(".place")) == ["1", "1"]
    anns.visit("/hunts/{hunt.id}/host")
    expect anns.is_visible("This screen is for the host, hana.")
    expect anns.count(css("main button")) == 0
  })
}

test "players get the list when the hunt starts" {
  play(() => {
    hunt = new_hunt()
    (ann, _) = (hunt.add_person("ann"), hunt.add_item(leaf))
    expect ann.send(Server.items.list(hunt.id)).is_empty()
    expect hunt.stop() fails e and e.message == "The hunt hasn't started."
    hunt.start()
    expect ann.send(Server.items.list(hunt.id)).size == 1
  })
}

test "only the host runs the clock, and a late Stop doesn't undo a restart" {
  play(() => {
    hunt = new_hunt()
    (ann, _) = (hunt.add_person("ann"), hunt.add_item(leaf))
    hunt.start()
    seen = Seen.of(hunt.overview().timing)
    expect ann.send(Server.stages.open(hunt.id, seen, 5)) fails e and e.kind is :forbidden
    expect ann.send(Server.stages.remove_limit(hunt.id, seen)) fails e and e.kind is :forbidden
    expect ann.send(Server.stages.close(hunt.id, seen)) fails e and e.kind is :forbidden
    expect ann.send(Server.stages.finish(hunt.id, seen)) fails e and e.kind is :forbidden
    expect hunt.finish() fails e and e.message.contains("once time's up")

    hunt.stop()
    hunt.start()
    expect hunt.host.send(Server.stages.close(hunt.id, seen)) fails e
      and e.code == "changed_elsewhere"
  })
}

test "a time limit is from a minute to two weeks" {
  two_weeks = 14 * 24 * 60
  expect Minutes.of(each(1, two_weeks)) is not none
  expect Minutes.of(each(0, two_weeks + 1)) is none
}
