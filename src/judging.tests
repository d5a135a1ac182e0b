import tasks
import test_tabs { css }
import server/backend { fake_user }
import server/scenarios { wait }
import ./account { joined }
import ./finds
import ./main { play }
import ./parks { park_with_find }
import ./scenes { new_game }
import ./items { ItemDetails }
import ./roster

with scenarios

test "only a judge rules, and not on a teammate's find" {
  play(() => {
    game = new_game()
    (hunt, find) = (copy game.hunt, game.enter(game.fox, game.leaf, 12))
    fay = hunt.add_judge("fay")
    hunt.host.send(hunt.assigning_judge(fay, hunt.team_of(game.fox)))

    accepting = game.ruling(find, :accept)
    expect joined("mal").send(accepting) fails e and e.kind is :not_found
    expect game.frog.send(accepting) fails e and e.message == "Only a judge can rule on a claim."
    expect fay.send(accepting) fails e and e.message == own_team
    expect fay.send(game.ruling(find, :reject)) fails e and e.message == own_team
    hunt.host.send(accepting)
    expect fay.send(game.ruling(find, :strike)) fails e and e.message == own_team
    fay.send(game.ruling(game.enter(game.frog, game.leaf, 9), :accept))
  })
}

const own_team = "You can't rule on your own team's find."

test "a judge can't rule on a team that they've left, or join one that they've ruled on" {
  play(() => {
    game = new_game()
    (hunt, hana) = (copy game.hunt, copy game.hunt.host)
    hana.send(hunt.assigning_judge(hana, hunt.team_of(game.fox)))
    own_find = game.enter(hana, game.leaf, 12)
    hana.send(hunt.assigning(hana, none))
    expect game.shown(own_find).verdicts.is_empty()
    expect game.rule(own_find, :accept) fails e
      and e.message.starts_with("You've played for that team")

    game.rule(game.enter(game.frog, game.leaf, 9), :accept)
    expect hana.send(hunt.assigning_judge(hana, hunt.team_of(game.frog))) fails e
      and e.message == "A judge who has ruled on a team's finds can't join that team."
  })
}

test "when two judges and the team act on a find at once, just one succeeds" {
  play(() => {
    game = new_game()
    (jo, find) = (game.hunt.add_judge("jo"), game.enter(game.fox, game.leaf, 12))
    racers = [
      game.hunt.host.new_call(game.ruling(find, :accept)),
      jo.new_call(game.ruling(find, :reject)),
      game.fox.new_call(Server.finds.withdraw(game.hunt.id, Seen.of(find))),
    ]

    simulate(only: [], () => {
      worked = tasks.map_index(3, i => racers[i].send().status() == 200)
      status = game.shown(find).state.status
      expect worked == [status is :accepted, status is :rejected, status is :withdrawn]
    })
  })
}

test "a verdict has to suit the find, and a late strike doesn't undo a reinstatement" {
  play(() => {
    game = new_game()
    find = game.enter(game.fox, game.leaf, 12)
    expect game.rule(find, :strike) fails e
      and e.message == "You can't strike a claim that's waiting."
    game.rule(find, :accept)
    late_strike = game.ruling(find, :strike)
    wait(1s)
    game.rule(find, :strike)
    game.rule(find, :reinstate)
    expect game.hunt.host.send(late_strike) fails e
      and e.message == "Someone got there first. This claim is now accepted."
  })
}

// A scene's clock never stands still, so this calls the exports itself.
test "a late ruling is refused even if the clock shows no time between the others" {
  var db = park_with_find()
  rule_at_once(edit db, seen_leaf(db), :accept)
  late = seen_leaf(db)
  rule_at_once(edit db, seen_leaf(db), :strike)
  rule_at_once(edit db, seen_leaf(db), :reinstate)
  expect rule_at_once(edit db, late, :strike) fails calls.CallError(e)
    and e.code == "changed_elsewhere"
}

test "a measurement counts toward the day's limit" {
  var db = park_with_find()
  (jo, now) = (fake_user("jo"), Now(Moment.epoch()))
  db.additions.put("jo", state.Additions { day: time.date(now), count: 9_999 })
  measure(jo, edit db, now, "park", seen_leaf(db), 11, "")
  expect measure(jo, edit db, now, "park", seen_leaf(db), 10, "") fails calls.CallError(e)
    and e.message.contains("in a day")
}

fn seen_leaf(db: State) -> Seen<FindState> {
  Seen.of(finds.list(fake_user("jo"), db, "park")[0].state)
}

fn rule_at_once(edit db: State, seen: Seen<FindState>, verdict: Verdict) {
  rule(fake_user("jo"), edit db, Now(Moment.epoch()), "park", seen, verdict, "")
}

test "judging goes on after time's up, but not while the results are final" {
  play(() => {
    game = new_game()
    find = game.enter(game.fox, game.leaf, 12)
    game.hunt.stop()
    game.rule(find, :accept)
    game.hunt.finish()
    expect game.shown(find).verdicts.is_empty()
    expect game.rule(find, :strike) fails e and e.message == "The results are final."
    game.hunt.stop()
    game.rule(find, :strike)
  })
}

// ## Through the page

test "a judge works through the queue, and then takes back two rulings" with test_tabs {
  play(() => {
    game = new_game()
    _ = (game.enter(game.fox, game.coin, 1980), game.enter(game.frog, game.leaf, 9))
    _ = (game.enter(game.frog, game.coin, 1970), game.enter(game.frog, game.coin, 1990))
    tab = game.hunt.host.open_tab("/hunts/{game.hunt.id}/judge")
    expect tab.texts(css(".queue .figure")) == ["1980", "9 cm", "1970", "1990"]
    tab.click("Accept #1")
    expect tab.texts(css("nav .count")) == ["3"]
    expect tab.texts(css(".queue .callout")) == [
      "It would be the first to hold this item.",
      "It would take the lead from Foxes (1980).",
      "The lead would stay with Foxes (now 1980).",
    ]

    tab.type("Search", "leaf")
    expect tab.texts(css(".queue .figure")) == ["9 cm"]
    tab.click("Reject #2")
    tab.type("Reason", "That's grass")
    tab.click("Reject it")
    expect tab.texts(css(".ruled-by")) == ["Rejected by hana: “That's grass”", "Accepted by hana"]

    tab.click("Reinstate #2")
    tab.click("Strike #1")
    tab.click("Strike it")
    expect tab.texts(css(".ruled-by")) == ["Struck by hana", "Accepted by hana"]
  })
}

test "the desk finds a waiting claim by its number or its team" with test_tabs {
  play(() => {
    game = new_game()
    _ = (game.enter(game.fox, game.leaf, 30), game.enter(game.frog, game.coin, 1974))
    tab = game.hunt.host.open_tab("/hunts/{game.hunt.id}/judge")
    items = css(".queue h3")
    tab.type("Search", "#2")
    expect tab.texts(items) == ["Oldest coin"]
    tab.type("Search", "foxes")
    expect tab.texts(items) == ["Longest leaf"]
    tab.type("Search", "Owls")
    expect tab.texts(items) == [] and tab.is_visible("No waiting claim matches that.")
    tab.type("Search", "")
    expect tab.texts(items) == ["Longest leaf", "Oldest coin"]
  })
}

test "a judge's own rulings never stop their next one" with test_tabs {
  play(() => {
    game = new_game()
    find = game.enter(game.fox, game.leaf, 12)
    screen: Text = each("judge", "claims", "items/{game.leaf}")
    tab = game.hunt.host.open_tab("/hunts/{game.hunt.id}/{screen}")
    for verdict in [Verdict.reject, :reinstate, :strike, :reinstate, :strike, :reinstate] {
      wait(1s)
      tab.click("{verdict.label} #1")
      if verdict is not :reinstate { tab.click("{verdict.label} it") }
      expect game.shown(find).state.status == verdict.status
    }
  })
}

test "a judge who plays sees why they can't rule, and a player has no desk" with test_tabs {
  play(() => {
    game = new_game()
    (hunt, _) = (copy game.hunt, game.enter(game.fox, game.leaf, 12))
    hunt.host.send(Server.roster.set_judge(hunt.id, hunt.id_of(game.fox), true))
    tab = game.fox.open_tab("/hunts/{hunt.id}/judge")
    expect tab.is_visible(own_team) and not tab.is_visible("Accept #1")
    expect tab.count(css("nav .count")) == 0
    expect game.frog.open_tab("/hunts/{hunt.id}/judge")
      .is_visible("Only a judge can rule on a claim.")
  })
}

test "the slower of two judges is told what the other decided" with test_tabs {
  play(() => {
    game = new_game()
    find = game.enter(game.fox, game.leaf, 12)
    tab = game.hunt.add_judge("jo").open_tab("/hunts/{game.hunt.id}/judge")
    tab.set_network(:late_request(1s))
    tab.click("Accept #1")
    game.rule(find, :reject)
    wait(5s)
    expect tab.has_text(css("body"), "Someone got there first. This claim is now rejected.")
    expect game.shown(find).state.status is :rejected
  })
}

test "the desk and the table find claims by Hebrew and Arabic names and units" with test_tabs {
  play(() => {
    game = new_game()
    cold = game.hunt.add_item(ItemDetails { name: "המקום הקר", unit: "°C", direction: :low })
    longest = game.hunt.add_item(ItemDetails { name: "أطول ورقة", unit: "سم" })
    _ = (game.enter(game.fox, cold, -5), game.enter(game.fox, longest, 34))
    _ = game.enter(game.frog, game.leaf, 35)
    for (screen, search, found) in [
      ("judge", "המקום הקר", 1),
      ("judge", "#2 Foxes أطول", 2),
      ("claims", "המקום הקר", 1),
      ("claims", "−5 °C", 1),
      ("claims", "أطول ورقة", 2),
      ("claims", "34 سم", 2),
      ("claims", "35 cm", 3),
    ] {
      tab = game.hunt.host.open_tab("/hunts/{game.hunt.id}/{screen}")
      tab.type("Search", search)
      scenarios.wait(1s)
      expect (search, [1, 2, 3].filter(it => tab.is_visible("Accept #{it}"))) == (search, [found])
      tab.close()
    }
  })
}
