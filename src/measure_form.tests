// The form in which a judge measures a claim.
import test_tabs { BrowserTab, css }
import server/scenarios { wait }
import ../share/figures { Figure, Thousandths }
import ./board
import ./finds
import ./items { ItemDetails }
import ./main { play }
import ./scenes { Game, new_game, unbroken }
import ./shown_finds { ShownFind, ShownRuling }

with scenarios, test_tabs

fn prospect_on(tab: BrowserTab) -> Text { tab.texts(css(".prospect")).join("") }

test "a judge measures a claim on each screen, again and again, and can still just accept one" {
  play(() => {
    game = new_game()
    (find, other) = (game.enter(game.fox, game.leaf, 34), game.enter(game.frog, game.leaf, 9))
    screen: Text = each("judge", "claims", "items/{game.leaf}")
    address: Text = "/hunts/{game.hunt.id}/{screen}"
    expect not game.frog.open_tab(address).is_visible("Measure #1")
    tab = game.hunt.host.open_tab(address)
    for figure in ["33.2", "35"] {
      tab.click("Measure #1")
      expect tab.value("Measurement (cm)") == "" and tab.value("Reason") == ""
      tab.type("Measurement (cm)", figure)
      tab.type("Reason", "No stalk")
      tab.click("Measure it")
      expect tab.is_visible(unbroken("Claim #1 is accepted at {figure} cm."))
        and tab.count(css("dialog")) == 0
      expect game.shown(find).ruling
        == ShownRuling { judge: "hana", reason: "No stalk", is_measurement: true }
    }

    // What was typed for one claim isn't offered for another.
    tab.click("Measure #1")
    tab.type("Measurement (cm)", "36")
    tab.click("Cancel")
    tab.click("Measure #2")
    expect tab.value("Measurement (cm)") == ""
    for (typed, says) in [("33.2001", "3 d"), ("1000000000", "under a billion")] {
      tab.type("Measurement (cm)", typed)
      tab.click("Measure it")
      expect tab.has_text(css(".field-error"), says)
    }

    tab.click("Cancel")
    tab.click("Accept #2")
    expect (game.shown(find).measurement, game.shown(other).state.status)
      == (unbroken("35 cm"), :accepted)
  })
}

test "a form that was opened before another judge's measurement saves nothing" {
  play(() => {
    game = new_game()
    find = game.enter(game.fox, game.leaf, 34)
    game.rule(find, :accept)
    tab = game.hunt.add_judge("jo").open_tab("/hunts/{game.hunt.id}/judge")
    verb = each("Measure", "Strike")
    tab.click("{verb} #1")
    if verb == "Measure" { tab.type("Measurement (cm)", "33.2") }
    game.measure(find, 33.5)
    wait(each(0s, 5s))
    tab.click("{verb} it")
    expect tab.has_text(
      css("dialog"),
      unbroken("Someone got there first. This claim is now accepted, and was measured at 33.5 cm."),
    )
    expect (game.shown(find).measurement, game.shown(find).state.status)
      == (unbroken("33.5 cm"), :accepted)
    expect game.history(find).rulings.size == 2
  })
}

test "on a phone, a judge measures a rejected claim below zero" {
  set_time_limit(3m)
  play(() => {
    game = new_game()
    cold = game.hunt.add_item(ItemDetails { name: "Coldest thing", unit: "°C", direction: :low })
    game.rule(game.enter(game.frog, cold, -2), :accept)
    game.rule(game.enter(game.fox, cold, 3.5), :reject)
    tab = game.hunt.add_judge("jo").open_tab("/hunts/{game.hunt.id}/items/{cold}")
    tab.resize(390, 800)
    tab.click("Measure #2")
    expect tab.attribute("Measurement (°C)", "inputmode") == "decimal"
    expect prospect_on(tab) == "Frogs hold the item, with −2 °C."
    tab.type("Measurement (°C)", "3.5")
    expect prospect_on(tab) == "Frogs would still hold the item, with −2 °C."
    tab.click("Below zero (−)")
    expect prospect_on(tab) == "Foxes would hold the item, with −3.5 °C."
    box = tab.bounding_box("Measure it")
    expect box.y + box.height <= 800 and not tab.overflows_horizontally(css("dialog"))
    tab.click("Measure it")
    expect tab.texts(css(".in-play li:first-child :is(.result > *, .team-name)"))
      == ["−3.5 °C, entered as 3.5 °C", "Holds it", "Foxes"]
  })
}

// There are few figures, so that ties are common.
type SmallFigure = Int where 0 <= it <= 2
type Fate = waiting | accepted | rejected | measured(SmallFigure)
data Entry { is_foxes: Bool, figure: SmallFigure, fate: Fate }
type Entries = List<Entry> where it.size <= 2

test "the form names the team that then holds the item, whatever happens while it's open" (
  is_coin: Bool,
  earlier: Entries,
  own: Entry,
  later: Entry?,  // This is always a rival's, so that no team has too many claims waiting.
  typed: SmallFigure,
) {
  set_time_limit(3m)
  play(() => {
    game = new_game()
    item_id = if is_coin { game.coin } else { game.leaf }
    for entry in earlier + [own] { add(game, item_id, entry) }
    tab = game.hunt.host.open_tab("/hunts/{game.hunt.id}/items/{item_id}")
    tab.click("Measure #{earlier.size + 1}")
    tab.type(css("input[name=figure]"), "{typed}")
    if later is some(entry) {
      add(game, item_id, Entry { ..entry, is_foxes: not own.is_foxes })
    }

    wait(3s)
    (said, before) = (prospect_on(tab), holder(game, item_id))
    tab.click("Measure it")
    after = holder(game, item_id) else panic("a measured claim is accepted")
    verb = if before?.team == after.team { "would still hold" } else { "would hold" }
    expect unbroken(said) == "{after.team.name} {verb} the item, with {after.measurement}."
  })
}

// A team can't enter a figure that it has waiting, so one that's left waiting gets a fraction.
fn add(game: Game, item_id: Str, entry: Entry) {
  count = game.fox.send(Server.finds.list(game.hunt.id)).size
  fraction = if entry.fate is :waiting { count + 1 } else { 0 }
  figure = Figure(Thousandths.units(entry.figure * 1_000 + fraction))
  find = game.enter(if entry.is_foxes { game.fox } else { game.frog }, item_id, figure)
  match entry.fate {
    :waiting => {}
    :accepted => game.rule(find, :accept)
    :rejected => game.rule(find, :reject)
    :measured(measured) => game.measure(find, Figure(measured))
  }
}

fn holder(game: Game, item_id: Str) -> ShownFind? {
  copy game.fox.send(Server.board.ladder(game.hunt.id, item_id)).item.holder
}
