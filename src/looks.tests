// How the screens are laid out, which takes a real browser to tell.
import calls { Edit }
import test_tabs { BoundingBox, BrowserTab, css }
import server/scenarios { wait }
import ../share/mascots { Mascot }
import ./finds
import ./hunts
import ./items { ItemDetails }
import ./main { play }
import ./roster
import ./scenes { Game, leaf, new_game, new_hunt, spring_walk, standings_on }
import ./state
import ./teams { TeamDetails }

with scenarios, test_tabs

// Every 24 px, a common tablet's, and each width at which the layout changes, with those beside it.
fn widths() -> List<Int> {
  List.filled_by(45, i => 320 + 24 * i)
    + [820]
    + [352, 384, 448, 576, 768, 960, 992, 1120].flat_map(it => [it - 1, it, it + 1])
}

fn is_inside(inner: BoundingBox, outer: BoundingBox) -> Bool {
  outer.x <= inner.x
    and inner.x + inner.width <= outer.x + outer.width
    and outer.y <= inner.y
    and inner.y + inner.height <= outer.y + outer.height
}

fn are_apart(boxes: [BoundingBox]) -> Bool {
  boxes.all(box => boxes.count(other => other.overlaps(box)) == 1)
}

// ## The bars

// Those who can rule on a waiting claim have a count on their Judge link.
fn expect_tidy_bars(tab: BrowserTab, width: Int, has_count: Bool) {
  top_bar = tab.bounding_box(css(".shell > header"))
  (brand, menu) = (tab.bounding_box(css(".brand")), tab.bounding_box("Account menu"))
  expect (width, is_inside(brand, top_bar), is_inside(menu, top_bar)) == (width, true, true)
  is_on_one_line = brand.height < 40.0 and not tab.overflows_horizontally(css(".brand"))
  expect (width, is_on_one_line) == (width, true)

  // A phone has the links in a bar of their own.
  nav = css(".shell > header nav")
  links_bar = if width <= 768 { tab.bounding_box(nav) } else { top_bar }
  (links, icons) = (boxes_of(tab, "header nav a"), boxes_of(tab, "header nav svg"))
  counts = boxes_of(tab, "nav .count")
  expect links.size >= 3 and counts.size == if has_count { 1 } else { 0 }
  are_whole = (links + icons + counts).all(part => is_inside(part, links_bar))
    and are_apart(links + [brand, menu])
    and not tab.overflows_horizontally(nav)
  are_level = links.all(link => link.y == links[0].y and link.height == links[0].height)
    and icons.all(icon => icon.y == icons[0].y)
  expect (width, are_whole, are_level) == (width, true, true)
}

fn boxes_of(tab: BrowserTab, selector: Str) -> List<BoundingBox> {
  if tab.is_visible(css(selector)) { tab.bounding_boxes(css(selector)) } else { [] }
}

type Part = host | judge | player

test "at every width, the bars hold the site's name, and each link whole and level" {
  set_time_limit(5m)
  (part, screen, height) = each(
    (Part.host, "host", 800),
    (Part.host, "teams", 800),
    (Part.host, "judge", 800),
    (Part.host, "claims", 1000),
    (Part.judge, "claims", 1000),
    (Part.player, "claims", 1000),
  )

  play(() => {
    spring = spring_walk()
    _ = spring.enter(spring.frog, spring.leaf, 35)
    person = match part {
      :host => copy spring.hunt.host
      :judge => spring.hunt.add_judge("jo")
      :player => copy spring.fox
    }

    tab = person.open_tab("/hunts/{spring.hunt.id}/{screen}")
    for width in widths() {
      tab.resize(width, height)
      expect_tidy_bars(tab, width, has_count: part is not :player)
    }
  })
}

// ## Forms

// Each label holds its own field, so no field covers another's label if the labels are apart.
fn are_fields_clear(tab: BrowserTab, form: Str) -> Bool {
  labels = tab.bounding_boxes(css("{form} label"))
  fields = tab.bounding_boxes(css("{form} label :is(input, select):not(.sr-only)"))
  are_apart(labels)
    and fields.all(field => labels.any(label => is_inside(field, label)))
    and not tab.overflows_horizontally(css("{form} label"))
}

test "at every width, no form's fields cover each other" {
  set_time_limit(5m)
  (screen, button) = each(
    ("host", "Add an item"),
    ("teams", "Start a team"),
    ("judge", "Measure #2"),
    ("judge", "Reject #2"),
  )

  play(() => {
    spring = spring_walk()
    _ = spring.enter(spring.frog, spring.leaf, 35)
    tab = spring.hunt.host.open_tab("/hunts/{spring.hunt.id}/{screen}")
    if screen == "host" {
      for width in widths() {
        tab.resize(width, 800)
        expect (width, are_fields_clear(tab, "main")) == (width, true)
      }
    }

    tab.click(button)
    if screen == "host" { tab.type("Unit", "inches") }
    for width in widths() {
      tab.resize(width, 800)
      expect (width, are_fields_clear(tab, "dialog")) == (width, true)
      if screen == "host" {
        expect (width, tab.overflows_horizontally("Unit")) == (width, false)
      }
    }
  })
}

test "on a narrow phone, the item form shows its unit, and the top bar holds the site's name" {
  set_time_limit(3m)
  play(() => {
    hunt = new_hunt()
    tab = hunt.host.open_tab("/hunts/{hunt.id}/host")
    (width, height) = each((320, 700), (360, 740))
    tab.resize(width, height)
    tab.click("Add an item")
    tab.type("Unit", "inches")
    expect not tab.overflows_horizontally("Unit") and are_fields_clear(tab, "dialog")
    expect_tidy_bars(tab, width, has_count: false)
  })
}

test "the form for hosting fits a phone, even with the longest name to start from" {
  play(() => {
    (hunt, name) = (new_hunt(), state.HuntName("W".repeat(60)))
    _ = hunt.host.send(Server.hunts.rename(hunt.id, Edit.of(hunt.overview().name, name)))
    _ = hunt.add_item(leaf)
    tab = hunt.host.open_tab("/")
    expect tab.bounding_box("Hunt code").y == tab.bounding_box("Hunt name").y
    tab.resize(360, 740)
    tab.type("Start from", "{name} (1 item)")
    expect is_inside(tab.bounding_box("Start from"), tab.bounding_box(css("form:has(select)")))
    expect not tab.overflows_horizontally(css("html"))
  })
}

// ## The table of claims

fn expect_whole_buttons(tab: BrowserTab, width: Int, labels: [Str]) {
  tab.resize(width, 1000)
  table = tab.bounding_box(css(".claims"))
  for label in labels {
    expect (width, label, is_inside(tab.bounding_box(label), table)) == (width, label, true)
  }

  expect not tab.overflows_horizontally(css(".claims"))
    and not tab.overflows_horizontally(css(".claims td"))
    and not tab.overflows_horizontally(css("html"))
}

test "on a tablet, the table of claims shows a judge's buttons whole, whatever its texts" {
  set_time_limit(3m)
  play(() => {
    spring = spring_walk()
    _ = spring.enter(spring.frog, spring.leaf, 35)
    tab = spring.hunt.host.open_tab("/hunts/{spring.hunt.id}/claims")
    for width in widths().filter(it => 768 < it <= 1120) {
      expect_whole_buttons(tab, width, ["Accept #2", "Reject #2", "Measure #2", "Strike #1"])
    }

    player = spring.hunt.add_player("w".repeat(60), "W".repeat(30), :whale)
    item = spring.hunt.add_item(ItemDetails { name: "W".repeat(60), unit: "W".repeat(12) })
    find = spring.enter(player, item, 999_999_998.125, description: "W".repeat(140))
    spring.measure(find, -999_999_997.125)
    spring.rule(find, :strike, reason: "W".repeat(200))
    tab.reload()
    for width in [769, 820] {
      expect_whole_buttons(tab, width, ["Reinstate #3", "Accept #2"])
    }
  })
}

// ## Figures

fn is_on_its_own_line(tab: BrowserTab, figure: Str) -> Bool {
  (above, entered) = (tab.bounding_box(css(figure)), tab.bounding_box(css(".entered-as")))
  entered.y > above.y + above.height * 0.75
}

// A comma that's outside its figures' box is clipped.
fn shows_comma(tab: BrowserTab) -> Bool {
  tab.is_visible(css(".comma"))
    and is_inside(tab.bounding_box(css(".comma")), tab.bounding_box(css(".figures")))
}

test "the tile has no comma after its figure, and what was entered is below that" {
  set_time_limit(3m)
  play(() => {
    spring = spring_walk()
    tab = spring.hunt.host.open_tab("/hunts/{spring.hunt.id}")
    for width in [1280, 390] {
      tab.resize(width, 800)
      expect tab.texts(css(".team-colored .holder > p"))[1..3] == ["33.2 cm", "entered as 34 cm"]
      expect is_on_its_own_line(tab, ".team-colored .figure")
    }
  })
}

test "elsewhere there's a comma just when both figures are on one line" {
  set_time_limit(3m)
  play(() => {
    spring = spring_walk()
    is_long = each(false, true)
    if is_long {
      find = spring.fox.send(Server.finds.list(spring.hunt.id))[0].state
      spring.measure(find, -999_999_997.125)
    }

    tab = spring.fox.open_tab("/")
    var seen = Set<Bool>()
    for screen in ["items/{spring.leaf}", "claims", "claims/{spring.leaf}/1"] {
      tab.visit("/hunts/{spring.hunt.id}/{screen}")
      for width in [390, 820, 1280] {
        tab.resize(width, 800)
        is_below = is_on_its_own_line(tab, ".figures > :first-child")
        expect (screen, width, shows_comma(tab)) == (screen, width, not is_below)
        _ = seen.add(is_below)
      }
    }

    expect seen.size == 2
  })
}

// ## On a phone

test "every screen fits a phone, even with the longest texts" {
  set_time_limit(3m)
  play(() => {
    game = new_game()
    player = game.hunt.add_player("cy", "W".repeat(30), :whale)
    item = game.hunt.add_item(ItemDetails {
      name: "W".repeat(60),
      hint: "W".repeat(200),
      unit: "W".repeat(12),
    })

    find = game.enter(player, item, 999_999_998.125, description: "W".repeat(140))
    game.rule(find, :accept, reason: "W".repeat(200))
    game.hunt.host.send(game.measuring(find, -999_999_997.125, reason: "W".repeat(200)))
    _ = game.enter(game.fox, item, 999_999_999.125)
    player.send(Server.roster.leave(game.hunt.id))

    tab = game.hunt.host.open_tab("/")
    tab.resize(each(320, 360), 740)
    for screen in [
      "",
      "/claims",
      "/teams",
      "/judge",
      "/host",
      "/items/{item}",
      "/claims/{item}/1",
    ] {
      tab.visit("/hunts/{game.hunt.id}{screen}")
      expect (screen, tab.overflows_horizontally(css("html"))) == (screen, false)
    }
  })
}

// Adds empty teams, and gives the leaf a hint.
fn game_with(team_count: Size, hint: state.Note) -> Game {
  game = new_game()
  (id, host) = (copy game.hunt.id, copy game.hunt.host)
  for mascot in Mascot.all[2..team_count] {
    _ = host.send(Server.teams.create(id, TeamDetails {
      name: state.TeamName(mascot.name),
      mascot,
    }))
  }

  _ = host.send(Server.items.update(id, game.leaf, Edit.of(leaf, ItemDetails { ..leaf, hint })))
  game
}

fn anns_phone(game: Game) -> BrowserTab {
  tab = game.fox.open_tab("/hunts/{game.hunt.id}")
  tab.resize(390, 800)
  tab
}

// The top bar and the nav cover the two ends of the screen.
fn is_in_sight(tab: BrowserTab, target: Str) -> Bool {
  (box, bar) = (tab.bounding_box(target), tab.bounding_box(css(".shell > header")))
  box.y >= bar.height and box.y + box.height <= tab.bounding_box(css(".shell nav")).y
}

test "a player's first screen has their place, their points and the first item" {
  set_time_limit(3m)
  play(() => {
    team_count = each(3, 16)
    game = game_with(team_count, "One leaf, not a frond")
    game.rule(game.enter(game.frog, game.leaf, 30), :accept)
    tab = anns_phone(game)
    expect tab.texts(css(".own-standing .grow > *"))
      == ["Foxes", "Place 2 of {team_count} · 0 points"]
    expect tab.texts(css(".hint")) == ["One leaf, not a frond"]
    expect is_in_sight(tab, css(".own-standing")) and is_in_sight(tab, css(".hint"))
    expect is_in_sight(tab, "Enter a claim for Longest leaf")

    tab.click(css(".own-standing a"))
    expect is_in_sight(tab, css(".standings h2"))
    expect standings_on(tab).size == team_count
  })
}

test "the first item's button is in sight even if its tile is too tall" {
  set_time_limit(3m)
  play(() => {
    game = game_with(16, "Wide word ".repeat(20))
    renaming = Edit.of(game.hunt.overview().name, state.HuntName("Wide word ".repeat(6)))
    _ = game.hunt.host.send(Server.hunts.rename(game.hunt.id, renaming))
    game.hunt.start(minutes: 90)
    game.rule(game.enter(game.frog, game.leaf, 30, description: "Wide word ".repeat(14)), :accept)
    _ = (game.enter(game.fox, game.leaf, 31), game.enter(game.fox, game.leaf, 32))
    tab = anns_phone(game)
    expect is_in_sight(tab, css(".own-standing")) and not tab.overflows_horizontally(css("html"))
    expect is_in_sight(tab, "Enter a claim for Longest leaf")
  })
}

test "someone who is only watching sees three teams, until they ask for all" {
  set_time_limit(3m)
  play(() => {
    game = game_with(6, "")
    tab = game.hunt.add_person("wes").open_tab("/hunts/{game.hunt.id}")
    tab.resize(390, 800)
    expect tab.is_visible("You're only watching. Start a team, or ask the host to put you on one.")
    expect tab.bounding_boxes(css(".standings li")).size == 3
    tab.click("Show all 6 teams")
    expect tab.bounding_boxes(css(".standings li")).size == 6
  })
}

test "a phone shows both the wins and the losses, even for a full list" {
  set_time_limit(3m)
  play(() => {
    game = new_game()
    tab = game.fox.open_tab("/hunts/{game.hunt.id}/teams")
    tab.resize(390, 800)
    tab.set_network(:offline)
    for n in 2..60 {
      item_id = game.hunt.add_item(ItemDetails { name: "Heaviest pinecone number {n}" })
      game.rule(game.enter(game.fox, item_id, 1), :accept)
      if n % 2 == 0 { game.rule(game.enter(game.frog, item_id, 2), :accept) }
    }

    tab.set_network(:ok)
    wait(3s)
    boxes = tab.bounding_boxes(css(".toast"))
    expect boxes.size == 2 and boxes.all(box => box.y >= 0 and box.y + box.height <= 800)
  })
}
