// How the screens are laid out, which takes a real browser to tell.
import calls { Edit }
import test_tabs { BoundingBox, BrowserTab, css }
import server/scenarios
import ./items { ItemDetails }
import ./main { play }
import ./scenes { leaf, new_hunt, spring_walk }
import ./finds
import ./state
import ./hunts

with scenarios, test_tabs

fn is_inside(inner: BoundingBox, outer: BoundingBox) -> Bool {
  outer.x <= inner.x
    and inner.x + inner.width <= outer.x + outer.width
    and outer.y <= inner.y
    and inner.y + inner.height <= outer.y + outer.height
}

// The narrowest tablet, the ticket's, and each side of the widths at which the layout changes.
const tablet_widths = [769, 820, 991, 992, 1119, 1120]

test "on a tablet, the top bar has the site's name on one line, and nothing spills out" {
  set_time_limit(3m)
  play(() => {
    spring = spring_walk()
    _ = spring.enter(spring.frog, spring.leaf, 35)
    for person in [copy spring.hunt.host, spring.hunt.add_judge("jo"), copy spring.fox] {
      tab = person.open_tab("/hunts/{spring.hunt.id}/claims")
      for width in tablet_widths {
        tab.resize(width, 1000)
        bar = tab.bounding_box(css(".shell > header"))
        parts = tab.bounding_boxes(css(".brand, .shell nav a")) + [tab.bounding_box("Account menu")]
        expect (width, parts.all(part => is_inside(part, bar))) == (width, true)
        expect parts.all(part => parts.count(other => other.overlaps(part)) == 1)
        expect parts[0].height < 40.0 and not tab.overflows_horizontally(css(".shell nav"))
      }
    }
  })
}

fn expect_whole_buttons(tab: BrowserTab, width: Int, labels: [Str]) {
  tab.resize(width, 1000)
  table = tab.bounding_box(css(".claims"))
  for label in labels {
    expect (width, label, is_inside(tab.bounding_box(label), table)) == (width, label, true)
  }

  expect not tab.overflows_horizontally(css(".claims"))
    and not tab.overflows_horizontally(css(".claims td"))
    and not tab.overflows_horizontally(css("html"))
}

test "on a tablet, the table of claims shows a judge's buttons whole, whatever its texts" {
  set_time_limit(3m)
  play(() => {
    spring = spring_walk()
    _ = spring.enter(spring.frog, spring.leaf, 35)
    tab = spring.hunt.host.open_tab("/hunts/{spring.hunt.id}/claims")
    for width in tablet_widths {
      expect_whole_buttons(tab, width, ["Accept #2", "Reject #2", "Measure #2", "Strike #1"])
    }

    player = spring.hunt.add_player("w".repeat(60), "W".repeat(30), :whale)
    item = spring.hunt.add_item(ItemDetails { name: "W".repeat(60), unit: "W".repeat(12) })
    find = spring.enter(player, item, 999_999_998.125, description: "W".repeat(140))
    spring.measure(find, -999_999_997.125)
    spring.rule(find, :strike, reason: "W".repeat(200))
    tab.reload()
    for width in [769, 820] {
      expect_whole_buttons(tab, width, ["Reinstate #3", "Accept #2"])
    }
  })
}

test "the tile has no comma after its figure, and what was entered is below that" {
  set_time_limit(3m)
  play(() => {
    spring = spring_walk()
    tab = spring.hunt.host.open_tab("/hunts/{spring.hunt.id}")
    for width in [1280, 390] {
      tab.resize(width, 800)
      expect tab.texts(css(".team-colored .holder > p"))[1..3] == ["33.2 cm", "entered as 34 cm"]
      expect is_on_its_own_line(tab, ".team-colored .figure")
    }
  })
}

fn is_on_its_own_line(tab: BrowserTab, figure: Str) -> Bool {
  (above, entered) = (tab.bounding_box(css(figure)), tab.bounding_box(css(".entered-as")))
  entered.y > above.y + above.height * 0.75
}

// A comma that's outside its figures' box is clipped.
fn shows_comma(tab: BrowserTab) -> Bool {
  tab.is_visible(css(".comma"))
    and is_inside(tab.bounding_box(css(".comma")), tab.bounding_box(css(".figures")))
}

test "elsewhere there's a comma just when both figures are on one line" {
  set_time_limit(3m)
  play(() => {
    spring = spring_walk()
    is_long = each(false, true)
    if is_long {
      find = spring.fox.send(Server.finds.list(spring.hunt.id))[0].state
      spring.measure(find, -999_999_997.125)
    }

    tab = spring.fox.open_tab("/")
    var seen = Set<Bool>()
    for screen in ["items/{spring.leaf}", "claims", "claims/{spring.leaf}/1"] {
      tab.visit("/hunts/{spring.hunt.id}/{screen}")
      for width in [390, 820, 1280] {
        tab.resize(width, 800)
        is_below = is_on_its_own_line(tab, ".figures > :first-child")
        expect (screen, width, shows_comma(tab)) == (screen, width, not is_below)
        _ = seen.add(is_below)
      }
    }

    expect seen.size == 2
  })
}

test "the form for hosting fits a phone, even with the longest name to start from" {
  play(() => {
    (hunt, name) = (new_hunt(), state.HuntName("W".repeat(60)))
    _ = hunt.host.send(Server.hunts.rename(hunt.id, Edit.of(hunt.overview().name, name)))
    _ = hunt.add_item(leaf)
    tab = hunt.host.open_tab("/")
    expect tab.bounding_box("Hunt code").y == tab.bounding_box("Hunt name").y
    tab.resize(360, 740)
    tab.type("Start from", "{name} (1 item)")
    expect is_inside(tab.bounding_box("Start from"), tab.bounding_box(css("form:has(select)")))
    expect not tab.overflows_horizontally(css("html"))
  })
}

// ## From 320 px up

fn are_apart(boxes: [BoundingBox]) -> Bool {
  boxes.all(box => boxes.count(other => other.overlaps(box)) == 1)
}

// Each label holds its own field, so no field covers another's label if the labels are apart.
fn are_fields_clear(tab: BrowserTab, form: Str) -> Bool {
  labels = tab.bounding_boxes(css("{form} label"))
  fields = tab.bounding_boxes(css("{form} label :is(input, select):not(.sr-only)"))
  are_apart(labels)
    and fields.all(field => labels.any(label => is_inside(field, label)))
    and not tab.overflows_horizontally(css("{form} label"))
}

fn top_bar_holds_its_contents(tab: BrowserTab) -> Bool {
  bar = tab.bounding_box(css(".shell > header"))
  (brand, menu) = (tab.bounding_box(css(".brand")), tab.bounding_box("Account menu"))
  is_inside(brand, bar)
    and is_inside(menu, bar)
    and not brand.overlaps(menu)
    and brand.height < 40.0
    and not tab.overflows_horizontally(css(".brand"))
}

// A phone has these in a bar of their own.
fn links_are_whole_and_level(tab: BrowserTab, width: Int) -> Bool {
  bar = tab.bounding_box(css(if width <= 768 { ".shell > header nav" } else { ".shell > header" }))
  (links, count) = (tab.bounding_boxes(css("header nav a")), tab.bounding_box(css("nav .count")))
  icons = if tab.is_visible(css("header nav svg")) {
    tab.bounding_boxes(css("header nav svg"))
  } else {
    []
  }

  (links + icons + [count]).all(part => is_inside(part, bar))
    and are_apart(links + [tab.bounding_box(css(".brand")), tab.bounding_box("Account menu")])
    and links.all(link => link.y == links[0].y and link.height == links[0].height)
    and icons.all(icon => icon.y == icons[0].y)
}

test "on a narrow phone, the item form shows its unit, and the top bar holds the site's name" {
  set_time_limit(3m)
  play(() => {
    hunt = new_hunt()
    tab = hunt.host.open_tab("/hunts/{hunt.id}/host")
    (width, height) = each((320, 700), (360, 740))
    tab.resize(width, height)
    tab.click("Add an item")
    tab.type("Unit", "inches")
    expect not tab.overflows_horizontally("Unit") and are_fields_clear(tab, "dialog")
    expect top_bar_holds_its_contents(tab)
  })
}

test "on each side of 768 px, the Judge link and its count are whole and level" {
  set_time_limit(3m)
  play(() => {
    spring = spring_walk()
    _ = spring.enter(spring.frog, spring.leaf, 35)
    tab = spring.hunt.host.open_tab("/hunts/{spring.hunt.id}/claims")
    for width in [767, 768, 769] {
      tab.resize(width, 1000)
      expect (width, links_are_whole_and_level(tab, width)) == (width, true)
    }
  })
}

// Every 24 px, and each width at which the layout changes, with those beside it.
fn widths() -> List<Int> {
  List.filled_by(45, i => 320 + 24 * i)
    + [352, 384, 448, 576, 768, 960, 992, 1120].flat_map(it => [it - 1, it, it + 1])
}

test "at every width, the bars hold their contents, and no form's fields cover each other" {
  set_time_limit(5m)
  (screen, button) = each(
    ("host", "Add an item"),
    ("teams", "Start a team"),
    ("judge", "Measure #2"),
    ("judge", "Reject #2"),
  )

  play(() => {
    spring = spring_walk()
    _ = spring.enter(spring.frog, spring.leaf, 35)
    tab = spring.hunt.host.open_tab("/hunts/{spring.hunt.id}/{screen}")
    for width in widths() {
      tab.resize(width, 800)
      expect (width, top_bar_holds_its_contents(tab), links_are_whole_and_level(tab, width))
        == (width, true, true)
      if screen == "host" {
        expect (width, are_fields_clear(tab, "main")) == (width, true)
      }
    }

    tab.click(button)
    if screen == "host" { tab.type("Unit", "inches") }
    for width in widths() {
      tab.resize(width, 800)
      expect (width, are_fields_clear(tab, "dialog")) == (width, true)
      if screen == "host" {
        expect (width, tab.overflows_horizontally("Unit")) == (width, false)
      }
    }
  })
}
