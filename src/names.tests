// Names that are blank, or disguised as another's.
import calls { Edit }
import test_tabs { css }
import unicode
import server/backend { fake_user }
import server/scenarios
import ../share/mascots { Mascot }
import ./board
import ./hunts
import ./items { ItemDetails }
import ./main { play }
import ./news
import ./parks { frogs_named, item_named, old_park, park_named, put_team }
import ./roster
import ./scenes { leaf, new_game, new_hunt, unbroken }
import ./state { ItemName, TeamName }
import ./teams { TeamDetails }

with scenarios

const taken = "Another team has that name."
const draws_nothing = "That name would show as blank. Give it something that can be seen."

const turns_text =
  "That name has a hidden character that changes the direction of text. Type it afresh."

test "a team can't hide behind a blank or backward name, and is told why" with test_tabs {
  (name, reason) = each(
    (TeamName("Foxes\u{2800}"), taken),
    (TeamName("\u{2800}Foxes"), taken),
    (TeamName("\u{202e}sexoF"), turns_text),
    (TeamName("\u{3164}"), draws_nothing),
    (TeamName("\u{2800}"), draws_nothing),
  )

  play(() => {
    game = new_game()
    hunt = copy game.hunt
    tab = game.frog.open_tab("/hunts/{hunt.id}/teams")
    tab.click("Edit Frogs")
    tab.type("Team name", name)
    tab.click("Save")
    expect game.frog.send(Server.hunts.overview(hunt.id)).team?.name == "Frogs"
    expect tab.has_text(css("dialog"), reason)
    expect hunt.host.send(Server.teams.create(hunt.id, TeamDetails { name, mascot: :bee })) fails e
      and e.message == reason
  })
}

test "a team can't take a name that only looks like another's" {
  play(() => {
    hunt = new_hunt()
    (_, bo) = (hunt.add_player("ann", "Red Foxes", :fox), hunt.add_person("bo"))
    twin = TeamDetails { name: each("Red  Foxes", "Red Foxes\u{200b}"), mascot: :frog }
    expect bo.send(Server.teams.create(hunt.id, twin)) fails e and e.message == taken
  })
}

test "a blank Braille pattern doesn't make a second Longest leaf" {
  name = ItemName(each("Longest leaf\u{2800}", "Longest\u{2800}leaf"))
  play(() => {
    expect new_game().hunt.add_item(ItemDetails { name }) fails e
      and e.message == "That's already on the list."
  })
}

test "Hebrew, Arabic, Persian and emoji names are saved as they were typed" {
  play(() => {
    hunt = new_hunt()
    names: List<Text> = [
      "שועלים",
      "ثعالب\u{200f}",
      "شیر\u{200c}ها",
      "Team 👨\u{200d}👩\u{200d}👧",
      "❤\u{fe0f}",
    ]
    for i, name in names {
      team = TeamDetails { name: TeamName(name), mascot: Mascot.all[i] }
      _ = hunt.host.send(Server.teams.create(hunt.id, team))
      expect hunt.item(hunt.add_item(ItemDetails { name: ItemName(name) })).details.name == name
    }

    expect hunt.host.send(Server.roster.list(hunt.id)).teams.map(it => Text(it.details.name))
      == names
  })
}

// A browser draws any run of these as one space, or as a wider gap.
table Gap  | text: Str {
  space    | " "
  tab      | "\t"
  newline  | "\n"
  no_break | "\u{a0}"
  thin     | "\u{2009}"
  braille  | "\u{2800}"
  filler   | "\u{3164}"
}

// It draws nothing for these.
table Unseen     | text: Str {
  zero_width     | "\u{200b}"
  soft_hyphen    | "\u{ad}"
  direction_mark | "\u{200e}"
  word_joiner    | "\u{2060}"
  selector       | "\u{fe0f}"
  half_filler    | "\u{ffa0}"
  line_separator | "\u{2028}"
  placeholder    | "\u{fffc}"
}

fn disguise(gap: Gap, more_gaps: [Gap], unseen: [(u8, Unseen)]) -> Text {
  var parts: List<Text> = ["R", "ed", gap.text]
  for other in more_gaps[..min(more_gaps.size, 5)] { parts.push(other.text) }
  parts.extend(["O", "ak"])
  for (at, it) in unseen[..min(unseen.size, 5)] {
    parts.insert(Int(at) % (parts.size + 1), it.text)
  }

  parts.join("")
}

test "no team or item can be given a name that reads as another's" (
  gap: Gap,
  more_gaps: List<Gap>,
  unseen: List<(u8, Unseen)>,
) {
  set_time_limit(2m)
  twin = disguise(gap, more_gaps, unseen)
  play(() => {
    hunt = new_hunt()
    (host, bees) = (copy hunt.host, TeamDetails { name: "RedOak", mascot: :bee })
    _ = host.send(Server.teams.create(hunt.id, TeamDetails { name: "Red Oak", mascot: :fox }))
    bees_id = host.send(Server.teams.create(hunt.id, bees))
    team = TeamDetails { name: TeamName(twin), mascot: :owl }
    expect host.send(Server.teams.create(hunt.id, team)) fails e and e.field == "name"
    expect host.send(Server.teams.update(hunt.id, bees_id, Edit.of(bees, team))) fails e
      and e.field == "name"

    (_, leaf_id) = (hunt.add_item(ItemDetails { name: "Red Oak" }), hunt.add_item(leaf))
    item = ItemDetails { name: ItemName(twin) }
    expect host.send(Server.items.add(hunt.id, item)) fails e and e.field == "name"
    expect host.send(Server.items.update(hunt.id, leaf_id, Edit.of(leaf, item))) fails e
      and e.field == "name"
  })
}

// ## Every blank character

// Whether a team may be given this name while another has `other`. An item gets the same answer.
fn is_allowed(name: Str, other: Str) -> Bool {
  if TeamName.of(name) is none and ItemName.of(name) is none { return false }
  var db = park_named(other, "Spare"), refusals = 0
  (team, item) = (
    Edit.of(frogs_named("Spare"), frogs_named(name)),
    Edit.of(item_named("Spare"), item_named(name)),
  )
  _ = teams.update(fake_user("hana"), edit db, "park", "frogs", team) catch _ { refusals += 1 }
  _ = items.update(fake_user("hana"), edit db, "park", "coin", item) catch _ { refusals += 1 }
  expect refusals != 1
  refusals == 0
}

fn chars_with(property: Str) -> List<Char> {
  ranges = unicode.property_ranges(property) else panic("Unicode has that property")
  ranges.chunks(2)
    .list()
    .flat_map(range => List.filled_by(range[1] - range[0] + 1, i => Char(range[0] + i)))
}

// Unicode has no property for these. They draw nothing in Chromium, or by their definitions.
const other_blanks = "\u{2800}\u{fff9}\u{fffa}\u{fffb}\u{fffc}\u{13441}\u{13442}\u{16fe4}\u{1d159}"

test "no blank character makes a name, or makes one different at its ends or in its gaps" {
  set_time_limit(2m)
  blanks = ["White_Space", "Default_Ignorable_Code_Point", "Cc"].flat_map(it => chars_with(it))
  for blank in blanks + other_blanks.chars.list() {
    for name in ["{blank}Red Oak", "Red Oak{blank}", "Red{blank} Oak", "Red {blank}Oak"] {
      expect (name, is_allowed(name, "Red Oak"), is_allowed("Red Oak", name))
        == (name, false, false)
    }

    // Between two letters, it's drawn as a gap or as nothing.
    expect not (is_allowed("Red{blank}Oak", "Red Oak") and is_allowed("Red{blank}Oak", "RedOak"))
    expect (blank, is_allowed("{blank}\u{200b}", "Red Oak")) == (blank, false)
  }
}

test "no name may override, embed or isolate the direction of text" {
  for control in chars_with("Bidi_Control") {
    is_only_a_mark = control is '\u{200e}' | '\u{200f}' | '\u{61c}'
    expect (control, is_allowed("Be{control}es", "Red Oak")) == (control, is_only_a_mark)
  }
}

test "a character that only some fonts give room to counts as a gap and as none" {
  blank = each("\u{115f}", "\u{1160}", "\u{3164}", "\u{ffa0}", "\u{200a}", "\u{2029}")
  for other in ["Big Red Oak", "Big RedOak", "BigRed Oak", "BigRedOak"] {
    expect not is_allowed("Big{blank}Red{blank}Oak", other)
  }

  expect is_allowed("Big{blank}RedOak", "Big Red Oak") and is_allowed("Red Oak", "RedOak")
}

// ## Names that an earlier release saved

test "a name that an earlier release saved stays through other edits, and can be changed" {
  old_name = each("\u{202e}sexoF", "Foxes\u{2800}", "\u{3164}")
  var db = park_named("Foxes", old_name)
  (hana, team, item) = (fake_user("hana"), frogs_named(old_name), item_named(old_name))
  (as_bees, with_hint) = (TeamDetails { ..team, mascot: :bee }, ItemDetails { ..item, hint: "Dry" })
  expect teams.update(hana, edit db, "park", "frogs", Edit.of(team, as_bees)) == as_bees
  expect items.update(hana, edit db, "park", "coin", Edit.of(item, with_hint)) == with_hint

  renamed = TeamDetails { ..as_bees, name: "Bees" }
  expect teams.update(hana, edit db, "park", "frogs", Edit.of(as_bees, renamed)) == renamed
  expect teams.update(
    hana,
    edit db,
    "park",
    "frogs",
    Edit.of(renamed, as_bees),
  ) fails calls.CallError(e) and e.field == "name"
}

test "an old team's backward name stays, and doesn't turn the rest of its news around" {
  var db = old_park()
  put_team(edit db, "foxes", name: "\u{202e}sexoF")
  hana = fake_user("hana")
  expect board.show(hana, db, "park").standings.any(row => row.team.name == "\u{202e}sexoF")
  expect news.latest(hana, db, "park").last()?.text == unbroken("sexoF took Leaf with 34 cm.")
}
