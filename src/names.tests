import calls { Edit }
import test_tabs { css }
import server/scenarios
import ../share/mascots { Mascot }
import ./hunts
import ./items { ItemDetails }
import ./main { play }
import ./roster
import ./scenes { leaf, new_game, new_hunt }
import ./state { ItemName, TeamName }
import ./teams { TeamDetails }

with scenarios

const taken = "Another team has that name."
const draws_nothing = "That name would show as blank. Give it something that can be seen."

const turns_text =
  "That name has a hidden character that changes the direction of text. Type it afresh."

test "a team can't hide behind a blank or backward name, and is told why" with test_tabs {
  (name, reason) = each(
    (TeamName("Foxes\u{2800}"), taken),
    (TeamName("\u{2800}Foxes"), taken),
    (TeamName("\u{202e}sexoF"), turns_text),
    (TeamName("\u{3164}"), draws_nothing),
    (TeamName("\u{2800}"), draws_nothing),
  )

  play(() => {
    game = new_game()
    hunt = copy game.hunt
    tab = game.frog.open_tab("/hunts/{hunt.id}/teams")
    tab.click("Edit Frogs")
    tab.type("Team name", name)
    tab.click("Save")
    expect game.frog.send(Server.hunts.overview(hunt.id)).team?.name == "Frogs"
    expect tab.has_text(css("dialog"), reason)
    expect hunt.host.send(Server.teams.create(hunt.id, TeamDetails { name, mascot: :bee })) fails e
      and e.message == reason
  })
}

test "a blank Braille pattern doesn't make a second Longest leaf" {
  name = ItemName(each("Longest leaf\u{2800}", "Longest\u{2800}leaf"))
  play(() => {
    expect new_game().hunt.add_item(ItemDetails { name }) fails e
      and e.message == "That's already on the list."
  })
}

test "Hebrew, Arabic, Persian and emoji names are saved as they were typed" {
  play(() => {
    hunt = new_hunt()
    names: List<Text> = [
      "שועלים",
      "ثعالب\u{200f}",
      "شیر\u{200c}ها",
      "Team 👨\u{200d}👩\u{200d}👧",
      "❤\u{fe0f}",
    ]
    for i, name in names {
      team = TeamDetails { name: TeamName(name), mascot: Mascot.all[i] }
      _ = hunt.host.send(Server.teams.create(hunt.id, team))
      expect hunt.item(hunt.add_item(ItemDetails { name: ItemName(name) })).details.name == name
    }

    expect hunt.host.send(Server.roster.list(hunt.id)).teams.map(it => Text(it.details.name))
      == names
  })
}

// A browser draws any run of these as one space, or as a wider gap.
table Gap  | text: Str {
  space    | " "
  tab      | "\t"
  newline  | "\n"
  no_break | "\u{a0}"
  thin     | "\u{2009}"
}

// It draws nothing for these.
table Unseen     | text: Str {
  zero_width     | "\u{200b}"
  soft_hyphen    | "\u{ad}"
  direction_mark | "\u{200e}"
  word_joiner    | "\u{2060}"
  selector       | "\u{fe0f}"
}

fn disguise(gap: Gap, more_gaps: [Gap], unseen: [(u8, Unseen)]) -> Text {
  var parts: List<Text> = ["R", "ed", gap.text]
  for other in more_gaps[..min(more_gaps.size, 5)] { parts.push(other.text) }
  parts.extend(["O", "ak"])
  for (at, it) in unseen[..min(unseen.size, 5)] {
    parts.insert(Int(at) % (parts.size + 1), it.text)
  }

  parts.join("")
}

test "no team or item can be given a name that reads as another's" (
  gap: Gap,
  more_gaps: List<Gap>,
  unseen: List<(u8, Unseen)>,
) {
  set_time_limit(2m)
  twin = disguise(gap, more_gaps, unseen)
  play(() => {
    hunt = new_hunt()
    (host, bees) = (copy hunt.host, TeamDetails { name: "RedOak", mascot: :bee })
    _ = host.send(Server.teams.create(hunt.id, TeamDetails { name: "Red Oak", mascot: :fox }))
    bees_id = host.send(Server.teams.create(hunt.id, bees))
    team = TeamDetails { name: TeamName(twin), mascot: :owl }
    expect host.send(Server.teams.create(hunt.id, team)) fails e and e.field == "name"
    expect host.send(Server.teams.update(hunt.id, bees_id, Edit.of(bees, team))) fails e
      and e.field == "name"

    (_, leaf_id) = (hunt.add_item(ItemDetails { name: "Red Oak" }), hunt.add_item(leaf))
    item = ItemDetails { name: ItemName(twin) }
    expect host.send(Server.items.add(hunt.id, item)) fails e and e.field == "name"
    expect host.send(Server.items.update(hunt.id, leaf_id, Edit.of(leaf, item))) fails e
      and e.field == "name"
  })
}
