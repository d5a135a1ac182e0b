import calls { Edit }
import server/scenarios
import ./items { ItemDetails }
import ./main { play }
import ./scenes { leaf, new_hunt }
import ./state { ItemName, TeamName }
import ./teams { TeamDetails }

with scenarios

// A browser draws any run of these as one space, or as a wider gap.
table Gap  | text: Str {
  space    | " "
  tab      | "\t"
  newline  | "\n"
  no_break | "\u{a0}"
  thin     | "\u{2009}"
}

// It draws nothing for these.
table Unseen     | text: Str {
  zero_width     | "\u{200b}"
  soft_hyphen    | "\u{ad}"
  direction_mark | "\u{200e}"
  word_joiner    | "\u{2060}"
  selector       | "\u{fe0f}"
}

fn disguise(gap: Gap, more_gaps: [Gap], unseen: [(u8, Unseen)]) -> Text {
  var parts: List<Text> = ["R", "ed", gap.text]
  for other in more_gaps[..min(more_gaps.size, 5)] { parts.push(other.text) }
  parts.extend(["O", "ak"])
  for (at, it) in unseen[..min(unseen.size, 5)] {
    parts.insert(Int(at) % (parts.size + 1), it.text)
  }

  parts.join("")
}

test "no team or item can be given a name that reads as another's" (
  gap: Gap,
  more_gaps: List<Gap>,
  unseen: List<(u8, Unseen)>,
) {
  set_time_limit(2m)
  twin = disguise(gap, more_gaps, unseen)
  play(() => {
    hunt = new_hunt()
    (host, bees) = (copy hunt.host, TeamDetails { name: "RedOak", mascot: :bee })
    _ = host.send(Server.teams.create(hunt.id, TeamDetails { name: "Red Oak", mascot: :fox }))
    bees_id = host.send(Server.teams.create(hunt.id, bees))
    team = TeamDetails { name: TeamName(twin), mascot: :owl }
    expect host.send(Server.teams.create(hunt.id, team)) fails e and e.field == "name"
    expect host.send(Server.teams.update(hunt.id, bees_id, Edit.of(bees, team))) fails e
      and e.field == "name"

    (_, leaf_id) = (hunt.add_item(ItemDetails { name: "Red Oak" }), hunt.add_item(leaf))
    item = ItemDetails { name: ItemName(twin) }
    expect host.send(Server.items.add(hunt.id, item)) fails e and e.field == "name"
    expect host.send(Server.items.update(hunt.id, leaf_id, Edit.of(leaf, item))) fails e
      and e.field == "name"
  })
}
