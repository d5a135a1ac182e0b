// Phrases that several screens use.
import ../../share/direction { isolated }
import ../../src/items { ItemDetails }
import ../../src/shown_finds { ShownFind }

pub fn points(count: Int) -> Text { count.with_noun("point", "points") }

// Says how an item is won, as in "Highest wins · cm · 10 points".
pub fn scoring(item: ItemDetails) -> Text {
  unit: Text = if item.unit.is_blank() { "" } else { " · {isolated(item.unit.trim())}" }
  "{item.direction.label}{unit} · {points(item.points)}"
}

// Gives "33.2 cm, entered as 34 cm", or just the figure that counts if the team entered that.
pub fn figures(find: ShownFind) -> Text {
  entered = find.entered_as else return find.measurement
  "{find.measurement}, entered as {entered}"
}

pub fn figures_from_team(find: ShownFind) -> Text {
  comma = if find.entered_as is none { "" } else { "," }
  "{figures(find)}{comma} from {isolated(find.team.name)}"
}
