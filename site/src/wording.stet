// Phrases that several screens use.
import ../../share/direction { isolated }
import ../../src/items { ItemDetails }
import ../../src/shown_finds { ShownFind }

pub fn points(count: Int) -> Text { count.with_noun("point", "points") }

// Says how an item is won, as in "Highest wins · cm · 10 points".
pub fn scoring(item: ItemDetails) -> Text {
  unit: Text = if item.unit.is_blank() { "" } else { " · {isolated(item.unit.trim())}" }
  "{item.direction.label}{unit} · {points(item.points)}"
}

// Gives "entered as 34 cm", or none if the team entered the figure that counts.
pub fn entered_as(find: ShownFind) -> Text? { "entered as {try find.entered_as}" }

// Gives "33.2 cm, entered as 34 cm", or just the figure that counts if the team entered that.
pub fn figures(find: ShownFind) -> Text {
  entered = entered_as(find) else return find.measurement
  "{find.measurement}, {entered}"
}

pub fn figures_from_team(find: ShownFind) -> Text {
  comma = if find.entered_as is none { "" } else { "," }
  "{figures(find)}{comma} from {isolated(find.team.name)}"
}
