// Phrases that several screens use.
import ../../src/items { ItemDetails }

pub fn points(count: Int) -> Text { count.with_noun("point", "points") }

// Says how an item is won, as in "Highest wins · cm · 10 points".
pub fn scoring(item: ItemDetails) -> Text {
  unit: Text = if item.unit.is_blank() { "" } else { " · {item.unit.trim()}" }
  "{item.direction.label}{unit} · {points(item.points)}"
}
