// Measurements. They're exact decimals, so that two which look the same are a tie.
import ./direction

pub type Thousandths = Decimal(3)

// It can be negative, as a temperature or a year BC is.
pub type Figure = Thousandths
  where -1_000_000_000 < it < 1_000_000_000, "Enter a measurement of under a billion."

// In characters. A longer one may not fit its column, and is best broken before its unit.
const longest_on_one_line = 16

// Gives a text such as "31.5 cm". The digits aren't grouped, since the figure may be a year.
pub fn measurement(figure: Figure, unit: Str) -> Text {
  (whole, decimals) = ("{figure.units.abs() / 1_000}", figure.units.abs() % 1_000)
  var text: Text = if figure < 0 { "−{whole}" } else { whole }
  if decimals > 0 {
    text.add(".{decimals.zero_pad(3)}")
    while text.ends_with("0") { text.truncate(text.size - 1) }
  }

  if unit.is_blank() { return text }
  is_ordinary = text.char_count() + 1 + unit.trim().char_count() <= longest_on_one_line
  text.add(" {direction.isolated(unit.trim())}")
  if is_ordinary { text.replace(" ", "\u{a0}") } else { text }
}

expect measurement(31.5, " cm") == "31.5\u{a0}cm" and measurement(1900, "") == "1900"
expect measurement(-0.05, "°C") == "−0.05\u{a0}°C" and measurement(0, " ") == "0"
expect measurement(33.2, "centimeters") == "33.2\u{a0}centimeters"
expect measurement(133.2, "centimeters") == "133.2 centimeters"
