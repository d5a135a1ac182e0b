// Measurements. They're exact decimals, so that two which look the same are a tie.
import ./direction

pub type Thousandths = Decimal(3)

// It can be negative, as a temperature or a year BC is.
pub type Figure = Thousandths
  where -1_000_000_000 < it < 1_000_000_000, "Enter a measurement of under a billion."

// Gives a text such as "31.5 cm". The digits aren't grouped, since the figure may be a year.
pub fn measurement(figure: Figure, unit: Str) -> Text {
  (whole, decimals) = ("{figure.units.abs() / 1_000}", figure.units.abs() % 1_000)
  var text: Text = if figure < 0 { "−{whole}" } else { whole }
  if decimals > 0 {
    text.add(".{decimals.zero_pad(3)}")
    while text.ends_with("0") { text.truncate(text.size - 1) }
  }

  if unit.is_blank() { text } else { "{text} {direction.isolated(unit.trim())}" }
}

expect measurement(31.5, " cm") == "31.5 cm" and measurement(1900, "") == "1900"
expect measurement(-0.05, "°C") == "−0.05 °C" and measurement(0, " ") == "0"
