// Each team in a hunt has a different mascot, which also gives it its color.
pub table Mascot | emoji: Str | hue: Int {
  fox            | "🦊"       | 50
  frog           | "🐸"       | 140
  whale          | "🐳"       | 240
  octopus        | "🐙"       | 320
  bee            | "🐝"       | 95
  ladybug        | "🐞"       | 25
  peacock        | "🦚"       | 185
  flamingo       | "🦩"       | 0
  owl            | "🦉"       | 70
  unicorn        | "🦄"       | 295
  turtle         | "🐢"       | 160
  butterfly      | "🦋"       | 260
  hedgehog       | "🦔"       | 38
  dolphin        | "🐬"       | 215
  caterpillar    | "🐛"       | 120
  rabbit         | "🐰"       | 340
}
