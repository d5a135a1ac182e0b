// The game's terms, with the words that the page and the server use for them.

// Which end of an item's measurements wins.
pub table Direction | label: Str {
  high              | "Highest wins"
  low               | "Lowest wins"
}
