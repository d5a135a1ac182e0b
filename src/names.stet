// Checking the names that people give to teams and items.
import calls
import unicode
import ../share/direction

// This isn't part of a name's type, since names that were saved before it still have to load.
pub fn check_is_legible(name: Str) {
  if name.chars.any(direction.turns_text) {
    fail calls.invalid(
      "That name has a hidden character that changes the direction of text. Type it afresh.",
      field: "name",
    )
  }

  if Reading(name).letters.is_empty() {
    fail calls.invalid(
      "That name would show as blank. Give it something that can be seen.",
      field: "name",
    )
  }
}

// This ignores case, how wide the gaps between words are, and characters that aren't drawn.
pub fn read_alike(name: Str, other: Str) -> Bool {
  (first, second) = (Reading(name), Reading(other))
  first.letters == second.letters and first.has_gaps_of(second) and second.has_gaps_of(first)
}

type Drawn = ink | gap | nothing | gap_or_nothing

fn drawn_as(char: Char) -> Drawn {
  match char {
    ' ' | '\t' | '\n' | '\u{2800}' => :gap  // The last is the blank Braille pattern.

    // Hangul's fillers, and spaces that are too thin to notice.
    '\u{115f}' | '\u{1160}' | '\u{3164}' | '\u{ffa0}' => :gap_or_nothing
    '\u{2006}' | '\u{2009}' | '\u{200a}' | '\u{202f}' | '\u{205f}' => :gap_or_nothing

    // Placeholders, and the blanks of hieroglyphs, Khitan and music.
    '\u{fff9}'..='\u{fffc}' | '\u{13441}' | '\u{13442}' | '\u{16fe4}' | '\u{1d159}' =>
      :gap_or_nothing
    else => match unicode.category(char) {
      :control | :line_separator | :paragraph_separator => :gap_or_nothing
      :space_separator => :gap
      else => if unicode.is_default_ignorable(char) { :nothing } else { :ink }
    }
  }
}

// The gaps are positions in `letters`. `possible_gaps` also has those that depend on the font.
data Reading { letters: Text, gaps: List<Int>, possible_gaps: List<Int> }

fn Reading.new(name: Str) -> Reading {
  var inked = "", gaps = List<Int>(), possible_gaps = List<Int>()
  for char in name.chars {
    drawn = drawn_as(char)
    if drawn is :ink { inked.push_char(char) }
    if drawn is :gap { gaps.push(unicode.name_key(inked).size) }
    if drawn is :gap | :gap_or_nothing { possible_gaps.push(unicode.name_key(inked).size) }
  }

  Reading { letters: unicode.name_key(inked), gaps, possible_gaps }
}

// Whether this could be drawn with each of the gaps between the other's words.
fn Reading.has_gaps_of(self, other: Reading) -> Bool {
  other.gaps.all(at => at == 0 or at == @letters.size or @possible_gaps.has(at))
}
