// Keeping the direction of what people type from affecting anything else.

// Whether a character overrides, embeds or isolates the direction of text, or ends one that does.
pub fn turns_text(char: Char) -> Bool { char is '\u{202a}'..='\u{202e}' | '\u{2066}'..='\u{2069}' }

// Gives typed text in a form that can go in a sentence, and won't move anything around it. Most
// text comes back as it was. A name that stands alone is drawn by the page's `Typed`.
pub fn isolated(typed: Str) -> Text {
  text = plain(typed)
  if text.chars.any(is_in_right_to_left_block) { "\u{2068}{text}\u{2069}" } else { text }
}

// Leaves out whatever could end an isolation early, or draw letters in another order than their
// own.
pub fn plain(typed: Str) -> Text {
  var text = ""
  for char in typed.chars {
    is_mark = char is '\u{200e}' | '\u{200f}' | '\u{61c}'
    ends_paragraph = char is '\n' | '\r' | '\u{1c}'..='\u{1e}' | '\u{85}' | '\u{2029}'
    if not is_mark and not turns_text(char) {
      text.push_char(if ends_paragraph { ' ' } else { char })
    }
  }

  text
}

// Unicode keeps these for right-to-left scripts, including those that it has yet to add.
fn is_in_right_to_left_block(char: Char) -> Bool {
  char is '\u{590}'..='\u{8ff}' | '\u{fb1d}'..='\u{fdff}' | '\u{fe70}'..='\u{feff}'
    | '\u{10800}'..='\u{10fff}' | '\u{1e800}'..='\u{1efff}'
}

expect isolated("Foxes 🦊") == "Foxes 🦊" and isolated("\u{202e}sexoF") == "sexoF"
expect isolated("א\u{2069}\u{2029}ב") == "\u{2068}א ב\u{2069}"
