// The codes that let people into a hunt. They're read aloud and typed on phones, so they leave out
// the characters that look alike. There are still about a trillion, which is too many to guess.

const alphabet = "ABCDEFGHJKLMNPQRSTUVWXYZ23456789"
const code_length = 8

pub fn random() -> Text {
  var code = ""
  for _ in 0..code_length { code.push_char(Char(alphabet[Random.below(alphabet.size)])) }
  code
}

// Returns a code as it's saved, however it was typed.
pub fn read(typed: Str) -> Text { typed.upper_ascii().replace("-", "").replace(" ", "") }

// Splits a code in two, to make it easier to read.
pub fn show(code: Str) -> Text {
  first_half = code.first_bytes(code_length / 2)
  "{first_half}-{code.strip_prefix(first_half) else ""}"
}

expect show("ABCD2345") == "ABCD-2345"
expect read(" abcd-23 45 ") == "ABCD2345"
