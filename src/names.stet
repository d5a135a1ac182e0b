// Comparing the names that people give to teams and items.
import unicode

// This ignores case, how wide the gaps between words are, and characters that aren't drawn.
pub fn read_alike(name: Str, other: Str) -> Bool { as_read(name) == as_read(other) }

fn as_read(name: Str) -> Text {
  var drawn = ""
  for char in name.chars {
    if not unicode.is_default_ignorable(char) { drawn.push_char(char) }
  }

  unicode.name_key(unicode.words(drawn).join(" "))
}
