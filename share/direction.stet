// Keeping the direction of what people type from affecting anything else.

// Whether a character overrides, embeds or isolates the direction of text, or ends one that does.
pub fn turns_text(char: Char) -> Bool { char is '\u{202a}'..='\u{202e}' | '\u{2066}'..='\u{2069}' }
