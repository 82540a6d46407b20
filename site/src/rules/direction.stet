// Text that runs from right to left draws the names and numbers beside it into its own order, so
// that "א 6 → 3" is shown as "3 → 6 א". A sentence therefore sets it apart, between two marks that
// can't be seen. They're only for the screen, and never for what's saved or downloaded.
import unicode

const opening = '\u{2066}'
const closing = '\u{2069}'

// A name, a label or a title, to go in a sentence. It looks there just as it does by itself.
pub fn set_apart(text: Str) -> Text {
  if not text.chars.any(can_turn_text) { return text }

  // Such marks of its own might not be in pairs.
  "{opening}{unicode.split_where(text, char => char is '\u{2066}'..='\u{2069}').join("")}{closing}"
}

// Shortens a text that has names set apart in it, and closes the one that's cut.
pub fn truncated(text: Str, columns: Int) -> Text {
  var short = unicode.truncate(text, columns)
  if short.chars.list().count(it => it == opening) > short.chars.list().count(it => it == closing) {
    short.push_char(closing)
  }

  short
}

// Unicode keeps these blocks for the scripts that run from right to left.
fn can_turn_text(char: Char) -> Bool {
  is_common = char is '\u{590}'..='\u{8ff}' | '\u{fb1d}'..='\u{fdff}' | '\u{fe70}'..='\u{fefc}'
  is_rarer = char is '\u{10800}'..='\u{10fff}' | '\u{1e800}'..='\u{1efff}'
  is_mark = char is '\u{200f}' | '\u{202a}'..='\u{202e}' | '\u{2066}'..='\u{2069}'
  is_common or is_rarer or is_mark
}
