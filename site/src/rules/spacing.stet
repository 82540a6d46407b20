// The five ways of passing over spaces, and characters that can't be seen. They differ on purpose.
//
//   function     is used on                   passes over
//   tidied       every cell, even a name      runs of ordinary spaces, and any at the ends
//   as_seen      a reading                    runs of any spaces, and marks of layout
//   visible      a reading that may be a gap  all that can't be seen, and spaces at the ends
//   respaced     one without its punctuation  runs of any spaces
//   is_nothing   what's then left             all that can't be seen, and all spaces
//
// So a joiner makes a variant inside a word, but a cell that has only a joiner is a gap.
import unicode

// Spacing, and the way that an accent is encoded, can't be seen, so they don't make a variant. This
// mustn't do more, since a saved tree knows a book by its name. So a name keeps any thin or wide
// spaces inside it, and its unseen characters.
pub fn tidied(cell: Str) -> Text {
  unicode.nfc(unicode.trim(cell)).replace("\u{a0}", " ").words().list().join(" ")
}

// Readings that look alike have to agree, so a reading loses those too. It keeps its joiners and
// variation selectors, since they change the shapes of letters.
pub fn as_seen(reading: Str) -> Text {
  seen = unicode.nfc(unicode.split_where(reading, is_about_layout).join(""))
  unicode.split_where(seen, char => char.is_space()).filter(word => word != "").join(" ")
}

// These only say where a line may break, or which way it runs.
fn is_about_layout(char: Char) -> Bool {
  is_about_breaks = char is '\u{ad}' | '\u{200b}' | '\u{2060}' | '\u{feff}'
  is_about_direction =
    char is '\u{61c}' | '\u{200e}' | '\u{200f}' | '\u{202a}'..='\u{202e}' | '\u{2066}'..='\u{2069}'
  is_about_breaks or is_about_direction
}

// A mark of damage has no letters to shape, so not even a joiner may hide one. This is only looked
// at, and the cell keeps its text.
pub fn visible(reading: Str) -> Text {
  unicode.split_where(reading, unicode.is_default_ignorable).join("").trim()
}

// Dropping punctuation leaves runs of spaces, as in "bell — book". Joiners stay, so that they make
// a variant whether or not punctuation is ignored.
pub fn respaced(words: Str) -> Text { unicode.words(words).join(" ") }

// A joiner that's left with no letters around it shapes nothing, and so is no wording.
pub fn is_nothing(words: Str) -> Bool {
  words.chars.all(char => char.is_space() or unicode.is_default_ignorable(char))
}
