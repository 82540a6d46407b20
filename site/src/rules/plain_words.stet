// What's left of a reading once its capitals and punctuation are ignored.
import unicode
import ./spacing { respaced }

pub fn plain_words(text: Str) -> Text {
  var kept = ""
  for char in text.chars {
    small = lowered(char)
    if not is_punctuation(small) { kept.push_char(small) }
  }

  // A small letter may join with an accent that its capital couldn't, as in ǰ.
  respaced(unicode.nfc(kept))
}

// Unicode's case folding won't do, since it also changes spellings, such as ſ to s. Unicode names ⹒
// as the capital of ⁊, but doesn't lower it.
fn lowered(char: Char) -> Char {
  match char {
    'ς' => 'σ'
    '⹒' => '⁊'
    else => unicode.lower_char(char)
  }
}

// & and ⁊ stand for "and".
fn is_punctuation(char: Char) -> Bool {
  char is not '&' | '⁊' and unicode.category(char).label.starts_with("P")
}
