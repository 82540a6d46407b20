// Phrases that several views share.
import ../desk
import ../rules/evidence { Span }
import ../rules/stemma { Move }

pub fn span_text(span: Span) -> Text {
  if span.least == span.most { "{span.least}" } else { "{span.least}–{span.most}" }
}

// Gives "A", "A and B" or "A, B and C".
pub fn listed(items: [Text], conjunction: Str = "and") -> Text {
  last = items.last() else return ""
  if items.size == 1 { last } else { "{items[..items.size - 1].join(", ")} {conjunction} {last}" }
}

pub fn changes_text(changes: Int) -> Text {
  if changes == 0 { "no change" } else { changes.with_noun("change", "changes") }
}

pub fn signed(difference: Int) -> Text {
  if difference > 0 { "+{difference}" } else if difference < 0 { "−{-difference}" } else { "±0" }
}

pub fn move_text(move: Move) -> Text {
  match move.place {
    :under(source) => "{desk.screen_name_of(move.book)} copied from {desk.screen_name_of(source)}"
    :beside(sibling) =>
      "{desk.screen_name_of(move.book)} and {desk.screen_name_of(sibling)} from one lost copy"
  }
}

// Shelfmarks tend to differ at the end, so a name that's too long for a card loses its middle.
pub fn shortened(name: Str) -> Text {
  letters = name.chars.list().map(it => "{it}")
  if letters.size <= 12 { return name }
  "{letters[..5].join("")}…{letters[letters.size - 6..].join("")}"
}
