// Phrases that several views share.
import ../rules/evidence { Span }

pub fn span_text(span: Span) -> Text {
  if span.least == span.most { "{span.least}" } else { "{span.least}–{span.most}" }
}
