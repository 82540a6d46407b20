// One book in the drawing.
import unicode
import ../desk
import ../rules/layout { card_height, card_width }

pub view Card(at: Size) {
  live book = desk.evidence.tree.books[at]
  live top = desk.layout.tops[at]
  live is_lost = @book is not :surviving(_)

  <g
    class="card-place"
    class.lost={@is_lost}
    data-book={@book.name()}
    transform="translate({@top.x} {@top.y})"
  >
    <rect
      class="leaf"
      x={-card_width / 2.0}
      width={card_width}
      height={card_height}
      rx={if @is_lost { 22 } else { 4 }}
    />
    <text class="name" y="30">{unicode.truncate(@book.name(), 12)}</text>
    <text class="note" y="50">{summary(at)}</text>
  </g>
}

fn summary(at: Size) -> Text {
  evidence = desk.evidence
  match evidence.tree.books[at] {
    :surviving(_) => {
      gaps = evidence.passages_where(passage => evidence.has_gap(passage, at)).size
      if gaps == 0 { "complete" } else { gaps.with_noun("gap", "gaps") }
    }
    :archetype | :lost(_) => {
      open = evidence.passages_where(
        passage => evidence.knowledge(passage, at).wordings().size != 1
      ).size
      if open == 0 { "lost" } else { "lost, {open} uncertain" }
    }
  }
}
