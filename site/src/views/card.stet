// One book in the drawing. While a passage is traced, it shows how the book words that.
import unicode
import unicode/wrapping
import ../desk
import ../drag
import ../focus
import ../rules/collation { Passage, letter }
import ../rules/evidence { Evidence, Knowledge }
import ../rules/layout { card_height }
import ./wording { color_of }
import ./words { listed, shortened }

// About how many letters fit on a line of a card.
const note_columns = 21

pub view Card(at: Size) {
  live book = desk.evidence.tree.books[at]
  live name = desk.bare_name_of(@book)

  // A card's dashed edge already says that it's lost.
  live caption = shortened(@book.name())
  live top = desk.layout.tops[at]
  live width = desk.layout.card_width
  live is_lost = @book is not :surviving(_)
  live known = focus.traced.map(passage => desk.evidence.knowledge(passage, at))
  live wording = if @known is some(it) and it is not :damaged(..) and it.wordings() is [only] {
    some(only)
  } else {
    none
  }

  live notes: List<Text> = match @known {
    some(it) if desk.layout.is_narrow() => [short_note(it)]
    some(it) => wording_notes(desk.collation.passages[focus.passage], it)
    none if desk.layout.is_narrow() => []
    none => [summary(desk.evidence, at)]
  }

  <g
    class="card-place ink-{color_of(@wording else 0)}"
    class.lost={@is_lost}
    class.inked={@wording is not none}
    class.gap={@known is some(:damaged(..))}
    class.chosen={focus.tab is :book and focus.book == @book}
    class.narrow-card={desk.layout.is_narrow()}
    class.short={@known is none and not desk.layout.is_narrow() and @book.name().char_count() <= 8}
    class.movable={at > 0}
    class.carried={drag.branch.has(@book)}
    role="button"
    tabindex="0"
    aria-label={@name}
    aria-description={@notes.join(" ")}
    on.pointerdown={
      // The frame would take the press as the start of a pan.
      event.stop_propagation()
      drag.press(@book, event)
    }
    on.pointermove={drag.follow(event)}
    on.pointerup={drag.drop(event)}
    on.pointercancel={drag.cancel()}
    on.click={if drag.is_click() { focus.show_book(@book) }}
    on.keydown.enter={focus.show_book(@book)}
    on.keydown.space.prevent={focus.show_book(@book)}
    data-tip={if @caption == @name { none } else { some(@name) }}
    data-book={@name}
    transform="translate({@top.x} {@top.y})"
  >
    <rect
      class="leaf"
      x={-@width / 2.0}
      width={@width}
      height={card_height}
      rx={if @is_lost { 20 } else { 4 }}
    />
    <g transform="translate(0 {(2 - @notes.size) * 8})">
      <text class="name" y="22">{@caption}</text>
      for line, note in @notes key line { <text class="note" y={41 + 15 * line}>{note}</text> }
    </g>
    if @wording is some(wording) and not desk.layout.is_narrow() {
      <g class="letter" transform="translate({6.0 - @width / 2.0} 4)">
        <circle r="10"/>
        <text y="4">{letter(wording)}</text>
      </g>
    }
  </g>
}

fn wording_notes(passage: Passage, known: Knowledge) -> List<Text> {
  letters = unicode.truncate(listed(known.wordings().map(it => letter(it)), conjunction: "or"), 16)
  match known {
    :damaged(_, []) => ["gap"]
    :damaged(..) => ["gap", "inferred: {letters}"]
    :lost([]) => ["unknown"]
    :survives(_, form) => two_lines(form)
    :lost([wording]) => two_lines(passage.wordings[wording])
    :lost(_) => ["uncertain", letters]
  }
}

fn short_note(known: Knowledge) -> Text {
  match known {
    :damaged(..) => "gap"
    :survives(wording, _) | :lost([wording]) => letter(wording)
    :lost([first, second]) => "{letter(first)} or {letter(second)}"
    :lost(_) => "?"
  }
}

fn two_lines(text: Str) -> List<Text> {
  lines = wrapping.at_spaces(text, F64(note_columns), word => F64(unicode.display_width(word)))
  both: List<Text> = if lines.size > 2 { [lines[0], lines[1..].join(" ")] } else { lines }
  both.map(line => unicode.truncate(line, note_columns))
}

fn summary(evidence: Evidence, at: Size) -> Text {
  if evidence.tree.books[at] is :surviving(_) {
    gaps = evidence.passages_where(passage => evidence.has_gap(passage, at)).size
    return if gaps == 0 { "complete" } else { gaps.with_noun("gap", "gaps") }
  }

  open = evidence.passages_where(passage => evidence.knowledge(passage, at).wordings().size != 1)
  if open.is_empty() { "lost" } else { "lost, {open.size} uncertain" }
}
