// The dashed line by which editors show that a scribe consulted a second source. It's only a
// suggestion, and has no part in the count.
import ../desk
import ../rules/clues { Clue }
import ../rules/layout { card_height }
import ./words { shortened }

pub view Borrowing(clue: Clue) {
  live to = desk.layout.tops[desk.evidence.tree.number_of(clue.move.book)]
  live from = desk.layout.tops[desk.evidence.tree.number_of(clue.other)]

  <g class="borrowing" data-book={desk.name_of(clue.move.book)}>
    <path d={desk.layout.crossing_path(@from, @to)} marker-end="url(#arrowhead)"/>
    <text x={@to.x} y={@to.y + card_height + 19.0}>
      "also used {shortened(desk.name_of(clue.other))}?"
    </text>
  </g>
}

pub view Arrowhead() {
  <marker
    id="arrowhead"
    viewBox="0 0 10 10"
    refX="8"
    refY="5"
    markerWidth="5"
    markerHeight="5"
    orient="auto"
  >
    <polygon points="0,0 10,5 0,10"/>
  </marker>
}
