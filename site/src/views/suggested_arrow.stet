// The dashed arrow that suggests a second source. It has no part in the count, unlike one that's
// drawn, which is in second_source_arrow.stet.
import ../desk
import ../rules/clues { Clue }
import ../rules/direction { set_apart }
import ../rules/layout { Point, card_height, course_path }
import ../rules/stemma { Book }
import ./words { shortened }

const line_height = 18.0

pub view SuggestedArrows() {
  live suggested = desk.clues.filter(clue => clue.verdict is :two_sources and not clue.is_faint())

  // The drawn links have the first lanes, and lane 0 runs too close to a card for dashes to show.
  live first_lane = max(desk.stemma.second_links.size, 1)

  for at, clue in @suggested key (clue.move.book, clue.other) {
    // The notes under one row of cards each take a line, so that none covers another.
    row = top_of(clue.move.book).y
    <SuggestedArrow
      clue={clue}
      line={@suggested[..at].count(it => top_of(it.move.book).y == row)}
      lane={@first_lane + at}
    />
  }
}

fn top_of(book: Book) -> Point { desk.layout.tops[desk.evidence.tree.number_of(book)] }

view SuggestedArrow(clue: Clue, line: Int, lane: Int) {
  live to = top_of(clue.move.book)
  live course = desk.layout.suggested_course(top_of(clue.other), @to, lane)

  <g class="suggested-arrow" data-book={desk.bare_name_of(clue.move.book)}>
    <path d={course_path(@course)} marker-end="url(#suggested-arrowhead)"/>
    <text x={@to.x} y={@to.y + card_height + 19.0 + line_height * F64(line)}>
      "also used {set_apart(shortened(desk.bare_name_of(clue.other)))}?"
    </text>
  </g>
}

pub view SuggestedArrowhead() {
  <marker
    id="suggested-arrowhead"
    viewBox="0 0 10 10"
    refX="8"
    refY="5"
    markerWidth="5"
    markerHeight="5"
    orient="auto"
  >
    <polygon points="0,0 10,5 0,10"/>
  </marker>
}
