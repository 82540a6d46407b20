// The solid arrow from a book's second source. While a passage is traced, it says whether that was
// borrowed.
import ../desk
import ../focus
import ../rules/layout { card_height, course_path }

pub view SecondSourceArrows() {
  live tree = desk.evidence.tree

  for lane, at in @tree.borrowers() key @tree.books[at] {
    second = @tree.seconds[at] else continue
    <SecondSourceArrow at={at} second={second} lane={lane}/>
  }
}

view SecondSourceArrow(at: Size, second: Size, lane: Int) {
  live course = desk.layout.course(desk.layout.tops[second], desk.layout.tops[at], lane)
  live borrowed = focus.traced.map(passage => desk.evidence.borrowed(passage, at))

  <g
    class="second-link"
    class.borrowed={@borrowed is some(:yes)}
    class.uncertain={@borrowed is some(:uncertain)}
    class.unused={@borrowed is some(:no)}
    role="img"
    aria-label="Second source: {desk.evidence.tree.bare_link_name(at)}"
    data-book={desk.bare_name_of(desk.evidence.tree.books[at])}
  >
    <path d={course_path(@course)} marker-end="url(#second-arrowhead)"/>
  </g>
}

// These are apart from the lines, so that they can be drawn over the branches.
pub view BorrowedNotes(passage: Size) {
  for at in desk.evidence.tree.borrowers() {
    (top, borrowed) = (desk.layout.tops[at], desk.evidence.borrowed(passage, at))
    if borrowed is :no { continue }
    <text class="borrowed-note" x={top.x} y={top.y + card_height + 17.0}>
      if borrowed is :yes { "borrowed" } else { "borrowed?" }
    </text>
  }
}

// It keeps its size, however thick the line is.
pub view SecondSourceArrowhead() {
  <marker
    id="second-arrowhead"
    viewBox="0 0 10 10"
    refX="8"
    refY="5"
    markerUnits="userSpaceOnUse"
    markerWidth="14"
    markerHeight="14"
    orient="auto"
  >
    <polygon points="0,0 10,5 0,10"/>
  </marker>
}
