// While a branch is carried, every place that it could go says how the count would change.
import ../desk
import ../drag
import ../rules/layout { Point, card_height, label_height, mark_height, mark_top, stem_height }
import ../rules/stemma { Book, Place }
import ./words { shortened, signed }

pub view DropMarks(carried: Book) {
  live tree = desk.evidence.tree
  live card_width = desk.layout.card_width

  <g class="marks">
    // This is drawn first, so that it can never hide a cost.
    if drag.pointer is some(pointer) {
      middle = desk.layout.label_at(@tree, pointer)
      <g class="ghost-card" transform="translate({middle.x} {middle.y})">
        <rect x="-58" y={-label_height / 2.0} width="116" height={label_height} rx="5"/>
        <text y="5">{shortened(desk.bare_name_of(carried))}</text>
      </g>
    }
    for at in @tree.as_drawn key @tree.books[at] {
      (book, top) = (@tree.books[at], desk.layout.tops[at])
      if drag.target == Place.under(book) {
        <rect
          class="halo"
          x={top.x - @card_width / 2.0 - 4.0}
          y={top.y - 4.0}
          width={@card_width + 8.0}
          height={card_height + 8.0}
          rx="9"
        />
      }
      <Mark place={:under(book)} at={Point { x: top.x, y: top.y + mark_top }}/>
      <Mark place={:beside(book)} at={Point { x: top.x, y: top.y - stem_height / 2.0 - 2.0 }}/>
    }
  </g>
}

// The mark on a stem is dashed, like the lost copy that a drop there would add.
view Mark(place: Place, at: Point) {
  live difference = drag.difference_at(place)

  // An enlarged mark grows away from `at`. A card's mark hangs from there, to stay off its text.
  live top = if place is :beside(_) { -mark_height / 2.0 } else { 0.0 }

  if @difference is some(changes) {
    <g
      class="mark"
      class.beside={place is :beside(_)}
      class.better={changes < 0}
      class.worse={changes > 0}
      class.aimed={drag.target == place}
      data-book={desk.bare_name_of(place.book())}
      transform="translate({at.x} {at.y})"
    >
      <rect
        x="-24"
        y={@top}
        width="48"
        height={mark_height}
        rx={if place is :beside(_) { 12 } else { 4 }}
      />
      <text y={@top + 17.0}>{signed(changes)}</text>
    </g>
  }
}
