// Where each book is drawn. The archetype is at the top, and each generation is a row.
import ./stemma { Book, Numbered, Place }

const full_card_width = 136.0
pub const card_height = 66.0

// A branch ends in a straight stem above its card, which has room for a label.
pub const stem_height = 36.0

// During a drag, a card's cost hangs from its foot. This is how far down the card it begins, which
// is below the last line of text.
pub const mark_top = 62.0
pub const mark_height = 24.0

// The carried book's label just fits between the costs of one row and those of the next, when its
// middle is this far above the lower row.
pub const label_height = 22.0
const label_rise = 48.0

const gutter = 12.0
const row_height = 146.0

// A drop may miss a stem by this much.
const reach = 16.0

const margin = 24.0
const bottom_margin = 60.0

// A small tree is centered in this much room, so that it isn't blown up to fill the frame.
const least_width = 760.0
const least_height = 460.0

// With more manuscripts than this, cards are only as wide as the names need.
const most_full_cards = 12

pub data Point { x: F64, y: F64 }

// `tops` has the middle of the top edge of each book's card.
pub data Layout { width: F64, height: F64, card_width: F64, tops: List<Point> }

// A narrow card has no room for a wording, and shows its letter instead.
pub fn Layout.is_narrow(self) -> Bool { @card_width < full_card_width }

// Each book that has no copies takes a column, and any other is centered over its copies.
pub fn arrange(tree: Numbered) -> Layout {
  card_width = card_width_for(tree.books)
  column_width = card_width + gutter
  spans = column_spans(tree.sources)
  zeros = List.filled(spans.size, 0)
  var first_columns = copy zeros, next_columns = copy zeros, rows = copy zeros
  for at in tree.as_drawn[1..] {
    source = tree.sources[at]
    first_columns[at] = next_columns[source]
    next_columns[at] = next_columns[source]
    next_columns[source] += spans[at]
    rows[at] = rows[source] + 1
  }

  tree_width = F64(spans[0]) * column_width
  width = max(tree_width + 2.0 * margin, least_width)
  tops = List.filled_by(spans.size, at => Point {
    x: (width - tree_width) / 2.0 + (F64(first_columns[at]) + F64(spans[at]) / 2.0) * column_width,
    y: margin + F64(rows[at]) * row_height,
  })

  lowest = margin + F64(rows.max() else 0) * row_height
  Layout {
    width,
    height: max(lowest + card_height + bottom_margin, least_height),
    card_width,
    tops,
  }
}

fn card_width_for(books: [Book]) -> F64 {
  lengths = books.filter(book => book is :surviving(_)).map(book => book.name().char_count())
  if lengths.size <= most_full_cards { return full_card_width }
  (20.0 + 12.0 * F64(lengths.max() else 0)).clamp(58.0, full_card_width)
}

fn column_spans(sources: [Size]) -> List<Int> {
  var spans = List.filled(sources.size, 0)
  for at in reverse 0..sources.size {
    spans[at] = max(spans[at], 1)
    if at > 0 { spans[sources[at]] += spans[at] }
  }

  spans
}

// An SVG path from the bottom of a source's card to the top of its copy's.
pub fn branch_path(source: Point, top: Point) -> Text {
  (start, stem) = (source.y + card_height, top.y - stem_height)
  "M {source.x} {start} C {source.x} {stem} {top.x} {start} {top.x} {stem} L {top.x} {top.y}"
}

// A line that leaves one point, and arrives at another, straight up or down. It bends at two
// heights.
pub data Curve { from: Point, to: Point, first_bend: F64, last_bend: F64 }

// The line from a second source that's drawn.
pub fn Layout.course(self, from: Point, to: Point, lane: Int) -> List<Curve> {
  inset = min(@card_width / 2.0 - 12.0, 40.0)
  @route(from, to, inset / 2.0, inset, lane)
}

// The line from one that's only suggested, which meets each card nearer to a corner.
pub fn Layout.suggested_course(self, from: Point, to: Point, lane: Int) -> List<Curve> {
  inset = @card_width / 2.0 - 12.0
  @route(from, to, inset, inset, lane)
}

// A line between two cards, which meets each this far from its middle, clear of its branches. It
// has a curve in each space between rows, and crosses any row on its way between two cards. There
// are four lanes there, which lines take in turn.
fn Layout.route(self, from: Point, to: Point, leaves: F64, arrives: F64, lane: Int) -> List<Curve> {
  side = if from.x < to.x { 1.0 } else { -1.0 }
  start_x = from.x + leaves * side
  end_x = if from.x == to.x { to.x + arrives * side } else { to.x - arrives * side }
  var curves = List<Curve>(), last = Point { x: start_x, y: from.y }
  step = if from.y < to.y { row_height } else { -row_height }
  while (to.y - last.y).abs() > row_height {
    y = last.y + step
    x = @clear_of_cards(Point {
      x: start_x + (end_x - start_x) * (y - from.y) / (to.y - from.y),
      y,
    })

    next = Point { x: x + (F64(lane % 4) - 1.5) * gutter / 4.0, y }
    curves.push(curve_between(last, next))
    last = next
  }

  curves + [curve_between(last, Point { x: end_x, y: to.y })]
}

// The nearest place along a point's row that's at least half a gutter from every card.
fn Layout.clear_of_cards(self, point: Point) -> F64 {
  half = (@card_width + gutter) / 2.0
  card = @tops.first_where(top => top.y == point.y and (top.x - point.x).abs() < half)
    else return point.x
  if point.x < card.x { card.x - half } else { card.x + half }
}

// The points are at the top of the same row, or of neighboring ones.
fn curve_between(from: Point, to: Point) -> Curve {
  (start_y, first_bend) = edge_facing(from, to)
  (end_y, last_bend) = edge_facing(to, from)
  Curve { from: Point { ..from, y: start_y }, to: Point { ..to, y: end_y }, first_bend, last_bend }
}

// An SVG path that joins the curves by straight lines.
pub fn course_path(curves: [Curve]) -> Text {
  parts = curves.map(it => {
    (from, to) = (it.from, it.to)
    "{from.x} {from.y} C {from.x} {it.first_bend} {to.x} {it.last_bend} {to.x} {to.y}"
  })

  "M {parts.join(" L ")}"
}

// How high the edge of a card is that faces another, and how high a line from there bends.
fn edge_facing(top: Point, other: Point) -> (F64, F64) {
  bend = 60.0
  if other.y < top.y {
    (top.y, top.y - bend)
  } else {
    (top.y + card_height, top.y + card_height + bend)
  }
}

// The place that a branch would go to if it were dropped here: under the book whose card or cost
// this is, or beside the one whose stem it is.
pub fn Layout.place_at(self, tree: Numbered, point: Point) -> Place? {
  for at, top in @tops {
    (across, down) = ((point.x - top.x).abs(), point.y - top.y)
    if across > (@card_width + gutter) / 2.0 { continue }
    if 0.0 <= down <= mark_top + mark_height { return :under(tree.books[at]) }
    if at > 0 and -stem_height - reach <= down < 0.0 { return :beside(tree.books[at]) }
  }

  none
}

// The middle of the carried book's label. It follows the pointer, but stays above the cost on the
// stem of any book that's pointed at.
pub fn Layout.label_at(self, tree: Numbered, pointer: Point) -> Point {
  y = match @place_at(tree, pointer)?.book() {
    none | some(:archetype) => pointer.y - label_rise
    some(book) => @tops[tree.number_of(book)].y - label_rise
  }

  Point { x: pointer.x.clamp(60.0, @width - 60.0), y }
}
