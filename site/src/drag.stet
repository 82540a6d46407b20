// A branch that's being carried to a new place. The tree doesn't change until it's dropped.
import page
import ./desk { Outcome }
import ./rules/forecast { Forecast, forecast_moves }
import ./rules/layout { Point }
import ./rules/stemma { Book, Move, Place }

// A press that moves fewer pixels than this is a click.
const click_slack = 5.0

data Grip { book: Book, pointer: Int, start: Point, is_lifted: Bool = false }

var grip: Grip? = none

// Where the pointer is in the drawing, or none if it has left the frame.
pub var pointer: Point? = none

// The browser sends a click when a drag ends, and this says to ignore it.
var was_dragged = false

pub live carried: Book? = if @grip is some(it) and it.is_lifted and desk.stemma.has(it.book) {
  it.book
} else {
  none
}

pub live branch: List<Book> = if @carried is some(book) { desk.stemma.branch(book) } else { [] }

live choices: List<(Place, Forecast)> = if @carried is some(book) {
  forecast_moves(desk.evidence, desk.stemma, book)
} else {
  []
}

live pointed_at = desk.layout.place_at(desk.evidence.tree, try @pointer)

// The place that letting go would move the branch to, and what that would do.
pub live target: Place? = if difference_at(try @pointed_at) is none { none } else { @pointed_at }
pub live preview: Outcome? = desk.outcome_of(Move { book: try @carried, place: try @target })

// How the count would change, or none if the branch can't go there.
pub fn difference_at(place: Place) -> Int? {
  (_, forecast) = try @choices.first_where(((to, _)) => to == place)
  forecast.difference()
}

pub fn press(book: Book, event: PointerEvent) {
  if @carried is not none and @grip?.pointer != event.id { return }
  @was_dragged = false
  if event.button != 0 or book is :archetype { return }
  @grip = Grip { book, pointer: event.id, start: Point { x: event.client_x, y: event.client_y } }
}

pub fn follow(event: PointerEvent) {
  held = @grip else return
  if held.pointer != event.id { return }
  distance = max((event.client_x - held.start.x).abs(), (event.client_y - held.start.y).abs())
  if distance < click_slack and not held.is_lifted { return }
  @grip = Grip { ..held, is_lifted: true }
  @was_dragged = true
  @pointer = point_in_drawing(event)
}

pub fn drop(event: PointerEvent) {
  if @grip?.pointer != event.id { return }
  move = @preview?.move
  cancel()
  if move is some(chosen) { desk.make(chosen) }
}

pub fn cancel() {
  @grip = none
  @pointer = none
}

pub fn is_click() -> Bool { not replace(edit @was_dragged, false) }

// The button may be let go in another window, where the page never hears of it.
task cancel_on_blur {
  loop {
    await Window.wait_for(["blur"])
    cancel()
  }
}

// The drawing is scaled and centered in its box, which may be zoomed in past the frame's edges.
fn point_in_drawing(event: PointerEvent) -> Point? {
  (frame, box) = (try page.rect("#frame"), try page.rect("#tree"))
  (x, y) = (event.client_x, event.client_y)
  if not (frame.x <= x <= frame.x + frame.width and frame.y <= y <= frame.y + frame.height) {
    return none
  }

  (width, height) = (desk.layout.width, desk.layout.height)
  scale = min(box.width / width, box.height / height)
  Point {
    x: (x - box.x - box.width / 2.0) / scale + width / 2.0,
    y: (y - box.y - box.height / 2.0) / scale + height / 2.0,
  }
}
