// While a branch is carried, this covers the panel with what dropping it would gain and lose.
import ../desk
import ../drag
import ../rules/stemma { Book }
import ./outcome { Totals }
import ./words { move_text }

pub view Preview(carried: Book) {
  <section class="preview" aria-label="If you drop it here">
    if drag.preview is some(outcome) {
      <h2>{move_text(outcome.move)}</h2>
      <p class="sum">"Changes needed: " <Totals outcome={outcome}/></p>
      <div class="gained">
        <Passages title="Evidence gained" passages={outcome.shift.gained} book={carried}/>
      </div>
      <div class="lost">
        <Passages title="Evidence lost" passages={outcome.shift.lost} book={carried}/>
      </div>
    } else {
      <h2>"Moving {desk.screen_name_of(carried)}"</h2>
      <p>"Drop it " <b>"on a manuscript"</b> " to make that its source."</p>
      <p>"Drop it " <b>"on the dashed mark above one"</b> " to give the two a new lost source."</p>
      <p>
        "Each mark says how the count would change. To leave things as they are, let go anywhere else or press Escape."
      </p>
    }
  </section>
}

// Nobody can scroll in the middle of a drag, so a long list is cut short.
const most_listed = 8

view Passages(title: Str, passages: [Size], book: Book) {
  <h3>"{title}: {passages.size.with_noun("passage", "passages")}"</h3>
  <ul>
    for at in passages[..min(passages.size, most_listed)] {
      <li>
        <small>{desk.collation.passages[at].label}</small> " "
        for number, words in words_of(book, at) key number {
          if number > 0 { " / " }
          <span dir="auto">{words}</span>
        }
      </li>
    }
  </ul>
  if passages.size > most_listed { <p class="more">"and {passages.size - most_listed} more"</p> }
}

// Only a reading that survives is quoted as the book's own, since an inferred one changes with the
// move. Otherwise this gives all the wordings that are in dispute.
fn words_of(book: Book, at: Size) -> List<Text> {
  wordings = desk.collation.passages[at].wordings
  known = desk.evidence.knowledge(at, desk.evidence.tree.number_of(book))
  if known is :survives(_, form) { [form] } else { wordings }
}
