// The drawing of the tree.
import extra/zoomable { Zoomable }
import ../desk
import ../rules/layout { branch_path, stem_height }
import ./card { Card }
import ./words { span_text }

pub view Picture() {
  live books = desk.evidence.tree.books

  <Zoomable label="Family tree" fills>
    <svg
      id="tree"
      viewBox="0 0 {desk.layout.width} {desk.layout.height}"
      width={desk.layout.width}
      height={desk.layout.height}
    >
      for at, book in @books key book {
        if at > 0 { <Branch at={at}/> }
      }
      for at, book in @books key book { <Card at={at}/> }
    </svg>
  </Zoomable>
}

// The line from a book's source, with the number of changes that its scribe made.
view Branch(at: Size) {
  live top = desk.layout.tops[at]
  live source = desk.layout.tops[desk.evidence.tree.sources[at]]
  live span = desk.evidence.changes_by(at)

  <g class="branch" data-book={desk.evidence.tree.books[at].name()}>
    <path class="line" d={branch_path(@source, @top)}/>
    if @span.most > 0 {
      <Label x={@top.x} y={@top.y - stem_height / 2.0 - 2.0} text={span_text(@span)}/>
    }
  </g>
}

view Label(x: F64, y: F64, text: Str) {
  live width = 16.0 + 7.5 * F64(text.char_count())

  <g class="label" transform="translate({x} {y})">
    <rect x={-@width / 2.0} y="-11" width={@width} height="22" rx="11"/>
    <text y="4.5">{text}</text>
  </g>
}
