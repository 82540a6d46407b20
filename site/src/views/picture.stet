// The drawing of the tree.
import extra/zoomable { Zoomable }
import ../desk
import ../drag
import ../focus
import ./branch { Branch }
import ./card { Card }
import ./drop_marks { DropMarks }
import ./second_source_arrow { BorrowedNotes, SecondSourceArrowhead, SecondSourceArrows }
import ./suggested_arrow { SuggestedArrowhead, SuggestedArrows }

pub view Picture() {
  live books = desk.evidence.tree.books
  live as_drawn = desk.evidence.tree.as_drawn

  <Zoomable label="Family tree" most={max(desk.layout.width / 300.0, 4.0)} fills>
    <svg
      id="tree"
      viewBox="0 0 {desk.layout.width} {desk.layout.height}"
      width={desk.layout.width}
      height={desk.layout.height}
    >
      <defs><SuggestedArrowhead/><SecondSourceArrowhead/></defs>
      <SecondSourceArrows/>
      for at in @as_drawn key @books[at] {
        if at > 0 { <Branch at={at}/> }
      }
      for at in @as_drawn key @books[at] { <Card at={at}/> }
      if focus.tab is :clues and drag.carried is none { <SuggestedArrows/> }
      if focus.traced is some(passage) and drag.carried is none {
        <BorrowedNotes passage={passage}/>
      }
      if drag.carried is some(book) { <DropMarks carried={book}/> }
    </svg>
  </Zoomable>
}
