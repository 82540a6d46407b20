// The drawing of the tree.
import extra/zoomable { Zoomable }
import ../desk
import ../drag
import ../focus
import ./borrowing { Arrowhead, Borrowings }
import ./branch { Branch }
import ./card { Card }
import ./drop_marks { DropMarks }

pub view Picture() {
  live books = desk.evidence.tree.books

  <Zoomable label="Family tree" most={max(desk.layout.width / 300.0, 4.0)} fills>
    <svg
      id="tree"
      viewBox="0 0 {desk.layout.width} {desk.layout.height}"
      width={desk.layout.width}
      height={desk.layout.height}
    >
      <defs><Arrowhead/></defs>
      for at, book in @books key book {
        if at > 0 { <Branch at={at}/> }
      }
      for at, book in @books key book { <Card at={at}/> }
      if focus.tab is :clues and drag.carried is none { <Borrowings/> }
      if drag.carried is some(book) { <DropMarks carried={book}/> }
    </svg>
  </Zoomable>
}
