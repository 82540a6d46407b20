// What the person is looking at. An Undo or a new table can take that away, so each choice falls
// back on something that exists.
import ./desk
import ./rules/stemma { Book }

pub table Tab | label: Str {
  clues       | "Clues"
  passage     | "Passage"
  book        | "Manuscript"
}

pub var tab = Tab.clues
var chosen_passage: Size = 0
var chosen_book = Book.archetype

pub live passage: Size = if @chosen_passage < desk.collation.passages.size {
  @chosen_passage
} else {
  0
}

pub live book: Book = if desk.stemma.has(@chosen_book) { @chosen_book } else { :archetype }

// The passage that the tree is colored by, if any.
pub live traced: Size? = if @tab is :passage { @passage } else { none }

pub fn open(next: Tab) { @tab = next }

pub fn show_passage(passage: Size) {
  @chosen_passage = passage
  @tab = :passage
}

pub fn show_book(book: Book) {
  @chosen_book = book
  @tab = :book
}

pub fn step_passage(offset: Int) {
  show_passage((@passage + offset).floor_mod(desk.collation.passages.size))
}
