// The family tree: which book was copied from which. It holds names only, so no change to it can
// touch a reading.
import json { Json }
import ./descent { descendants, has_loop, is_loop_free }

part stemma/edits, stemma/fitting, stemma/names, stemma/numbering, stemma/places
part proofs/stemma

// The archetype is the lost book at the top, from which all the others descend.
pub type Book = archetype | lost(Text) | surviving(Text)
pub Book is Json

pub data Link { book: Book, source: Book }
pub Link is Json

pub const most_second_links = 4

// In `links`, each book has its first source, and comes after it. So nothing hangs loose.
pub type Stemma { pub readonly links: List<Link> = [], pub readonly second_links: List<Link> = [] }
  // allow(slow-guard): A tradition has tens of books, or at most hundreds.
  claim every at, link in @links {
    link.book is not :archetype and every earlier in 0..at { @links[earlier].book != link.book }
  }
  // allow(slow-guard): The same.
  claim every at, link in @links {
    link.source is :archetype or any earlier in 0..at { @links[earlier].book == link.source }
  }
  claim @second_links.size <= most_second_links
  // allow(slow-guard): There are at most four.
  claim every at, second in @second_links {
    every earlier in 0..at { @second_links[earlier].book != second.book }
  }
  // allow(slow-guard): The same.
  claim every second in @second_links {
    (any link in @links { link.book == second.book })
      and (second.source is :archetype or any link in @links { link.book == second.source })
      and not @links.has(second)
  }
  // Second sources make no loop. First sources alone can't, because of their order.
  claim @second_links.is_empty() or is_loop_free(@links + @second_links)
  // This says the same, in a way that a saved tree can be tested for.
  // allow(slow-guard): The same.
  claim @second_links.is_empty() or not has_loop(@links, @second_links)

pub Stemma is Json

// No book descends from itself, through any mix of first and second sources.
pub proof fn never_loops(stemma: Stemma) {
  claim is_loop_free(stemma.links + stemma.second_links)

  descent.order_makes_no_loop(stemma.links)
}

pub fn Stemma.new() -> Stemma { Stemma {} }

pub fn Stemma.has(self, book: Book) -> Bool {
  book is :archetype or @links.any(link => link.book == book)
}

pub spec fn Stemma.has_survivors_of(self, other: Stemma) -> Bool {
  every name: Text { @has(:surviving(name)) == other.has(:surviving(name)) }
}

pub fn Stemma.source_of(self, book: Book) -> Book? {
  claim every source: Book { (result == source) == @links.has(Link { book, source }) }

  (try @links.first_where(link => link.book == book)).source
}

pub fn Stemma.second_source_of(self, book: Book) -> Book? {
  claim every source: Book {
    (result == source) == @second_links.has(Link { book, source })
  }

  (try @second_links.first_where(link => link.book == book)).source
}

// The archetype, and then the others in the order of their links.
pub fn Stemma.books(self) -> List<Book> {
  claim every book: Book { result.has(book) == @has(book) }
  claim result.size == @links.size + 1 and result[0] is :archetype
  claim every at, link in @links { result[at + 1] == link.book }

  [Book.archetype] + @links.map(link => link.book)
}

pub fn Stemma.copies_of(self, source: Book) -> List<Book> {
  @links.filter(link => link.source == source).map(link => link.book)
}

// A book, and all that descends from it through any mix of first and second sources.
pub fn Stemma.descendants(self, top: Book) -> List<Book> {
  descendants(@links + @second_links, top)
}

// A book, and all that descends from it through first sources alone.
pub fn Stemma.branch(self, top: Book) -> List<Book> {
  claim result.has(top) and result.has(:archetype) == (top is :archetype)
  claim every link in @links {
    result.has(link.book) == (link.book == top or result.has(link.source))
  }

  var books: List<Book> = [top]
  for done, link in @links {
    invariant every book in books {
      book == top or any at in 0..done { @links[at].book == book }
    }

    if books.has(link.source) { books.push(link.book) }
  }

  books
}
