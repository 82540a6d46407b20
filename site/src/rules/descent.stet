// Which books descend from which, by links that may give a book more than one source.
import ./stemma { Book, Link }

// Each of these books has a source among them. That's so of the books on any loop, and following
// their sources would always lead to one.
pub spec fn is_knot(links: [Link], books: [Book]) -> Bool {
  books.size > 0 and every book in books { has_source_in(links, book, books) }
}

pub spec fn has_source_in(links: [Link], book: Book, books: [Book]) -> Bool {
  any link in links { link.book == book and books.has(link.source) }
}

// A link from a book that has no source is on no loop, so those are taken away while there are any.
pub fn has_loop(links: [Link]) -> Bool {
  claim result == any books: List<Book> { is_knot(links, books) }

  var left: List<Link> = links
  while left.find_where(link => not left.any(other => other.book == link.source)) is some(at) {
    _ = left.remove(at)
  }

  not left.is_empty()
}

// A book, and all that descends from it.
pub fn descendants(links: [Link], top: Book) -> List<Book> {
  claim result.has(top)
  claim every book: Book {
    result.has(book) == (book == top or has_source_in(links, book, result))
  }

  var books: List<Book> = [top]
  while links.any(link => books.has(link.source) and not books.has(link.book)) {
    for link in links {
      if books.has(link.source) and not books.has(link.book) { books.push(link.book) }
    }
  }

  books
}
