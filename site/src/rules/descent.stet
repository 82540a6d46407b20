// Which books descend from which, by links that may give a book more than one source.
import ./stemma { Book, Link }

part proofs/descent

// Each of these books has a source among them. That's so of the books on any loop, and following
// their sources would always lead to one.
pub spec fn is_knot(links: [Link], books: [Book]) -> Bool {
  books.size > 0 and every book in books { has_source_in(links, book, books) }
}

pub spec fn has_source_in(links: [Link], book: Book, books: [Book]) -> Bool {
  any link in links { link.book == book and books.has(link.source) }
}

// Unlike a list in code, this has no limit on its size.
pub spec data Group { books: List<Book> }

pub spec fn is_loop_free(links: [Link]) -> Bool {
  opaque

  every group: Group { not is_knot(links, group.books) }
}

// A link from a book that has no source is on no loop, so those are taken away while there are any.
pub fn has_loop(firsts: [Link], seconds: [Link]) -> Bool {
  claim result == not is_loop_free(firsts + seconds)

  var left = firsts + seconds
  spec links = left
  while left.find_where(link => not left.any(other => other.book == link.source)) is some(at) {
    invariant every link in left { links.has(link) }
    invariant every group: Group {
      if is_knot(links, group.books) {
        every link in links {
          if group.books.has(link.book) and group.books.has(link.source) { left.has(link) }
        }
      }
    }

    _ = left.remove(at)
  }

  spec tangled = left.map(link => link.book)
  prove every link in left { has_source_in(links, link.book, tangled) }

  not left.is_empty()
}

// A book, and all that descends from it.
pub fn descendants(links: [Link], top: Book) -> List<Book> {
  claim result.has(top)
  claim every book: Book {
    result.has(book) == (book == top or has_source_in(links, book, result))
  }

  var books: List<Book> = [top], left: List<Link> = copy links
  while left.any(link => books.has(link.source)) {
    invariant every link in left { links.has(link) }
    invariant every link in links { left.has(link) or books.has(link.book) }
    invariant books.has(top)
      and every book in books { book == top or has_source_in(links, book, books) }
    decreases left.size

    spec known = books
    var unreached = List<Link>()
    for done, link in left {
      invariant every kept in unreached { links.has(kept) }
      invariant every each in links {
        left[done..].has(each) or unreached.has(each) or books.has(each.book)
      }

      invariant books.has(top)
        and every book in books { book == top or has_source_in(links, book, books) }
      invariant unreached.size <= done and every book in known { books.has(book) }
      invariant unreached.size < done or every at in 0..done { not known.has(left[at].source) }

      if not books.has(link.source) {
        unreached.push(link)
      } else if not books.has(link.book) {
        books.push(link.book)
      }
    }

    left = unreached
  }

  books
}
