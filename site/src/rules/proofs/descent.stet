// Why each kind of change makes no loop: a knot in the new links would give one in the old.
part of descent

// Each source comes before its copy, so no book can be the first of a knot.
pub proof fn order_makes_no_loop(links: [Link]) {
  require every at, link in links {
    link.book is not :archetype and every earlier in 0..at { links[earlier].book != link.book }
  }

  require every at, link in links {
    link.source is :archetype or any earlier in 0..at { links[earlier].book == link.source }
  }

  claim is_loop_free(links)

  prove every group: Group { not is_knot(links, group.books) } by {
    books = group.books
    if is_knot(links, books) and links.find_where(link => books.has(link.book)) is some(first) {
      prove has_source_in(links, links[first].book, books)
      prove books.has(links[first].source)
      prove has_source_in(links, links[first].source, books)
    }

    if is_knot(links, books) { prove has_source_in(links, books[0], books) }
  }
}

pub proof fn fewer_links_make_no_loop(before: [Link], after: [Link]) {
  require is_loop_free(before) and every link in after { before.has(link) }
  claim is_loop_free(after)
}

// `below` has the new link's book and all that descends from it, but not the link's source.
pub proof fn new_link_makes_no_loop(before: [Link], after: [Link], new: Link, below: [Book]) {
  require is_loop_free(before) and every link in after { link == new or before.has(link) }
  require below.has(new.book) and not below.has(new.source)
  require every link in before {
    if below.has(link.source) { below.has(link.book) }
  }

  claim is_loop_free(after)

  prove every group: Group { not is_knot(after, group.books) } by {
    books = group.books
    if is_knot(after, books) {
      // Without the link's source, this was already a knot. With it, the part outside `below` was.
      if books.has(new.source) {
        outside = books.filter(book => not below.has(book))
        prove every book in outside { has_source_in(before, book, outside) }
      }
    }
  }
}

// A link may skip over the book of `own`, to its source.
pub proof fn skipping_makes_no_loop(before: [Link], after: [Link], own: Link) {
  require is_loop_free(before) and before.has(own)
  require every link in after {
    before.has(link)
      or (link.source == own.source and before.has(Link { ..link, source: own.book }))
  }

  claim is_loop_free(after)

  prove every group: Group { not is_knot(after, group.books) } by {
    books = group.books
    if is_knot(after, books) {
      // If a link in the knot skips over the book, then that was on the old knot too.
      if books.has(own.source) {
        more = books + [own.book]
        prove more.has(own.book) and every book in books { more.has(book) }
      }
    }
  }
}

// A new book may go in the middle of the link `split`.
pub proof fn splitting_makes_no_loop(before: [Link], after: [Link], split: Link, added: Book) {
  require is_loop_free(before) and before.has(split)
  require every link in before { link.book != added and link.source != added }
  require every link in after {
    before.has(link)
      or link == Link { ..split, book: added }
      or link == Link { ..split, source: added }
  }

  claim is_loop_free(after)

  prove every group: Group { not is_knot(after, group.books) } by {
    books = group.books
    if is_knot(after, books) {
      // The old books of the knot were a knot before.
      others = books.filter(book => book != added)

      prove every book in others { has_source_in(before, book, others) }
    }
  }
}
