// The lemmas of stemma.stet.
part of stemma

// The archetype can't be moved, since every book descends from it.
proof fn all_descend_from_archetype(stemma: Stemma, count: Int) {
  require 0 <= count <= stemma.links.size
  claim every at in 0..count { stemma.descendants(:archetype).has(stemma.links[at].book) }

  if count > 0 { all_descend_from_archetype(stemma, count - 1) }
}

// Taking out one more book passes on just what it had, which is only its own copies and borrowers.
proof fn one_more_goes(stemma: Stemma, done: Int, book: Book, names: [Text]) {
  require 0 <= done < stemma.links.size

  spec link = stemma.links[done]
  spec before = heir_of(book, stemma.links[..done], names)
  claim (before == link.book) == (book == link.book)
  claim heir_of(book, stemma.links[..done + 1], names)
    == if book == link.book and not stays(book, names) {
      heir_of(link.source, stemma.links[..done], names)
    } else {
      before
    }
}

// If no waiting book had all its sources numbered, the waiting books would be a knot.
proof fn some_link_is_ready(stemma: Stemma, waiting: [Link], books: [Book]) {
  require waiting.size > 0 and books.has(:archetype)
  require every link in waiting { stemma.links.has(link) }
  require every link in stemma.links { waiting.has(link) or books.has(link.book) }
  claim any link in waiting { stemma.has_sources_in(link, books) }

  never_loops(stemma)
  all = stemma.links + stemma.second_links
  group = descent.Group { books: waiting.map(link => link.book) }
  prove not descent.is_knot(all, group.books)
}
