// The lemmas of stemma.stet.
part of stemma

// The archetype can't be moved, since every book descends from it.
proof fn all_descend_from_archetype(stemma: Stemma, count: Int) {
  require 0 <= count <= stemma.links.size
  claim every at in 0..count { stemma.descendants(:archetype).has(stemma.links[at].book) }

  if count > 0 { all_descend_from_archetype(stemma, count - 1) }
}

// What a link becomes when a book is given another first source.
spec fn Link.moved(self, book: Book, source: Book) -> Link {
  if @book == book { Link { book, source } } else { self }
}

// This is what's left of `whole`, once those of its first `done` books have gone that don't stay.
spec fn Stemma.is_fitted_so_far(self, whole: Stemma, done: Int, names: [Text]) -> Bool {
  require 0 <= done <= whole.links.size

  seen = whole.links[..done]
  (every kept in @links {
    any at in 0..whole.links.size {
      whole.links[at].book == kept.book and (at >= done or stays(kept.book, names))
    }
  })
    and (every at, link in whole.links {
      if at >= done or stays(link.book, names) { @links.has(link.inherited(seen, names)) }
    })
    and (every kept in @second_links {
      any second in whole.second_links { second.inherited(seen, names) == kept }
    })
    and every second in whole.second_links {
      passed = second.inherited(seen, names)
      not @has(second.book) or @links.has(passed) or @second_links.has(passed)
    }
}

// Taking out one more book only changes the heir of its own copies and borrowers.
proof fn heirs_follow(stemma: Stemma, done: Int, names: [Text]) {
  require 0 <= done < stemma.links.size

  spec link = stemma.links[done]
  spec seen = stemma.links[..done]
  claim every each in stemma.links {
    is_passed_up = each.source == link.book and not stays(link.book, names)
    heir_of(each.source, stemma.links[..done + 1], names)
      == heir_of(if is_passed_up { link.source } else { each.source }, seen, names)
  }

  claim every each in stemma.links {
    (heir_of(each.source, seen, names) == link.book) == (each.source == link.book)
  }

  claim every second in stemma.second_links {
    before = second.inherited(seen, names)
    second.inherited(stemma.links[..done + 1], names)
      == if stays(link.book, names) {
        before
      } else {
        before.passed_up(link.inherited(seen, names))
      }
  }
}

// If no waiting book had all its sources numbered, the waiting books would be a knot.
proof fn some_link_is_ready(stemma: Stemma, waiting: [Link], books: [Book]) {
  require waiting.size > 0 and books.has(:archetype)
  require every link in waiting { stemma.links.has(link) }
  require every link in stemma.links { waiting.has(link) or books.has(link.book) }
  claim any link in waiting { stemma.has_sources_in(link, books) }

  never_loops(stemma)
  all = stemma.links + stemma.second_links
  group = descent.Group { books: waiting.map(link => link.book) }
  prove not descent.is_knot(all, group.books)
}
