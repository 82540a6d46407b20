// Keeping the tree to just the manuscripts that the table has.
part of stemma

// Whether its surviving books are just these manuscripts.
pub fn Stemma.fits(self, names: [Text]) -> Bool {
  claim result == every name: Text { @has(:surviving(name)) == names.has(name) }

  names.all(name => @has(:surviving(name)))
    and @links.all(link => link.book is not :surviving(_) or names.has(link.book.name()))
}

// The tree for a table that has these manuscripts. One that's new hangs from the archetype, and one
// that has gone leaves its copies and its borrowers to its source.
pub fn Stemma.fitted(self, names: [Text]) -> Stemma {
  claim result.fits(names)

  // The scholar's links are kept, wherever both of their books are.
  claim every link in @links {
    if stays(link.book, names) and stays(link.source, names) { result.links.has(link) }
  }

  // The copies of a manuscript that has gone pass to the nearest book above it that stays.
  claim every link in @links {
    if stays(link.book, names) {
      result.links.has(Link { book: link.book, source: heir_of(link.source, @links, names) })
    }
  }

  // So do its borrowers, unless that would give one the same source twice.
  claim every link: Link {
    result.second_links.has(link)
      == (stays(link.book, names)
        and not result.links.has(link)
        and any second in @second_links { second.inherited(@links, names) == link })
  }

  // Nothing is added but the new manuscripts, which hang from the archetype.
  claim every link in result.links {
    @has(link.book) or (link.book is :surviving(_) and link.source is :archetype)
  }

  var fitted = copy self
  for done, link in @links {
    invariant fitted.is_fitted_so_far(self, done, names)

    proof heirs_follow(self, done, names)
    if link.book is :surviving(name) and not names.has(name) { fitted.remove(link.book) }
  }

  for name in names {
    if not fitted.has(:surviving(name)) { fitted.add(:surviving(name), :archetype) }
  }

  fitted
}

pub spec fn stays(book: Book, names: [Text]) -> Bool {
  :surviving(name) = book else return true
  names.has(name)
}

pub spec fn Link.inherited(self, links: [Link], names: [Text]) -> Link {
  Link { book: @book, source: heir_of(@source, links, names) }
}

// The book itself if it stays, and otherwise the nearest above it that does.
pub spec fn heir_of(book: Book, links: [Link], names: [Text]) -> Book {
  claim result == book or any link in links { link.source == result }
  claim if stays(book, names) or every link in links { link.book != book } { result == book }

  last = links.last() else return book
  is_gone = last.book == book and not stays(book, names)
  heir_of(if is_gone { last.source } else { book }, links[..links.size - 1], names)
}
