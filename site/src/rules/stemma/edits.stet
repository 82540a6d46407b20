// The changes that can be made to a tree.
part of stemma

pub fn Stemma.add(edit self, book: Book, source: Book) {
  require @has(source) and not @has(book)
  claim @links == old @links + [Link { book, source }]
  claim @second_links == old @second_links

  proof never_loops(self)
  spec before = @links + @second_links
  @links.push(Link { book, source })
  proof descent.new_link_makes_no_loop(before, @links + @second_links, Link { book, source }, [
    book,
  ])
}

// Puts a new book between an old one and its source.
pub fn Stemma.insert_above(edit self, added: Book, book: Book) {
  require @has(book) and book is not :archetype and not @has(added)
  claim @links.size == old @links.size + 1 and @second_links == old @second_links
  claim every link in @links { link.book == added or (old self).has(link.book) }
  claim every link in old @links {
    if link.book == book {
      @links.has(Link { book, source: added })
        and @links.has(Link { book: added, source: link.source })
    } else {
      @links.has(link)
    }
  }

  at = @links.find_where(link => link.book == book) else panic("the book is in the tree")
  source = @links[at].source
  proof never_loops(self)
  spec before = @links + @second_links
  spec split = @links[at]
  @links[at].source = added
  @links.insert(at, Link { book: added, source })
  proof descent.splitting_makes_no_loop(before, @links + @second_links, split, added)
}

// Takes a book out. Its source takes over its copies, and any book that borrowed from it.
pub fn Stemma.remove(edit self, book: Book) {
  require @has(book) and book is not :archetype
  claim @links.size == old @links.size - 1 and not @has(book)
  claim every link in @links { (old self).has(link.book) }
  claim every link in old @links {
    if link.book != book and link.source != book { @links.has(link) }
  }

  claim every own in old @links {
    every link in old @links {
      if own.book == book and link.source == book {
        @links.has(Link { book: link.book, source: own.source })
      }
    }
  }

  // Its own second source goes, and so does any that has become a first source too.
  claim every own in old @links {
    every link: Link {
      if own.book == book {
        @second_links.has(link)
          == (link.book != book
            and not @links.has(link)
            and any second in old @second_links { second.passed_up(own) == link })
      }
    }
  }

  at = @links.find_where(link => link.book == book) else panic("the book is in the tree")
  proof never_loops(self)
  spec before = @links + @second_links
  own = @links.remove(at)
  for edit link in @links {
    if link.source == book { link.source = own.source }
  }

  prove every link in old @links { link.book == book or @links.has(link.passed_up(own)) }
  passed = @second_links.map(link => link.passed_up(own))
  prove passed.all_distinct(link => link.book)
  @second_links = passed.filter(link => link.book != book and not @links.has(link))
  prove @second_links.all_distinct(link => link.book)
  proof descent.skipping_makes_no_loop(before, @links + @second_links, own)
}

// What a link becomes when the book of another is removed.
pub fn Link.passed_up(self, removed: Link) -> Link {
  claim result.book == @book
  claim result.source == if @source == removed.book { removed.source } else { @source }

  if @source == removed.book { Link { book: @book, source: removed.source } } else { self }
}

// Gives a book another first source. Its own copies go with it.
pub fn Stemma.move(edit self, book: Book, source: Book) {
  require @has(book) and @has(source) and not @descendants(book).has(source)
  require not @second_links.has(Link { book, source })
  claim @is_rehung(old self, book, source)

  // The branch goes last, so that it comes after its new source.
  branch = @branch(book)
  prove book is not :archetype by { all_descend_from_archetype(self, @links.size) }
  var moved = Stemma()
  for done, link in @links {
    invariant every at in 0..done { branch.has(@links[at].book) or moved.links.has(@links[at]) }

    // allow(slow-guard): The tree is small.
    if not branch.has(link.book) { moved.add(link.book, link.source) }
  }

  for link in @links {
    invariant every kept in moved.links { kept == Link { book, source } or @links.has(kept) }

    if branch.has(link.book) {
      // allow(slow-guard): The tree is small.
      moved.add(link.book, if link.book == book { source } else { link.source })
    }
  }

  proof never_loops(self)
  spec before = @links + @second_links
  spec below = @descendants(book)

  // No book is lost, so every second link still has both its ends.
  prove every link in @links { moved.links.has(link.moved(book, source)) }
  prove every link in @links {
    any kept in moved.links { kept.book == link.book }
  }

  @links = moved.links
  proof descent.new_link_makes_no_loop(before, @links + @second_links, Link { book, source }, below)
}

// The book has this source. No book has come or gone, and no other link has changed.
pub spec fn Stemma.is_rehung(self, before: Stemma, book: Book, source: Book) -> Bool {
  @links.has(Link { book, source })
    and @second_links == before.second_links
    and (every link in before.links { link.book == book or @links.has(link) })
    and every link in @links { before.has(link.book) }
}

// Whether a second source for this book would keep the tree within its limit.
pub fn Stemma.has_room_for(self, book: Book) -> Bool {
  @second_links.size < most_second_links or @second_links.any(link => link.book == book)
}

// All the books that could become this one's second source, in place of any that it has.
pub fn Stemma.second_sources_for(self, book: Book) -> List<Book> {
  claim every source: Book {
    result.has(source)
      == (@has(book)
        and book is not :archetype
        and @has_room_for(book)
        and @has(source)
        and not @descendants(book).has(source)
        and not @links.has(Link { book, source })
        and not @second_links.has(Link { book, source }))
  }

  first = @source_of(book) else return []
  if not @has_room_for(book) { return [] }
  (second, below) = (@second_source_of(book), @descendants(book))
  @books().filter(other => other != first and other != second and not below.has(other))
}

pub fn Stemma.set_second_source(edit self, book: Book, source: Book) {
  require @second_sources_for(book).has(source)
  claim @links == old @links
  claim every link: Link {
    @second_links.has(link)
      == if link.book == book { link.source == source } else { (old @second_links).has(link) }
  }

  proof never_loops(self)
  spec before = @links + @second_links
  spec below = @descendants(book)
  @drop_second_source(book)
  @second_links.push(Link { book, source })
  proof descent.new_link_makes_no_loop(before, @links + @second_links, Link { book, source }, below)
}

pub fn Stemma.drop_second_source(edit self, book: Book) {
  claim @links == old @links
  claim @second_links == (old @second_links).filter(link => link.book != book)

  proof never_loops(self)
  spec before = @links + @second_links
  @second_links.retain(link => link.book != book)
  proof descent.fewer_links_make_no_loop(before, @links + @second_links)
}

// Whether a book has a second source, or is one.
pub fn Stemma.is_mixed(self, book: Book) -> Bool {
  @second_links.any(link => link.book == book or link.source == book)
}

// A lost book with fewer than two copies and no part in a second link explains nothing, so the
// count is the same without it.
pub fn Stemma.is_idle(self, book: Book) -> Bool {
  book is :lost(_) and @copies_of(book).size < 2 and not @is_mixed(book)
}

pub fn Stemma.remove_idle(edit self) {
  claim @has_survivors_of(old self)
  claim every link in old @second_links { @has(link.book) and @has(link.source) }

  // Removing one can leave its source idle, so copies are tried before their sources. It can also
  // drop a second link, whose books are still spared.
  before = copy self
  for link in reverse before.links {
    // allow(slow-guard): The tree is small.
    if @is_idle(link.book) and not before.is_mixed(link.book) { @remove(link.book) }
  }
}
