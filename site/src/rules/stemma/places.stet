// Where a branch may be moved to, and the tree that a move gives.
part of stemma

// Where a branch can be put: under another book, or beside it under a new lost book.
pub type Place = under(Book) | beside(Book)

pub fn Place.book(self) -> Book {
  match self {
    :under(book) | :beside(book) => book
  }
}

pub data Move { book: Book, place: Place }

// A book can go anywhere that makes no loop, except under its second source or beside the
// archetype. A new lost book hangs from the sibling's source, so the sibling itself may be one that
// borrows from the book.
pub spec fn Stemma.allows(self, move: Move) -> Bool {
  below = @descendants(move.book)
  @has(move.book) and move.book is not :archetype and match move.place {
    :under(source) => @has(source)
      and not below.has(source)
      and not @second_links.has(Link { book: move.book, source })
    :beside(sibling) => sibling != move.book
      and any link in @links { link.book == sibling and not below.has(link.source) }
  }
}

// All the places that would make a different tree.
pub fn Stemma.places_for(self, book: Book) -> List<Place> {
  claim every place: Place {
    result.has(place)
      == (@allows(Move { book, place })
        and not (place is :under(source) and @links.has(Link { book, source })))
  }

  source = @source_of(book) else return []
  (second, below) = (@second_source_of(book), @descendants(book))
  sources = @books().filter(other => other != source and other != second and not below.has(other))
  siblings = @links.filter(link => link.book != book and not below.has(link.source))
  under = sources.map(other => Place.under(other))
  beside = siblings.map(link => Place.beside(link.book))
  prove every other: Book { under.has(:under(other)) == sources.has(other) }

  under + beside
}

pub fn Stemma.after(self, move: Move) -> Stemma {
  claim match move.place {
    :under(source) => result.is_rehung(self, move.book, source)
    :beside(sibling) => result.is_joined(self, move.book, sibling, @next_lost())
  }

  // No move loses a manuscript, or makes one up.
  claim result.has_survivors_of(self)

  var next = copy self
  match move.place {
    :under(source) => next.move(move.book, source)
    :beside(sibling) => {
      shared = @next_lost()

      // allow(slow-guard): The tree is small.
      next.insert_above(shared, sibling)
      next.move(move.book, shared)
    }
  }

  next
}

// The two are copies of a new lost book, which has the sibling's old source. Nothing else is new.
pub spec fn Stemma.is_joined(
  self,
  before: Stemma,
  book: Book,
  sibling: Book,
  shared: Book,
) -> Bool {
  shared is :lost(_)
    and not before.has(shared)
    and @second_links == before.second_links
    and @links.has(Link { book, source: shared })
    and @links.has(Link { book: sibling, source: shared })
    and (every link in before.links {
      if link.book == sibling {
        @links.has(Link { book: shared, source: link.source })
      } else {
        link.book == book or @links.has(link)
      }
    })
    and every link in @links { link.book == shared or before.has(link.book) }
}
