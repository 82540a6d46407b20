// The family tree: which book was copied from which. It holds names only, so no change to it can
// touch a reading.
import json { Json }
import ./descent { descendants, has_loop, is_loop_free }

part proofs/stemma

// The archetype is the lost book at the top, from which all the others descend.
pub type Book = archetype | lost(Text) | surviving(Text)
pub Book is Json

// A lost book may share this with a manuscript. `Numbered.bare_name_of` tells the two apart.
pub fn Book.name(self) -> Text {
  match self {
    :archetype => "Ω"
    :lost(name) | :surviving(name) => name
  }
}

pub data Link { book: Book, source: Book }
pub Link is Json

pub const most_second_links = 4

// In `links`, each book has its first source, and comes after it. So nothing hangs loose.
pub type Stemma { pub readonly links: List<Link> = [], pub readonly second_links: List<Link> = [] }
  // allow(slow-guard): A tradition has tens of books, or at most hundreds.
  claim every at, link in @links {
    link.book is not :archetype and every earlier in 0..at { @links[earlier].book != link.book }
  }
  // allow(slow-guard): The same.
  claim every at, link in @links {
    link.source is :archetype or any earlier in 0..at { @links[earlier].book == link.source }
  }
  claim @second_links.size <= most_second_links
  // allow(slow-guard): There are at most four.
  claim every at, second in @second_links {
    every earlier in 0..at { @second_links[earlier].book != second.book }
  }
  // allow(slow-guard): The same.
  claim every second in @second_links {
    (any link in @links { link.book == second.book })
      and (second.source is :archetype or any link in @links { link.book == second.source })
      and not @links.has(second)
  }
  // Second sources make no loop. First sources alone can't, because of their order.
  claim @second_links.is_empty() or is_loop_free(@links + @second_links)
  // This says the same, in a way that a saved tree can be tested for.
  // allow(slow-guard): The same.
  claim @second_links.is_empty() or not has_loop(@links, @second_links)

pub Stemma is Json

// No book descends from itself, through any mix of first and second sources.
pub proof fn never_loops(stemma: Stemma) {
  claim is_loop_free(stemma.links + stemma.second_links)

  descent.order_makes_no_loop(stemma.links)
}

pub fn Stemma.new() -> Stemma { Stemma {} }

pub fn Stemma.has(self, book: Book) -> Bool {
  book is :archetype or @links.any(link => link.book == book)
}

// Whether its surviving books are just these manuscripts.
pub fn Stemma.fits(self, names: [Text]) -> Bool {
  claim result == every name: Text { @has(:surviving(name)) == names.has(name) }

  names.all(name => @has(:surviving(name)))
    and @links.all(link => link.book is not :surviving(_) or names.has(link.book.name()))
}

pub spec fn Stemma.has_survivors_of(self, other: Stemma) -> Bool {
  every name: Text { @has(:surviving(name)) == other.has(:surviving(name)) }
}

pub fn Stemma.source_of(self, book: Book) -> Book? {
  claim every source: Book { (result == source) == @links.has(Link { book, source }) }

  (try @links.first_where(link => link.book == book)).source
}

pub fn Stemma.second_source_of(self, book: Book) -> Book? {
  claim every source: Book {
    (result == source) == @second_links.has(Link { book, source })
  }

  (try @second_links.first_where(link => link.book == book)).source
}

// The archetype, and then the others in the order of their links.
pub fn Stemma.books(self) -> List<Book> {
  claim every book: Book { result.has(book) == @has(book) }
  claim result.size == @links.size + 1 and result[0] is :archetype
  claim every at, link in @links { result[at + 1] == link.book }

  [Book.archetype] + @links.map(link => link.book)
}

pub fn Stemma.copies_of(self, source: Book) -> List<Book> {
  @links.filter(link => link.source == source).map(link => link.book)
}

// The tree in the form that mixture.stet takes, where a book is known by its position in `books`.
// A book comes after both its sources, so drawing a second one may renumber them. `as_drawn` has
// the numbers in the order of the links, which it leaves alone.
pub type Numbered {
  pub readonly books: List<Book>,
  pub readonly sources: List<Size>,
  pub readonly seconds: List<Size?>,
  pub readonly as_drawn: List<Size>,
}
  claim is_numbered(@books, @sources, @seconds)
  claim every number in @as_drawn { number < @books.size }

fn is_numbered(books: [Book], sources: [Size], seconds: [Size?]) -> Bool {
  books.size == sources.size
    and seconds.size == sources.size
    and sources.first() == 0
    and (every at in 1..sources.size { sources[at] < at })
    and every at, second in seconds { second is none or (second else 0) < at }
}

pub fn Numbered.number_of(self, book: Book) -> Size {
  @books.find(book) else panic("the book is in the tree")
}

// What the page and the findings call a book. It's bare of the marks of direction that a sentence
// on the screen may need, so it can go in a file.
pub fn Numbered.bare_name_of(self, book: Book) -> Text {
  claim if not @books.has(:surviving(book.name())) { result == book.name() }

  // A manuscript goes by its own name, and no lost book can be mistaken for one.
  claim if book is :surviving(own) { result == own } else { not @books.has(:surviving(result)) }

  var name = book.name()
  while book is not :surviving(_) and @books.has(:surviving(name)) { name.add(" (lost)") }
  name
}

// The books, as they're drawn and listed.
pub fn Numbered.in_order(self) -> List<Book> { @as_drawn.map(at => @books[at]) }

// The books that have a second source, as they're drawn.
pub fn Numbered.borrowers(self) -> List<Size> { @as_drawn.filter(at => @seconds[at] is not none) }

// Gives "Hereford from γ".
pub fn Numbered.bare_link_name(self, borrower: Size) -> Text {
  second = @seconds[borrower] else panic("it has a second source")
  "{@bare_name_of(@books[borrower])} from {@bare_name_of(@books[second])}"
}

pub fn Stemma.numbered(self) -> Numbered {
  claim result.books.size == @links.size + 1 and result.books[0] is :archetype
  claim every link in @links { result.books.has(link.book) }
  claim every at in 1..result.books.size {
    book = result.books[at]
    @links.has(Link { book, source: result.books[result.sources[at]] })
      and @second_source_of(book) == result.seconds[at].map(second => result.books[second])
  }

  // The books that are drawn and listed are just the tree's, in its own order, and each hangs from
  // its own first source. None that's counted is left out.
  claim result.in_order() == @books()
  claim result.as_drawn.size == @links.size + 1 and result.as_drawn[0] == 0
  claim every at, link in @links {
    number = result.as_drawn[at + 1]
    result.books[number] == link.book and result.books[result.sources[number]] == link.source
  }

  claim every number in 0..result.books.size { result.as_drawn.has(number) }

  var books: List<Book> = [:archetype], sources: List<Size> = [0], seconds: List<Size?> = [none]
  var waiting = copy @links
  while not waiting.is_empty() {
    invariant books.size + waiting.size == @links.size + 1
    invariant is_numbered(books, sources, seconds) and books[0] is :archetype
    invariant books.all_distinct(book => book) and waiting.all_distinct(link => link.book)
    invariant every link in waiting { @links.has(link) and not books.has(link.book) }
    invariant every link in @links { waiting.has(link) or books.has(link.book) }
    invariant every at in 1..books.size {
      @links.has(Link { book: books[at], source: books[sources[at]] })
        and @second_source_of(books[at]) == seconds[at].map(second => books[second])
    }

    proof some_link_is_ready(self, waiting, books)
    next = waiting.find_where(link => @has_sources_in(link, books)) else panic("there's no loop")
    link = waiting.remove(next)
    sources.push(books.find(link.source) else panic("its sources are numbered"))
    seconds.push(
      if @second_source_of(link.book) is some(second) { books.find(second) } else { none }
    )
    books.push(link.book)
  }

  as_drawn = @books().map(book => Size(books.find(book) else panic("every book is numbered")))
  Numbered { books, sources, seconds, as_drawn }
}

fn Stemma.has_sources_in(self, link: Link, books: [Book]) -> Bool {
  books.has(link.source) and books.has(@second_source_of(link.book) else link.source)
}

// A book, and all that descends from it through any mix of first and second sources.
pub fn Stemma.descendants(self, top: Book) -> List<Book> {
  descendants(@links + @second_links, top)
}

// A book, and all that descends from it through first sources alone.
pub fn Stemma.branch(self, top: Book) -> List<Book> {
  claim result.has(top) and result.has(:archetype) == (top is :archetype)
  claim every link in @links {
    result.has(link.book) == (link.book == top or result.has(link.source))
  }

  var books: List<Book> = [top]
  for done, link in @links {
    invariant every book in books {
      book == top or any at in 0..done { @links[at].book == book }
    }

    if books.has(link.source) { books.push(link.book) }
  }

  books
}

pub fn Stemma.add(edit self, book: Book, source: Book) {
  require @has(source) and not @has(book)
  claim @links == old @links + [Link { book, source }]
  claim @second_links == old @second_links

  proof never_loops(self)
  spec before = @links + @second_links
  @links.push(Link { book, source })
  proof descent.new_link_makes_no_loop(before, @links + @second_links, Link { book, source }, [
    book,
  ])
}

// Whether a second source for this book would keep the tree within its limit.
pub fn Stemma.has_room_for(self, book: Book) -> Bool {
  @second_links.size < most_second_links or @second_links.any(link => link.book == book)
}

// All the books that could become this one's second source, in place of any that it has.
pub fn Stemma.second_sources_for(self, book: Book) -> List<Book> {
  claim every source: Book {
    result.has(source)
      == (@has(book)
        and book is not :archetype
        and @has_room_for(book)
        and @has(source)
        and not @descendants(book).has(source)
        and not @links.has(Link { book, source })
        and not @second_links.has(Link { book, source }))
  }

  first = @source_of(book) else return []
  if not @has_room_for(book) { return [] }
  (second, below) = (@second_source_of(book), @descendants(book))
  @books().filter(other => other != first and other != second and not below.has(other))
}

pub fn Stemma.set_second_source(edit self, book: Book, source: Book) {
  require @second_sources_for(book).has(source)
  claim @links == old @links
  claim every link: Link {
    @second_links.has(link)
      == if link.book == book { link.source == source } else { (old @second_links).has(link) }
  }

  proof never_loops(self)
  spec before = @links + @second_links
  spec below = @descendants(book)
  @drop_second_source(book)
  @second_links.push(Link { book, source })
  proof descent.new_link_makes_no_loop(before, @links + @second_links, Link { book, source }, below)
}

pub fn Stemma.drop_second_source(edit self, book: Book) {
  claim @links == old @links
  claim @second_links == (old @second_links).filter(link => link.book != book)

  proof never_loops(self)
  spec before = @links + @second_links
  @second_links.retain(link => link.book != book)
  proof descent.fewer_links_make_no_loop(before, @links + @second_links)
}

// Puts a new book between an old one and its source.
pub fn Stemma.insert_above(edit self, added: Book, book: Book) {
  require @has(book) and book is not :archetype and not @has(added)
  claim @links.size == old @links.size + 1 and @second_links == old @second_links
  claim every link in @links { link.book == added or (old self).has(link.book) }
  claim every link in old @links {
    if link.book == book {
      @links.has(Link { book, source: added })
        and @links.has(Link { book: added, source: link.source })
    } else {
      @links.has(link)
    }
  }

  at = @links.find_where(link => link.book == book) else panic("the book is in the tree")
  source = @links[at].source
  proof never_loops(self)
  spec before = @links + @second_links
  spec split = @links[at]
  @links[at].source = added
  @links.insert(at, Link { book: added, source })
  proof descent.splitting_makes_no_loop(before, @links + @second_links, split, added)
}

// Takes a book out. Its source takes over its copies, and any book that borrowed from it.
pub fn Stemma.remove(edit self, book: Book) {
  require @has(book) and book is not :archetype
  claim @links.size == old @links.size - 1 and not @has(book)
  claim every link in @links { (old self).has(link.book) }
  claim every link in old @links {
    if link.book != book and link.source != book { @links.has(link) }
  }

  claim every own in old @links {
    every link in old @links {
      if own.book == book and link.source == book {
        @links.has(Link { book: link.book, source: own.source })
      }
    }
  }

  // Its own second source goes, and so does any that has become a first source too.
  claim every own in old @links {
    every link: Link {
      if own.book == book {
        @second_links.has(link)
          == (link.book != book
            and not @links.has(link)
            and any second in old @second_links { second.passed_up(own) == link })
      }
    }
  }

  at = @links.find_where(link => link.book == book) else panic("the book is in the tree")
  proof never_loops(self)
  spec before = @links + @second_links
  own = @links.remove(at)
  for edit link in @links {
    if link.source == book { link.source = own.source }
  }

  prove every link in old @links { link.book == book or @links.has(link.passed_up(own)) }
  passed = @second_links.map(link => link.passed_up(own))
  prove passed.all_distinct(link => link.book)
  @second_links = passed.filter(link => link.book != book and not @links.has(link))
  prove @second_links.all_distinct(link => link.book)
  proof descent.skipping_makes_no_loop(before, @links + @second_links, own)
}

// What a link becomes when the book of another is removed.
pub fn Link.passed_up(self, removed: Link) -> Link {
  claim result.book == @book
  claim result.source == if @source == removed.book { removed.source } else { @source }

  if @source == removed.book { Link { book: @book, source: removed.source } } else { self }
}

// Gives a book another first source. Its own copies go with it.
pub fn Stemma.move(edit self, book: Book, source: Book) {
  require @has(book) and @has(source) and not @descendants(book).has(source)
  require not @second_links.has(Link { book, source })
  claim every link in @links { (old self).has(link.book) }
  claim every link in old @links { @links.has(link.moved(book, source)) }
  claim @is_rehung(old self, book, source)

  // The branch goes last, so that it comes after its new source.
  branch = @branch(book)
  prove book is not :archetype by { all_descend_from_archetype(self, @links.size) }
  var moved = Stemma()
  for done, link in @links {
    invariant every at in 0..done { branch.has(@links[at].book) or moved.links.has(@links[at]) }

    // allow(slow-guard): The tree is small.
    if not branch.has(link.book) { moved.add(link.book, link.source) }
  }

  for link in @links {
    invariant every kept in moved.links { kept == Link { book, source } or @links.has(kept) }

    if branch.has(link.book) {
      // allow(slow-guard): The tree is small.
      moved.add(link.book, if link.book == book { source } else { link.source })
    }
  }

  proof never_loops(self)
  spec before = @links + @second_links
  spec below = @descendants(book)

  // No book is lost, so every second link still has both its ends.
  prove every link in @links { moved.links.has(link.moved(book, source)) }
  prove every link in @links {
    any kept in moved.links { kept.book == link.book }
  }

  @links = moved.links
  proof descent.new_link_makes_no_loop(before, @links + @second_links, Link { book, source }, below)
}

pub spec fn Link.moved(self, book: Book, source: Book) -> Link {
  if @book == book { Link { book, source } } else { self }
}

// The tree for a table that has these manuscripts. One that's new hangs from the archetype, and one
// that has gone leaves its copies and its borrowers to its source.
pub fn Stemma.fitted(self, names: [Text]) -> Stemma {
  claim every name in names { result.has(:surviving(name)) }
  claim result.fits(names)

  // The scholar's links are kept, wherever both of their books are.
  claim every link in @links {
    if stays(link.book, names) and stays(link.source, names) { result.links.has(link) }
  }

  // The copies of a manuscript that has gone pass to the nearest book above it that stays.
  claim every link in @links {
    if stays(link.book, names) {
      result.links.has(Link { book: link.book, source: heir_of(link.source, @links, names) })
    }
  }

  // So do its borrowers, unless that would give one the same source twice.
  claim every link: Link {
    result.second_links.has(link)
      == (stays(link.book, names)
        and not result.links.has(link)
        and any second in @second_links { second.inherited(@links, names) == link })
  }

  // Nothing is added but the new manuscripts, which hang from the archetype.
  claim every link in result.links {
    @has(link.book) or (link.book is :surviving(_) and link.source is :archetype)
  }

  var fitted = copy self
  for done, link in @links {
    invariant every kept in fitted.links {
      any at in 0..@links.size {
        @links[at].book == kept.book and (at >= done or stays(kept.book, names))
      }
    }

    invariant every at, each in @links {
      if at >= done or stays(each.book, names) {
        fitted.links.has(Link {
          book: each.book,
          source: heir_of(each.source, @links[..done], names),
        })
      }
    }

    invariant every kept in fitted.second_links {
      any second in @second_links { second.inherited(@links[..done], names) == kept }
    }

    invariant every second in @second_links {
      passed = second.inherited(@links[..done], names)
      not fitted.has(second.book) or fitted.links.has(passed) or fitted.second_links.has(passed)
    }

    // Taking out one more book only changes the heir of its own copies.
    prove every each in @links {
      heir_of(each.source, @links[..done + 1], names) == heir_of(
        if each.source == link.book and not stays(link.book, names) {
          link.source
        } else {
          each.source
        },
        @links[..done],
        names,
      )
    }

    prove every each in @links {
      (heir_of(each.source, @links[..done], names) == link.book) == (each.source == link.book)
    }

    prove every second in @second_links {
      before = second.inherited(@links[..done], names)
      second.inherited(@links[..done + 1], names)
        == if stays(link.book, names) {
          before
        } else {
          before.passed_up(link.inherited(@links[..done], names))
        }
    } by {
      one_more_goes(self, done, second.source, names)
    }

    if link.book is :surviving(name) and not names.has(name) { fitted.remove(link.book) }
  }

  for name in names {
    if not fitted.has(:surviving(name)) { fitted.add(:surviving(name), :archetype) }
  }

  fitted
}

pub spec fn stays(book: Book, names: [Text]) -> Bool {
  :surviving(name) = book else return true
  names.has(name)
}

pub spec fn Link.inherited(self, links: [Link], names: [Text]) -> Link {
  Link { book: @book, source: heir_of(@source, links, names) }
}

// The book itself if it stays, and otherwise the nearest above it that does.
pub spec fn heir_of(book: Book, links: [Link], names: [Text]) -> Book {
  claim result == book or any link in links { link.source == result }
  claim if stays(book, names) or every link in links { link.book != book } { result == book }

  last = links.last() else return book
  is_gone = last.book == book and not stays(book, names)
  heir_of(if is_gone { last.source } else { book }, links[..links.size - 1], names)
}

const greek_letters = "α β γ δ ε ζ η θ ι κ λ μ ν ξ π ρ σ τ υ φ χ ψ"

// Editors call lost books by Greek letters. This takes the first that's free, and then α2, β2…
pub fn Stemma.next_lost(self) -> Book {
  claim result is :lost(_) and not @has(result)

  var round = 1
  loop {
    for letter in greek_letters.split(' ') {
      name = if round == 1 { "{letter}" } else { "{letter}{round}" }
      if not @has(:lost(name)) and not @has(:surviving(name)) { return :lost(name) }
    }

    round += 1
  }
}

// Whether a book has a second source, or is one.
pub fn Stemma.is_mixed(self, book: Book) -> Bool {
  @second_links.any(link => link.book == book or link.source == book)
}

// A lost book with fewer than two copies and no part in a second link explains nothing, so the
// count is the same without it.
pub fn Stemma.is_idle(self, book: Book) -> Bool {
  book is :lost(_) and @copies_of(book).size < 2 and not @is_mixed(book)
}

pub fn Stemma.remove_idle(edit self) {
  claim @has_survivors_of(old self)
  claim every link in old @second_links { @has(link.book) and @has(link.source) }

  // Removing one can leave its source idle, so copies are tried before their sources. It can also
  // drop a second link, whose books are still spared.
  before = copy self
  for link in reverse before.links {
    // allow(slow-guard): The tree is small.
    if @is_idle(link.book) and not before.is_mixed(link.book) { @remove(link.book) }
  }
}

// Where a branch can be put: under another book, or beside it under a new lost book.
pub type Place = under(Book) | beside(Book)

pub fn Place.book(self) -> Book {
  match self {
    :under(book) | :beside(book) => book
  }
}

pub data Move { book: Book, place: Place }

// A book can go anywhere that makes no loop, except under its second source or beside the
// archetype. A new lost book hangs from the sibling's source, so the sibling itself may be one that
// borrows from the book.
pub spec fn Stemma.allows(self, move: Move) -> Bool {
  below = @descendants(move.book)
  @has(move.book) and move.book is not :archetype and match move.place {
    :under(source) => @has(source)
      and not below.has(source)
      and not @second_links.has(Link { book: move.book, source })
    :beside(sibling) => sibling != move.book
      and any link in @links { link.book == sibling and not below.has(link.source) }
  }
}

// All the places that would make a different tree.
pub fn Stemma.places_for(self, book: Book) -> List<Place> {
  claim every place: Place {
    result.has(place)
      == (@allows(Move { book, place })
        and not (place is :under(source) and @links.has(Link { book, source })))
  }

  source = @source_of(book) else return []
  (second, below) = (@second_source_of(book), @descendants(book))
  sources = @books().filter(other => other != source and other != second and not below.has(other))
  siblings = @links.filter(link => link.book != book and not below.has(link.source))
  under = sources.map(other => Place.under(other))
  beside = siblings.map(link => Place.beside(link.book))
  prove every other: Book { under.has(:under(other)) == sources.has(other) }

  under + beside
}

pub fn Stemma.after(self, move: Move) -> Stemma {
  claim match move.place {
    :under(source) => result.is_rehung(self, move.book, source)
    :beside(sibling) => result.is_joined(self, move.book, sibling, @next_lost())
  }

  // No move loses a manuscript, or makes one up.
  claim result.has_survivors_of(self)

  var next = copy self
  match move.place {
    :under(source) => next.move(move.book, source)
    :beside(sibling) => {
      shared = @next_lost()

      // allow(slow-guard): The tree is small.
      next.insert_above(shared, sibling)
      next.move(move.book, shared)
    }
  }

  next
}

// The book has this source. No book has come or gone, and no other link has changed.
pub spec fn Stemma.is_rehung(self, before: Stemma, book: Book, source: Book) -> Bool {
  @links.has(Link { book, source })
    and @second_links == before.second_links
    and (every link in before.links { link.book == book or @links.has(link) })
    and every link in @links { before.has(link.book) }
}

// The two are copies of a new lost book, which has the sibling's old source. Nothing else is new.
pub spec fn Stemma.is_joined(
  self,
  before: Stemma,
  book: Book,
  sibling: Book,
  shared: Book,
) -> Bool {
  shared is :lost(_)
    and not before.has(shared)
    and @second_links == before.second_links
    and @links.has(Link { book, source: shared })
    and @links.has(Link { book: sibling, source: shared })
    and (every link in before.links {
      if link.book == sibling {
        @links.has(Link { book: shared, source: link.source })
      } else {
        link.book == book or @links.has(link)
      }
    })
    and every link in @links { link.book == shared or before.has(link.book) }
}
