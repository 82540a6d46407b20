// The books by number, for counting and drawing.
part of stemma

// The tree in the form that mixture.stet takes, where a book is known by its position in `books`.
// A book comes after both its sources, so drawing a second one may renumber them. `as_drawn` has
// the numbers in the order of the links, which it leaves alone.
pub type Numbered {
  pub readonly books: List<Book>,
  pub readonly sources: List<Size>,
  pub readonly seconds: List<Size?>,
  pub readonly as_drawn: List<Size>,
}
  claim is_numbered(@books, @sources, @seconds)
  claim every number in @as_drawn { number < @books.size }

fn is_numbered(books: [Book], sources: [Size], seconds: [Size?]) -> Bool {
  books.size == sources.size
    and seconds.size == sources.size
    and sources.first() == 0
    and (every at in 1..sources.size { sources[at] < at })
    and every at, second in seconds { second is none or (second else 0) < at }
}

pub fn Numbered.number_of(self, book: Book) -> Size {
  @books.find(book) else panic("the book is in the tree")
}

// The books, as they're drawn and listed.
pub fn Numbered.in_order(self) -> List<Book> { @as_drawn.map(at => @books[at]) }

// The books that have a second source, as they're drawn.
pub fn Numbered.borrowers(self) -> List<Size> { @as_drawn.filter(at => @seconds[at] is not none) }

pub fn Stemma.numbered(self) -> Numbered {
  claim result.books.size == @links.size + 1 and result.books[0] is :archetype
  claim every at in 1..result.books.size {
    book = result.books[at]
    @links.has(Link { book, source: result.books[result.sources[at]] })
      and @second_source_of(book) == result.seconds[at].map(second => result.books[second])
  }

  // The books that are drawn and listed are just the tree's, in its own order, and each hangs from
  // its own first source. None that's counted is left out.
  claim result.in_order() == @books()
  claim result.as_drawn.size == @links.size + 1 and result.as_drawn[0] == 0
  claim every at, link in @links {
    number = result.as_drawn[at + 1]
    result.books[number] == link.book and result.books[result.sources[number]] == link.source
  }

  claim every number in 0..result.books.size { result.as_drawn.has(number) }

  var books: List<Book> = [:archetype], sources: List<Size> = [0], seconds: List<Size?> = [none]
  var waiting = copy @links
  while not waiting.is_empty() {
    invariant books.size + waiting.size == @links.size + 1
    invariant is_numbered(books, sources, seconds) and books[0] is :archetype
    invariant books.all_distinct(book => book) and waiting.all_distinct(link => link.book)
    invariant every link in waiting { @links.has(link) and not books.has(link.book) }
    invariant every link in @links { waiting.has(link) or books.has(link.book) }
    invariant every at in 1..books.size {
      @links.has(Link { book: books[at], source: books[sources[at]] })
        and @second_source_of(books[at]) == seconds[at].map(second => books[second])
    }

    proof some_link_is_ready(self, waiting, books)
    next = waiting.find_where(link => @has_sources_in(link, books)) else panic("there's no loop")
    link = waiting.remove(next)
    sources.push(books.find(link.source) else panic("its sources are numbered"))
    seconds.push(
      if @second_source_of(link.book) is some(second) { books.find(second) } else { none }
    )
    books.push(link.book)
  }

  as_drawn = @books().map(book => Size(books.find(book) else panic("every book is numbered")))
  Numbered { books, sources, seconds, as_drawn }
}

fn Stemma.has_sources_in(self, link: Link, books: [Book]) -> Bool {
  books.has(link.source) and books.has(@second_source_of(link.book) else link.source)
}
