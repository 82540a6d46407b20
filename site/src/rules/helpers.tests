import ./collation { Collation, Passage }
import ./stemma { Book, Move, Stemma }

// In these tests, a book survives if its name is in capitals, or in Hebrew or Arabic.
pub fn book(name: Str) -> Book {
  if name == "Ω" { return :archetype }
  if name.chars.list()[0] is 'A'..='Z' | '\u{590}'..='\u{6ff}' {
    :surviving(name)
  } else {
    :lost(name)
  }
}

pub const two_families = "Ω>α α>A α>B Ω>β β>C β>D"

// Reads links such as "Ω>α α>A", where each source comes before its copy. "B~A" makes B the second
// source of A.
pub fn tree(links: Str) -> Stemma {
  var stemma = Stemma()
  for link in links.words() {
    if link.cut('~') is (second, some(borrower)) {
      stemma.set_second_source(book(borrower), book(second))
      continue
    }

    (source, some(name)) = link.cut('>') else panic("a link has a >")
    stemma.add(book(name), book(source))
  }

  stemma
}

pub fn written(stemma: Stemma) -> Text {
  firsts = stemma.links.map(link => "{link.source.name()}>{link.book.name()}")
  seconds = stemma.second_links.map(link => "{link.source.name()}~{link.book.name()}")
  (firsts + seconds).join(" ")
}

// Each passage is a word with a letter for each manuscript, from A on. A ? is a gap.
pub fn table(passages: Str) -> Collation {
  rows = passages.words().list()
  Collation {
    manuscripts: List.filled_by(rows[0].size, at => "{Char(u8('A') + u8(at))}"),
    passages: rows.map(row => Passage(row, List.filled_by(row.size, at => "{Char(row[at])}"))),
  }
}

pub type Mark = x | y | z | gap

// A tree of five manuscripts, in any shape and with lost books anywhere, and a table for it.
pub data Tradition { moves: [(u8, u8); 5], passages: [[Mark; 5]; 6] }

pub fn Tradition.stemma(self) -> Stemma {
  var stemma = tree("Ω>A Ω>B Ω>C Ω>D Ω>E")
  for (which, to) in @moves {
    moved = stemma.links[Int(which) % stemma.links.size].book
    places = stemma.places_for(moved)
    if places.is_empty() { continue }
    stemma = stemma.after(Move { book: moved, place: places[Int(to) % places.size] })
  }

  stemma
}

// Each passage's cells, with a separator between them.
fn Tradition.rows(self, separator: Str, gap: Str) -> List<Text> {
  @passages.map(row => row.map(mark => if mark is :gap { gap } else { mark.name }).join(separator))
}

pub fn Tradition.collation(self) -> Collation { table(@rows("", "?").join(" ")) }

// Its table as CSV, with the same thing written in every gap.
pub fn Tradition.table_text(self, gap: Str = "?") -> Text {
  var text = "Passage,A,B,C,D,E"
  for at, row in @rows(",", gap) { text.add("\n{at},{row}") }
  text
}

// A tradition in which up to four books have a second source.
pub data MixedTradition { plain: Tradition, seconds: [(u8, u8); 4] }

pub fn MixedTradition.stemma(self) -> Stemma {
  var stemma = @plain.stemma()
  for at, (which, to) in @seconds {
    // Generated numbers are often equal, so `at` spreads them over the books.
    borrower = copy stemma.links[(Int(which) + at) % stemma.links.size].book
    choices = stemma.second_sources_for(borrower)
    if choices.is_empty() { continue }
    stemma.set_second_source(borrower, choices[Int(to) % choices.size])
  }

  stemma
}

pub fn MixedTradition.collation(self) -> Collation { @plain.collation() }
