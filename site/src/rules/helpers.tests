import ./stemma { Book, Stemma }

// In these tests, a book with a name in capitals survives.
pub fn book(name: Str) -> Book {
  if name == "Ω" { return :archetype }
  if name[0] is 'A'..='Z' { :surviving(name) } else { :lost(name) }
}

// Reads links such as "Ω>α α>A", where each source comes before its copy.
pub fn tree(links: Str) -> Stemma {
  var stemma = Stemma()
  for link in links.words() {
    (source, some(name)) = link.cut('>') else panic("a link has a >")
    stemma.add(book(name), book(source))
  }

  stemma
}

pub fn written(stemma: Stemma) -> Text {
  stemma.links.map(link => "{link.source.name()}>{link.book.name()}").join(" ")
}
