// What books are called.
part of stemma

// A lost book may share this with a manuscript. `Numbered.bare_name_of` tells the two apart.
pub fn Book.name(self) -> Text {
  match self {
    :archetype => "Ω"
    :lost(name) | :surviving(name) => name
  }
}

// What the page and the findings call a book. It's bare of the marks of direction that a sentence
// on the screen may need, so it can go in a file.
pub fn Numbered.bare_name_of(self, book: Book) -> Text {
  claim if not @books.has(:surviving(book.name())) { result == book.name() }

  // A manuscript goes by its own name, and no lost book can be mistaken for one.
  claim if book is :surviving(own) { result == own } else { not @books.has(:surviving(result)) }

  var name = book.name()
  while book is not :surviving(_) and @books.has(:surviving(name)) { name.add(" (lost)") }
  name
}

// Gives "Hereford from γ".
pub fn Numbered.bare_link_name(self, borrower: Size) -> Text {
  second = @seconds[borrower] else panic("it has a second source")
  "{@bare_name_of(@books[borrower])} from {@bare_name_of(@books[second])}"
}

const greek_letters = "α β γ δ ε ζ η θ ι κ λ μ ν ξ π ρ σ τ υ φ χ ψ"

// Editors call lost books by Greek letters. This takes the first that's free, and then α2, β2…
pub fn Stemma.next_lost(self) -> Book {
  claim result is :lost(_) and not @has(result)

  var round = 1
  loop {
    for letter in greek_letters.split(' ') {
      name = if round == 1 { "{letter}" } else { "{letter}{round}" }
      if not @has(:lost(name)) and not @has(:surviving(name)) { return :lost(name) }
    }

    round += 1
  }
}
