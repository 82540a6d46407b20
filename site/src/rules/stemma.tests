import json
import ./helpers { book, tree, written }

test "a branch moves with its copies, even under a book that came later" {
  moved = tree("Ω>A A>B Ω>C").after(Move { book: book("A"), place: :under(book("C")) })
  expect written(moved) == "Ω>C C>A A>B"
}

test "a move beside a book gives the two a new lost source" {
  moved = tree("Ω>α α>A α>B Ω>C").after(Move { book: book("C"), place: :beside(book("A")) })
  expect written(moved) == "Ω>α α>β β>A α>B β>C"
}

test "a branch can't go inside itself or where it is, and the archetype can't go anywhere" {
  stemma = tree("Ω>A A>B Ω>C")
  expect stemma.places_for(book("A")) == [:under(book("C")), :beside(book("C"))]
  expect stemma.places_for(:archetype).is_empty()
}

test "a removed book leaves its copies to its source" {
  var stemma = tree("Ω>A A>α α>B α>C")
  stemma.remove(book("α"))
  expect written(stemma) == "Ω>A A>B A>C"
}

test "tidying removes the lost books that explain nothing, and those that this leaves idle" {
  var stemma = tree("Ω>α α>β α>A Ω>γ γ>δ δ>B δ>C")
  stemma.remove_idle()
  expect written(stemma) == "Ω>A Ω>δ δ>B δ>C"
}

test "a tree is fitted to a table with other manuscripts" {
  expect written(tree("Ω>α α>A A>B α>C").fitted(["B", "C", "D"])) == "Ω>α α>B α>C Ω>D"
}

test "when a manuscript and its source both go, its copies pass to the book above them" {
  expect written(tree("Ω>α α>A A>B B>β β>C B>D").fitted(["C", "D"])) == "Ω>α α>β β>C α>D"
}

test "a lost book never takes a name that's in use" {
  var stemma = Stemma()
  stemma.add(:surviving("α"), :archetype)
  expect stemma.next_lost() == :lost("β")
  for _ in 0..21 { stemma.add(stemma.next_lost(), :archetype) }
  expect stemma.next_lost() == :lost("α2")
}

test "a saved tree with a loop or a repeated book is refused" {
  saved = json.encode(tree("Ω>A A>B"))
  expect json.try_decode<Stemma>(saved) == tree("Ω>A A>B")
  expect json.try_decode<Stemma>(saved.replace(`"archetype"`, `{"surviving":"B"}`)) is none
  expect json.try_decode<Stemma>(saved.replace(`"B"`, `"A"`)) is none
}

test "every move that's offered can be made, and loses no book" (picks: List<(u8, u8)>) {
  var stemma = tree("Ω>A A>B Ω>C Ω>D")
  for (which, to) in picks[..min(picks.size, 8)] {
    moved = stemma.links[Int(which) % stemma.links.size].book
    places = stemma.places_for(moved)
    if places.is_empty() { continue }
    next = stemma.after(Move { book: moved, place: places[Int(to) % places.size] })
    expect next.source_of(moved) != stemma.source_of(moved)
    expect Set.of(next.branch(moved)) == Set.of(stemma.branch(moved))
    expect stemma.links.all(link => next.has(link.book))
    stemma = next
  }
}
