import ./evidence { shift, weigh }
import ./helpers { Tradition }
import ./stemma { Move }

test "every forecast is what weighing the moved tree gives" (tradition: Tradition) {
  (passages, stemma) = (tradition.collation(), tradition.stemma())
  now = weigh(passages, stemma)
  for link in stemma.links {
    found = prospects(now, stemma, link.book)
    expect found.map(it => it.place) == stemma.places_for(link.book)
    for prospect in found {
      moved = stemma.after(Move { book: link.book, place: prospect.place })
      effect = shift(now, weigh(passages, moved))
      expect now.changes() + prospect.difference() == effect.after
      expect prospect.gained == effect.gained and prospect.lost == effect.lost
    }
  }
}

// The strip shows −1 on each passage that a drop would gain, and +1 on each that it would lose.
test "a move changes no passage's count by more than one" (tradition: Tradition) {
  (passages, stemma) = (tradition.collation(), tradition.stemma())
  now = weigh(passages, stemma)
  for link in stemma.links {
    for place in stemma.places_for(link.book) {
      moved = weigh(passages, stemma.after(Move { book: link.book, place }))
      for at, explanation in moved.explanations {
        expect (explanation.changes - now.explanations[at].changes).abs() <= 1
      }
    }
  }
}
