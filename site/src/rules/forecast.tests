import ./evidence { weigh }
import ./helpers { Tradition }
import ./stemma { Move }

test "every forecast is what weighing the moved tree gives" (tradition: Tradition) {
  (passages, stemma) = (tradition.collation(), tradition.stemma())
  now = weigh(passages, stemma)
  for link in stemma.links {
    for prospect in prospects(now, stemma, link.book) {
      moved = stemma.after(Move { book: link.book, place: prospect.place })
      expect now.changes() + prospect.difference == weigh(passages, moved).changes()
    }
  }
}
