import ./collation { Collation }
import ./evidence { shift, weigh }
import ./helpers { MixedTradition, Tradition }
import ./stemma { Move, Stemma }

test "every forecast is what weighing the moved tree gives" (tradition: Tradition) {
  expect_true_forecasts(tradition.collation(), tradition.stemma())
}

test "a forecast allows for every second source" (mixed: MixedTradition) {
  set_time_limit(3m)
  expect_true_forecasts(mixed.collation(), mixed.stemma())
}

fn expect_true_forecasts(passages: Collation, stemma: Stemma) {
  now = weigh(passages, stemma)
  for link in stemma.links {
    found = forecast_moves(now, stemma, link.book)
    expect found.map(((place, _)) => place) == stemma.places_for(link.book)
    for (place, forecast) in found {
      moved = stemma.after(Move { book: link.book, place })
      proved = shift(now, weigh(passages, moved))
      expect now.changes() + forecast.difference() == proved.after
      expect forecast.gained == proved.gained and forecast.lost == proved.lost
    }
  }
}

// The strip shows −1 on each passage that a drop would gain, and +1 on each that it would lose.
test "a move changes no passage's count by more than one" (tradition: Tradition) {
  (passages, stemma) = (tradition.collation(), tradition.stemma())
  now = weigh(passages, stemma)
  for link in stemma.links {
    for place in stemma.places_for(link.book) {
      moved = weigh(passages, stemma.after(Move { book: link.book, place }))
      for at, explanation in moved.explanations {
        expect (explanation.changes - now.explanations[at].changes).abs() <= 1
      }
    }
  }
}

test "every second source is offered at its true cost, the best first" (mixed: MixedTradition) {
  set_time_limit(3m)
  passages = mixed.collation()
  for stemma in [mixed.plain.stemma(), mixed.stemma()] {
    now = weigh(passages, stemma)
    for book in stemma.books() {
      found = forecast_second_sources(now, stemma, book)
      expect Set.of(found.map(((source, _)) => source)) == Set.of(stemma.second_sources_for(book))
      expect found == found.sorted_by(((_, it)) => it.difference())
      for (source, forecast) in found {
        var drawn = copy stemma
        drawn.set_second_source(book, source)
        expect now.changes() + forecast.difference() == weigh(passages, drawn).changes()
      }
    }
  }
}
