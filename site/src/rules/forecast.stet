// What giving a book another source would do to the count, for every choice at once.
//
// Weighing each of those trees would be too slow for a drag. Instead the branch is cut off once,
// and each choice is a way of joining it on again.
import ./cut { CutPassage, cut_above }
import ./evidence { Evidence }
import ./stemma { Book, Numbered, Place, Stemma }

// The passages that would need one change fewer after a choice, and one more. This comes from the
// shortcut, so unlike a `Shift` it isn't proved. The tests compare the two.
pub type Forecast { pub readonly gained: List<Size> = [], pub readonly lost: List<Size> = [] }

// The count afterward, less the count now.
pub fn Forecast.difference(self) -> Int { @lost.size - @gained.size }

// Every place that a book could be moved to.
pub fn forecast_moves(evidence: Evidence, stemma: Stemma, book: Book) -> List<(Place, Forecast)> {
  forecast_moves_to(evidence, book, stemma.places_for(book))
}

pub fn forecast_moves_to(
  evidence: Evidence,
  book: Book,
  places: [Place],
) -> List<(Place, Forecast)> {
  tree = evidence.tree
  top = tree.number_of(book)
  found = forecast_joins(evidence, top, places.map(place => Join {
    at: tree.number_of(place.book()),
    is_beside: place is :beside(_),
    second: tree.seconds[top],
  }))

  List.filled_by(places.size, at => (places[at], found[at]))
}

// Every second source that a book could be given, in place of any that it has. The best is first.
pub fn forecast_second_sources(
  evidence: Evidence,
  stemma: Stemma,
  book: Book,
) -> List<(Book, Forecast)> {
  tree = evidence.tree
  (top, sources) = (tree.number_of(book), stemma.second_sources_for(book))
  joins = sources.map(source => Join { at: tree.sources[top], second: tree.number_of(source) })
  found = forecast_joins(evidence, top, joins)
  var offers = List.filled_by(sources.size, at => (sources[at], found[at]))
  offers.sort_by(((_, forecast)) => forecast.difference())
  offers
}

// Where a book hangs from the tree, by the numbers of the books.
data Join { at: Size, is_beside: Bool = false, second: Size? }

fn Join.fits(self, tree: Numbered, way: CutPassage) -> Bool {
  if @second is some(second) and way.fits_under(second) { return true }
  if @is_beside { way.fits_beside(@at, tree.sources[@at]) } else { way.fits_under(@at) }
}

fn forecast_joins(evidence: Evidence, top: Size, joins: [Join]) -> List<Forecast> {
  tree = evidence.tree
  cut = cut_above(evidence, top)
  now = Join { at: tree.sources[top], second: tree.seconds[top] }
  var found = List.filled(joins.size, Forecast {})
  for passage in evidence.passages_where(at => evidence.explanations[at].changes > 0) {
    here = evidence.collation.passages[passage]
    if not cut.may_agree(here) { continue }
    ways = cut.best_ways(here)
    fits_now = ways.any(way => now.fits(tree, way))
    for number, join in joins {
      fits = ways.any(way => join.fits(tree, way))
      if fits and not fits_now { found[number].gained.push(passage) }
      if fits_now and not fits { found[number].lost.push(passage) }
    }
  }

  found
}
