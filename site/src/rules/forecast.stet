// What giving a book another source would do to the count, for every choice at once.
//
// Weighing each of those trees would be too slow for a drag. Instead the branch is cut off once,
// and each choice is a way of joining it on again.
import ./cut { CutPassage, cut_above }
import ./evidence { Evidence }
import ./stemma { Book, Numbered, Place, Stemma }

// Where a book hangs from the tree, by the numbers of the books.
data Join { at: Size, is_beside: Bool = false, second: Size? }

fn Join.fits(self, tree: Numbered, way: CutPassage) -> Bool {
  if @second is some(second) and way.fits_under(second) { return true }
  if @is_beside { way.fits_beside(@at, tree.sources[@at]) } else { way.fits_under(@at) }
}

// The passages that would need one change fewer with a join, and one more.
data Effect { gained: List<Size> = [], lost: List<Size> = [] }

fn effects(evidence: Evidence, top: Size, joins: [Join]) -> List<Effect> {
  tree = evidence.tree
  cut = cut_above(evidence, top)
  now = Join { at: tree.sources[top], second: tree.seconds[top] }
  var found = List.filled(joins.size, Effect {})
  for passage in evidence.passages_where(at => evidence.explanations[at].changes > 0) {
    here = evidence.collation.passages[passage]
    if not cut.may_agree(here) { continue }
    ways = cut.best_ways(here)
    fits_now = ways.any(way => now.fits(tree, way))
    for number, join in joins {
      fits = ways.any(way => join.fits(tree, way))
      if fits and not fits_now { found[number].gained.push(passage) }
      if fits_now and not fits { found[number].lost.push(passage) }
    }
  }

  found
}

// The passages that would need one change fewer with the branch at this place, and one more.
pub data Prospect { place: Place, gained: List<Size>, lost: List<Size> }

// The count after the move, less the count now.
pub fn Prospect.difference(self) -> Int { @lost.size - @gained.size }

pub fn prospects(evidence: Evidence, stemma: Stemma, book: Book) -> List<Prospect> {
  prospects_at(evidence, book, stemma.places_for(book))
}

pub fn prospects_at(evidence: Evidence, book: Book, places: [Place]) -> List<Prospect> {
  tree = evidence.tree
  top = tree.number_of(book)
  found = effects(evidence, top, places.map(place => Join {
    at: tree.number_of(place.book()),
    is_beside: place is :beside(_),
    second: tree.seconds[top],
  }))

  List.filled_by(places.size, at => Prospect {
    place: places[at],
    gained: found[at].gained,
    lost: found[at].lost,
  })
}

// `difference` is the count with this second source, in place of any other, less the count now.
pub data Offer { source: Book, difference: Int }

// Every second source that a book could be given, the best first.
pub fn offers(evidence: Evidence, stemma: Stemma, book: Book) -> List<Offer> {
  tree = evidence.tree
  (top, sources) = (tree.number_of(book), stemma.second_sources_for(book))
  joins = sources.map(source => Join { at: tree.sources[top], second: tree.number_of(source) })
  found = effects(evidence, top, joins)
  List
    .filled_by(sources.size, at => Offer {
      source: sources[at],
      difference: found[at].lost.size - found[at].gained.size,
    })
    .sorted_by(offer => offer.difference)
}
