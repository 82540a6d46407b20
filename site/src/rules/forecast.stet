// What giving a book another source would do to the count, for every choice at once.
//
// Weighing each of those trees would be too slow for a drag. Instead the branch is cut off, and the
// two parts are explained apart. Joining them again costs nothing more if both ends of the join can
// have the same wording, and one change otherwise.
//
// Where other books have second sources, that's done for each way of settling which source they
// follow. Only the ways that need the fewest changes matter, since a join costs at most one.
import ./collation { Passage }
import ./evidence { Evidence, columns_of, readings_in }
import ./parsimony { Explanation, explain }
import ./sankoff { is_tree }
import ./stemma { Book, Numbered, Place, Stemma }

// One passage of a plain tree, with a branch cut off. `top` has the wordings that suit the top of
// that branch, `readings` is what survives in the rest, and `changes` is what the two parts need.
pub data Cut {
  sources: List<Size>,
  top: List<Size>,
  readings: List<Size?>,
  rest: Explanation,
  changes: Int,
}

// Whether a reading survives in the rest, in a book that descends from this one.
pub fn Cut.survives_below(self, book: Size) -> Bool {
  var books: List<Size> = [book]
  for at in book + 1..@sources.size {
    if not books.has(@sources[at]) { continue }
    if @readings[at] is not none { return true }
    books.push(at)
  }

  false
}

fn Cut.fits_under(self, book: Size) -> Bool {
  @top.any(wording => @rest.steps[book].gives(wording))
}

// A new lost book can side with either the book below it or the one above. If the one below follows
// its second source, that leaves the one above.
fn Cut.fits_beside(self, book: Size, first_source: Size) -> Bool {
  @fits_under(first_source) or (@sources[book] == first_source and @fits_under(book))
}

// A plain tree, and each book's column of the table.
type Half { sources: List<Size>, columns: List<Size?> }
  claim is_tree(@sources) and @columns.size == @sources.size

// The branch is numbered afresh, from its top. The rest keeps the tree's numbers, since leaving out
// a book's readings has the same effect as leaving out the book.
type Halves { branch: Half, rest: Half }

fn halves(take sources: List<Size>, columns: [Size?], top: Size) -> Halves {
  proved require is_tree(sources) and columns.size == sources.size

  var branch = Half { sources: [0], columns: [columns[top]] }
  var books: List<Size> = [top], rest: List<Size?> = copy columns
  rest[top] = none
  for at in top + 1..sources.size {
    invariant is_tree(branch.sources) and branch.sources.size == books.size

    source = books.find(sources[at]) else continue
    books.push(at)
    branch.sources.push(source)
    branch.columns.push(rest[at].take())
  }

  Halves { branch, rest: Half { sources, columns: rest } }
}

// The halves of each plain tree that the other books' second sources allow. `inside` has the
// table's columns that any of them puts in the branch, and `outside` those that any leaves out.
pub type Parts { trees: List<Halves>, inside: List<Size>, outside: List<Size> }

pub fn parts(evidence: Evidence, top: Size) -> Parts {
  tree = evidence.tree
  var trees: List<List<Size>> = [tree.sources]
  for at, second in tree.seconds {
    invariant every sources in trees { is_tree(sources) and sources.size == tree.sources.size }

    if at == top { continue }
    followed = second else continue
    trees += trees.map(sources => {
      var switched = copy sources
      switched[at] = followed
      switched
    })
  }

  columns = columns_of(evidence.collation.manuscripts, tree.books)
  halved = trees.map(sources => halves(sources, columns, top))
  inside = Set.of(halved.flat_map(two => two.branch.columns.filter_map(column => column)))
  outside = Set.of(halved.flat_map(two => two.rest.columns.filter_map(column => column)))
  Parts { trees: halved, inside: inside.keys(), outside: outside.keys() }
}

// Whether a wording may survive in both parts. If none does, which is usual where scribes spell in
// their own ways, one join costs as much as another, and there's no need to explain the parts.
pub fn Parts.may_agree(self, passage: Passage) -> Bool {
  @inside.any(one => @outside.any(other => one != other and passage.agrees(one, other)))
}

pub fn Parts.best_cuts(self, evidence: Evidence, passage: Size) -> List<Cut> {
  here = evidence.collation.passages[passage]
  wordings = max(here.wordings.size, 1)
  var cuts = @trees.map(two => {
    branch = explain(two.branch.sources, readings_in(here, two.branch.columns), wordings)
    readings = readings_in(here, two.rest.columns)
    rest = explain(two.rest.sources, readings, wordings)
    changes = branch.changes + rest.changes
    Cut { sources: two.rest.sources, top: branch.wordings_of(0), readings, rest, changes }
  })

  fewest = cuts.map(cut => cut.changes).min()
  cuts.retain(cut => cut.changes == fewest)
  cuts
}

// Where a book hangs from the tree, by the numbers of the books.
data Join { at: Size, is_beside: Bool = false, second: Size? }

fn Join.fits(self, tree: Numbered, cut: Cut) -> Bool {
  if @second is some(second) and cut.fits_under(second) { return true }
  if @is_beside { cut.fits_beside(@at, tree.sources[@at]) } else { cut.fits_under(@at) }
}

// The passages that would need one change fewer with a join, and one more.
data Effect { gained: List<Size> = [], lost: List<Size> = [] }

fn effects(evidence: Evidence, top: Size, joins: [Join]) -> List<Effect> {
  tree = evidence.tree
  two = parts(evidence, top)
  now = Join { at: tree.sources[top], second: tree.seconds[top] }
  var found = List.filled(joins.size, Effect {})
  for passage in evidence.passages_where(at => evidence.explanations[at].changes > 0) {
    if not two.may_agree(evidence.collation.passages[passage]) { continue }
    cuts = two.best_cuts(evidence, passage)
    fits_now = cuts.any(cut => now.fits(tree, cut))
    for number, join in joins {
      fits = cuts.any(cut => join.fits(tree, cut))
      if fits and not fits_now { found[number].gained.push(passage) }
      if fits_now and not fits { found[number].lost.push(passage) }
    }
  }

  found
}

// The passages that would need one change fewer with the branch at this place, and one more.
pub data Prospect { place: Place, gained: List<Size>, lost: List<Size> }

// The count after the move, less the count now.
pub fn Prospect.difference(self) -> Int { @lost.size - @gained.size }

pub fn prospects(evidence: Evidence, stemma: Stemma, book: Book) -> List<Prospect> {
  prospects_at(evidence, book, stemma.places_for(book))
}

pub fn prospects_at(evidence: Evidence, book: Book, places: [Place]) -> List<Prospect> {
  tree = evidence.tree
  top = tree.number_of(book)
  found = effects(evidence, top, places.map(place => Join {
    at: tree.number_of(place.book()),
    is_beside: place is :beside(_),
    second: tree.seconds[top],
  }))

  List.filled_by(places.size, at => Prospect {
    place: places[at],
    gained: found[at].gained,
    lost: found[at].lost,
  })
}

// `difference` is the count with this second source, in place of any other, less the count now.
pub data Offer { source: Book, difference: Int }

// Every second source that a book could be given, the best first.
pub fn offers(evidence: Evidence, stemma: Stemma, book: Book) -> List<Offer> {
  tree = evidence.tree
  (top, sources) = (tree.number_of(book), stemma.second_sources_for(book))
  joins = sources.map(source => Join { at: tree.sources[top], second: tree.number_of(source) })
  found = effects(evidence, top, joins)
  List
    .filled_by(sources.size, at => Offer {
      source: sources[at],
      difference: found[at].lost.size - found[at].gained.size,
    })
    .sorted_by(offer => offer.difference)
}
