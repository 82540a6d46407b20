// What giving a book another source would do to the count, for every choice at once.
//
// Weighing each of those trees would be too slow for a drag. Instead the branch is cut off, and the
// two parts are explained apart. Joining them again costs nothing more if both ends of the join can
// have the same wording, and one change otherwise.
//
// Where other books have second sources, that's done for each way of settling which source they
// follow. Only the ways that need the fewest changes matter, since a join costs at most one.
import ./evidence { Evidence, columns_of, readings_in }
import ./parsimony { Explanation, explain }
import ./sankoff { is_tree }
import ./stemma { Book, Numbered, Place, Stemma }

// One passage of a plain tree, with a branch cut off. `top` has the wordings that suit the top of
// that branch, and `changes` is what the two parts need between them.
pub data Cut { sources: List<Size>, top: List<Size>, rest: Explanation, changes: Int }

fn Cut.fits_under(self, book: Size) -> Bool { @rest.steps[book].any(step => @top.has(step.to)) }

// A new lost book can side with either the book below it or the one above. If the one below follows
// its second source, that leaves the one above.
fn Cut.fits_beside(self, book: Size, first_source: Size) -> Bool {
  if @sources[book] != first_source { return @fits_under(first_source) }
  @rest.steps[book].any(step => @top.has(step.to) or @top.has(step.from))
}

// Each book's column of the table, for the branch alone and for the rest alone. Leaving out a
// book's readings has the same effect as leaving out the book.
type Halves { sources: List<Size>, branch: List<Size?>, rest: List<Size?> }
  claim is_tree(@sources) and @branch.size == @sources.size and @rest.size == @sources.size

fn halves(take sources: List<Size>, columns: [Size?], top: Size) -> Halves {
  proved require is_tree(sources) and columns.size == sources.size

  var is_in_branch = List<Bool>()
  var branch: List<Size?> = copy columns, rest: List<Size?> = copy columns
  for at, source in sources {
    is_in_branch.push(at == top or (at > 0 and is_in_branch[source]))
    if is_in_branch[at] { rest[at] = none } else { branch[at] = none }
  }

  Halves { sources, branch, rest }
}

// The halves of each plain tree that the other books' second sources allow.
pub type Parts { top: Size, trees: List<Halves> }

pub fn parts(evidence: Evidence, top: Size) -> Parts {
  tree = evidence.tree
  var trees: List<List<Size>> = [tree.sources]
  for at, second in tree.seconds {
    invariant every sources in trees { is_tree(sources) and sources.size == tree.sources.size }

    if at == top { continue }
    followed = second else continue
    trees += trees.map(sources => {
      var switched = copy sources
      switched[at] = followed
      switched
    })
  }

  columns = columns_of(evidence.collation.manuscripts, tree.books)
  Parts { top, trees: trees.map(sources => halves(sources, columns, top)) }
}

pub fn Parts.best_cuts(self, evidence: Evidence, passage: Size) -> List<Cut> {
  here = evidence.collation.passages[passage]
  wordings = max(here.wordings.size, 1)
  var cuts = @trees.map(two => {
    branch = explain(two.sources, readings_in(here, two.branch), wordings)
    rest = explain(two.sources, readings_in(here, two.rest), wordings)
    changes = branch.changes + rest.changes
    Cut { sources: two.sources, top: branch.wordings_of(@top), rest, changes }
  })

  fewest = cuts.map(cut => cut.changes).min()
  cuts.retain(cut => cut.changes == fewest)
  cuts
}

// Where a book hangs from the tree, by the numbers of the books.
data Join { at: Size, is_beside: Bool = false, second: Size? }

fn Join.fits(self, tree: Numbered, cut: Cut) -> Bool {
  if @second is some(second) and cut.fits_under(second) { return true }
  if @is_beside { cut.fits_beside(@at, tree.sources[@at]) } else { cut.fits_under(@at) }
}

// The passages that would need one change fewer with a join, and one more.
data Effect { gained: List<Size> = [], lost: List<Size> = [] }

fn effects(evidence: Evidence, top: Size, joins: [Join]) -> List<Effect> {
  tree = evidence.tree
  two = parts(evidence, top)
  now = Join { at: tree.sources[top], second: tree.seconds[top] }
  var found = List.filled(joins.size, Effect {})
  for passage in evidence.passages_where(at => evidence.explanations[at].changes > 0) {
    cuts = two.best_cuts(evidence, passage)
    fits_now = cuts.any(cut => now.fits(tree, cut))
    for number, join in joins {
      fits = cuts.any(cut => join.fits(tree, cut))
      if fits and not fits_now { found[number].gained.push(passage) }
      if fits_now and not fits { found[number].lost.push(passage) }
    }
  }

  found
}

// The passages that would need one change fewer with the branch at this place, and one more.
pub data Prospect { place: Place, gained: List<Size>, lost: List<Size> }

// The count after the move, less the count now.
pub fn Prospect.difference(self) -> Int { @lost.size - @gained.size }

pub fn prospects(evidence: Evidence, stemma: Stemma, book: Book) -> List<Prospect> {
  tree = evidence.tree
  (top, places) = (tree.number_of(book), stemma.places_for(book))
  found = effects(evidence, top, places.map(place => Join {
    at: tree.number_of(place.book()),
    is_beside: place is :beside(_),
    second: tree.seconds[top],
  }))

  List.filled_by(places.size, at => Prospect {
    place: places[at],
    gained: found[at].gained,
    lost: found[at].lost,
  })
}

// `difference` is the count with this second source, in place of any other, less the count now.
pub data Offer { source: Book, difference: Int }

// Every second source that a book could be given, the best first.
pub fn offers(evidence: Evidence, stemma: Stemma, book: Book) -> List<Offer> {
  tree = evidence.tree
  (top, sources) = (tree.number_of(book), stemma.second_sources_for(book))
  joins = sources.map(source => Join { at: tree.sources[top], second: tree.number_of(source) })
  found = effects(evidence, top, joins)
  List
    .filled_by(sources.size, at => Offer {
      source: sources[at],
      difference: found[at].lost.size - found[at].gained.size,
    })
    .sorted_by(offer => offer.difference)
}
