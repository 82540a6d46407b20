// A tree with one branch cut off, and what each passage says on the two sides of the cut.
//
// The two halves are explained apart. Joining them again costs nothing more if both ends of the
// join can have the same wording, and one change otherwise. So one cut tells the cost of every
// join.
//
// Where other books have second sources, that's done for each way of settling which source they
// follow. Only the ways that need the fewest changes matter, since a join costs at most one.
import ./collation { Passage }
import ./evidence { Evidence, columns_of, readings_in }
import ./parsimony { Explanation, explain }
import ./sankoff { is_tree }

// The branch, or the rest of the tree. It has no second sources, and has each book's column of the
// table.
type Half { sources: List<Size>, columns: List<Size?> }
  claim is_tree(@sources) and @columns.size == @sources.size

// `ways` has the branch and the rest, for each way of settling the other books' second sources.
// `inside` has the table's columns that any way puts in the branch, and `outside` those that any
// leaves out.
pub type Cut { ways: List<(Half, Half)>, inside: List<Size>, outside: List<Size> }

pub fn cut_above(evidence: Evidence, top: Size) -> Cut {
  tree = evidence.tree
  var trees: List<List<Size>> = [tree.sources]
  for at, second in tree.seconds {
    invariant every sources in trees { is_tree(sources) and sources.size == tree.sources.size }

    if at == top { continue }
    followed = second else continue
    trees += trees.map(sources => {
      var switched = copy sources
      switched[at] = followed
      switched
    })
  }

  columns = columns_of(evidence.collation.manuscripts, tree.books)
  ways = trees.map(sources => branch_and_rest(sources, columns, top))
  inside = Set.of(ways.flat_map(((branch, _)) => branch.columns.filter_map(column => column)))
  outside = Set.of(ways.flat_map(((_, rest)) => rest.columns.filter_map(column => column)))
  Cut { ways, inside: inside.keys(), outside: outside.keys() }
}

// The branch is numbered afresh, from its top. The rest keeps the tree's numbers, since leaving out
// a book's readings has the same effect as leaving out the book.
fn branch_and_rest(take sources: List<Size>, columns: [Size?], top: Size) -> (Half, Half) {
  proved require is_tree(sources) and columns.size == sources.size

  var branch = Half { sources: [0], columns: [columns[top]] }
  var books: List<Size> = [top], rest: List<Size?> = copy columns
  rest[top] = none
  for at in top + 1..sources.size {
    invariant is_tree(branch.sources) and branch.sources.size == books.size

    source = books.find(sources[at]) else continue
    books.push(at)
    branch.sources.push(source)
    branch.columns.push(rest[at].take())
  }

  (branch, Half { sources, columns: rest })
}

// Whether a wording may survive in both halves. If none does, which is usual where scribes spell in
// their own ways, one join costs as much as another, and there's no need to explain the halves.
pub fn Cut.may_agree(self, passage: Passage) -> Bool {
  @inside.any(one => @outside.any(other => one != other and passage.agrees(one, other)))
}

// One passage, explained on each side of a cut. `top` has the wordings that suit the top of the
// branch, and `changes` is what the two halves need. The other fields are those of the rest.
pub type CutPassage {
  top: List<Size>,
  changes: Int,
  sources: List<Size>,
  readings: List<Size?>,
  rest: Explanation,
}

// The passage, in each of the ways that need the fewest changes.
pub fn Cut.best_ways(self, passage: Passage) -> List<CutPassage> {
  wordings = passage.choices()
  var found = @ways.map(((branch, rest)) => {
    of_branch = explain(branch.sources, readings_in(passage, branch.columns), wordings)
    readings = readings_in(passage, rest.columns)
    of_rest = explain(rest.sources, readings, wordings)
    (top, changes) = (of_branch.wordings_of(0), of_branch.changes + of_rest.changes)
    CutPassage { top, changes, sources: rest.sources, readings, rest: of_rest }
  })

  fewest = found.map(way => way.changes).min()
  found.retain(way => way.changes == fewest)
  found
}

// Whether the branch could be copied from this book with no change.
pub fn CutPassage.fits_under(self, book: Size) -> Bool {
  @top.any(wording => @rest.steps[book].gives(wording))
}

// A new lost book can side with either the book below it or the one above. If the one below follows
// its second source, that leaves the one above.
pub fn CutPassage.fits_beside(self, book: Size, first_source: Size) -> Bool {
  @fits_under(first_source) or (@sources[book] == first_source and @fits_under(book))
}

// Whether the rest of the tree gives this book just this wording.
pub fn CutPassage.is_certain_of(self, book: Size, wording: Size) -> Bool {
  @rest.steps[book].gives(wording) and @rest.wordings_of(book).size == 1
}

// Whether a reading survives in the rest, in a book that descends from this one.
pub fn CutPassage.survives_below(self, book: Size) -> Bool {
  var books: List<Size> = [book]
  for at in book + 1..@sources.size {
    if not books.has(@sources[at]) { continue }
    if @readings[at] is not none { return true }
    books.push(at)
  }

  false
}
