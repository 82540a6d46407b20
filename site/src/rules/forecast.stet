// What moving a branch would do to the count, for every place at once.
//
// Weighing each of those trees would be too slow for a drag. Instead the branch is cut off, and the
// two parts are explained apart. Joining them again costs nothing more if both ends of the join can
// have the same wording, and one change otherwise.
import ./evidence { Evidence, columns_of, readings_in }
import ./parsimony { Explanation, explain }
import ./stemma { Book, Place, Stemma }

// One passage, with a branch cut off. `top` has the wordings that suit the top of that branch.
pub data Cut { top: List<Size>, rest: Explanation }

pub fn Cut.fits_under(self, book: Size) -> Bool { @rest.steps[book].any(step => @top.has(step.to)) }

// A new lost book can side with either the book below it or the one above.
fn Cut.fits_beside(self, book: Size) -> Bool {
  @rest.steps[book].any(step => @top.has(step.to) or @top.has(step.from))
}

// Each book's column of the table, for the branch alone and for the rest alone. Leaving out a
// book's readings has the same effect as leaving out the book.
pub data Parts { top: Size, branch: List<Size?>, rest: List<Size?>, is_in_branch: List<Bool> }

pub fn parts(evidence: Evidence, top: Size) -> Parts {
  var is_in_branch = List<Bool>()
  for at, source in evidence.tree.sources {
    is_in_branch.push(at == top or (at > 0 and is_in_branch[source]))
  }

  var branch = columns_of(evidence.collation.manuscripts, evidence.tree.books)
  var rest = copy branch
  for at, is_inside in is_in_branch {
    if is_inside { rest[at] = none } else { branch[at] = none }
  }

  Parts { top, branch, rest, is_in_branch }
}

pub fn Parts.cut(self, evidence: Evidence, passage: Size) -> Cut {
  require @branch.size == evidence.tree.books.size and @rest.size == evidence.tree.books.size

  here = evidence.collation.passages[passage]
  (sources, wordings) = (evidence.tree.sources, max(here.wordings.size, 1))
  Cut {
    top: explain(sources, readings_in(here, @branch), wordings).wordings_of(@top),
    rest: explain(sources, readings_in(here, @rest), wordings),
  }
}

// The passages that would need one change fewer with the branch at this place, and one more.
pub data Prospect { place: Place, gained: List<Size>, lost: List<Size> }

// The count after the move, less the count now.
pub fn Prospect.difference(self) -> Int { @lost.size - @gained.size }

pub fn prospects(evidence: Evidence, stemma: Stemma, book: Book) -> List<Prospect> {
  tree = evidence.tree
  top = tree.number_of(book)
  two = parts(evidence, top)
  varying = evidence.passages_where(at => evidence.explanations[at].changes > 0)
  cuts = varying.map(passage => two.cut(evidence, passage))
  fits_now = cuts.map(cut => cut.fits_under(tree.sources[top]))
  stemma.places_for(book).map(place => {
    at = tree.number_of(place.book())
    var gained = List<Size>(), lost = List<Size>()
    for number, cut in cuts {
      fits = if place is :under(_) { cut.fits_under(at) } else { cut.fits_beside(at) }
      if fits and not fits_now[number] { gained.push(varying[number]) }
      if fits_now[number] and not fits { lost.push(varying[number]) }
    }

    Prospect { place, gained, lost }
  })
}
