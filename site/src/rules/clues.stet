// Repeated coincidences, and what they suggest.
//
// A coincidence is a wording that a book shares with a distant one, and not with its own source, so
// that the tree has two scribes invent it. One is chance. When the same two books keep doing it,
// either one of them is in the wrong place, or its scribe had both in front of them.
import ./evidence { Evidence, Shift, shift, weigh }
import ./forecast { parts }
import ./stemma { Book, Move, Place, Stemma }

// It takes this many passages to say that something is repeated.
const repeated = 2
const most_clues = 5

// Several books of a family often share the same coincidences. Only so many of them are weighed.
const most_rivals = 6

pub type Verdict = misplaced | two_sources

// `shared` has the coincidences between `move.book` and `other`. `move` is the best way to put the
// two together, and `shift` is what that would do. `is_mutual` says that the same passages could
// as well have gone from the book to `other`.
pub data Clue {
  verdict: Verdict,
  other: Book,
  shared: List<Size>,
  move: Move,
  shift: Shift,
  is_mutual: Bool = false,
}

data Pair { book: Size, other: Size, branch_size: Size, shared: List<Size> }

// The strongest clue comes first. One that mostly repeats the passages of others is left out.
pub fn clues(evidence: Evidence, stemma: Stemma) -> List<Clue> {
  pairs = repeated_pairs(evidence).sorted_by(pair => (-pair.shared.size, pair.branch_size))
  var found = List<Clue>(), told = Set<Size>()
  for pair in pairs {
    fresh = pair.shared.count(passage => not told.has(passage))
    if fresh < repeated or fresh * 2 <= pair.shared.size { continue }
    found.push(best_clue(evidence, stemma, pairs.filter(it => it.shared == pair.shared)))
    if found.size == most_clues { break }
    for passage in pair.shared { told.add(passage) }
  }

  found
}

fn repeated_pairs(evidence: Evidence) -> List<Pair> {
  resisting = evidence.resisting()
  var pairs = List<Pair>()
  for book in 1..evidence.tree.books.size {
    pairs.append(pairs_of(evidence, book, resisting).filter(pair => pair.shared.size >= repeated))
  }

  pairs
}

// Each side has to have the wording for certain, on the evidence of its own part of the tree.
fn pairs_of(evidence: Evidence, book: Size, resisting: [Size]) -> List<Pair> {
  two = parts(evidence, book)
  branch_size = two.is_in_branch.count(it => it)
  var pairs =
    List.filled_by(evidence.tree.books.size, other => Pair { book, other, branch_size, shared: [] })
  for passage in resisting {
    if evidence.explanations[passage].change_at(book) is :absent { continue }
    cut = two.cut(evidence, passage)
    [wording] = cut.top else continue
    if cut.fits_under(evidence.tree.sources[book]) or evidence.has_gap(passage, book) { continue }
    for other, steps in cut.rest.steps {
      is_shared = not two.is_in_branch[other] and steps.all(step => step.to == wording)
      if is_shared and not evidence.has_gap(passage, other) { pairs[other].shared.push(passage) }
    }
  }

  pairs
}

// Of the pairs that share the same passages, this tells of the one whose move saves the most,
// without a new lost book if it can. If no move saves anything, it tells of the smallest branch.
fn best_clue(evidence: Evidence, stemma: Stemma, rivals: [Pair]) -> Clue {
  tried = rivals[..min(rivals.size, most_rivals)].map(pair => clue_for(evidence, stemma, pair))
  best = tried.min_by(clue => rank(clue)) else panic("a pair is its own rival")
  books = evidence.tree.books
  is_mutual = rivals.any(it => books[it.book] == best.other and books[it.other] == best.move.book)
  Clue { ..best, is_mutual }
}

fn rank(clue: Clue) -> (Int, Bool) {
  saving = max(-clue.shift.difference(), 0)
  (-saving, saving > 0 and clue.move.place is :beside(_))
}

fn clue_for(evidence: Evidence, stemma: Stemma, pair: Pair) -> Clue {
  (book, other) = (evidence.tree.books[pair.book], evidence.tree.books[pair.other])
  places: List<Place> = if other is :archetype {
    [:under(other)]
  } else {
    [:under(other), :beside(other)]
  }

  // A new lost book is only proposed if it does better than copying directly.
  (move, effect) = places
      .map(place => {
        tried = Move { book, place }
        (tried, shift(evidence, weigh(evidence.collation, stemma.after(tried))))
      })
      .min_by(((_, it)) => it.after)
    else panic("there's a place")

  // If the book is repeatedly tied to where it is as well, no one place will do.
  verdict: Verdict = if effect.lost.size >= repeated { :two_sources } else { :misplaced }
  Clue { verdict, other, shared: pair.shared, move, shift: effect }
}
