// Repeated coincidences, and what they suggest.
//
// A coincidence is a wording that a book shares with a distant one, and not with its own source, so
// that the tree has two scribes invent it. One is chance. When the same two books keep doing it,
// either one of them is in the wrong place, or its scribe had both in front of them.
import ./cut { cut_above }
import ./evidence { Evidence }
import ./forecast { Forecast, forecast_moves, forecast_moves_to }
import ./stemma { Book, Move, Place, Stemma }

// It takes this many passages to say that something is repeated.
const repeated = 2
const most_clues = 5

// Several books of a family often share the same coincidences. Only so many of them are weighed.
const most_rivals = 6

pub type Verdict = misplaced | two_sources

// `shared` has the coincidences between `move.book` and `other`. `move` is the best way to put the
// two together, unless only some other place would do, and `forecast` is what that move would do.
// `is_mutual` says that the same passages could as well have gone from the book to `other`.
pub data Clue {
  verdict: Verdict,
  other: Book,
  shared: List<Size>,
  move: Move,
  forecast: Forecast,
  is_mutual: Bool = false,
}

// Chance alone gives a few coincidences, and more in a longer text. The ratio is a rule of thumb.
pub fn Clue.is_faint(self) -> Bool {
  @shared.size == repeated or @shared.size * 4 < @forecast.lost.size
}

// Even chance coincidences make a second source look good, so these clues accuse no scribe.
pub fn Clue.could_be_chance(self) -> Bool { @verdict is :two_sources and @is_faint() }

// Who has a clue's wordings, on the side of one of its two books. A manuscript is never said to
// have any in a gap, where its copies speak for it.
pub type Sharer = itself | its_copies | itself_or_copies(gaps: List<Size>)

pub fn Clue.sharer_for(self, book: Book, evidence: Evidence) -> Sharer {
  at = evidence.tree.number_of(book)
  gaps = @shared.filter(passage => evidence.has_gap(passage, at))
  if gaps.is_empty() { return :itself }
  if gaps == @shared { :its_copies } else { :itself_or_copies(gaps) }
}

data Pair { book: Size, other: Size, branch_size: Size, shared: List<Size>, seems_held: Bool }

fn Pair.is_settled_by(self, forecast: Forecast) -> Bool {
  @shared.all(passage => forecast.gained.has(passage))
}

// A book in the wrong place is the simpler explanation, so those come first, and a scribe is only
// suspected for what they leave unexplained. Within each kind, the strongest clue comes first.
pub fn find_clues(evidence: Evidence, stemma: Stemma) -> List<Clue> {
  pairs = repeated_pairs(evidence, stemma).sorted_by(pair => (pair.seems_held, pair.branch_size))
  var found = List<Clue>(), told = Set<Size>()
  while found.size < most_clues {
    next = pairs.min_by(pair => priority(pair, told)) else break
    if news_in(next, told) == 0 { break }
    found.push(best_clue(evidence, stemma, pairs.filter(it => it.shared == next.shared)))
    for passage in next.shared { told.add(passage) }
  }

  found
}

fn priority(pair: Pair, told: Set<Size>) -> (Bool, Bool, Int) {
  news = news_in(pair, told)
  (news == 0, pair.seems_held, -news)
}

// How many of a pair's passages no clue has told of, or 0 if it would mostly repeat other clues.
fn news_in(pair: Pair, told: Set<Size>) -> Int {
  fresh = pair.shared.count(passage => not told.has(passage))
  if fresh >= repeated and fresh * 2 > pair.shared.size { fresh } else { 0 }
}

fn repeated_pairs(evidence: Evidence, stemma: Stemma) -> List<Pair> {
  resisting = evidence.resisting()
  var pairs = List<Pair>()

  // Ties go by the order in which books are drawn, so that an unrelated link turns no clue round.
  for book in evidence.tree.as_drawn[1..] {
    below = stemma.descendants(evidence.tree.books[book])
    found = coincidences(evidence, book, resisting)
    for other in evidence.tree.as_drawn {
      shared = found[other]
      if shared.size < repeated or below.has(evidence.tree.books[other]) { continue }
      pairs.push(Pair {
        book,
        other,
        branch_size: below.size,
        shared,
        seems_held: seems_held(evidence, book, other),
      })
    }
  }

  pairs
}

// Whether a book repeatedly inherits a wording that `other` and its source both lack. This is a
// quick guess, which only decides the order in which pairs are weighed.
fn seems_held(evidence: Evidence, book: Size, other: Size) -> Bool {
  var holds = 0
  for explanation in evidence.explanations {
    if explanation.change_at(book) is not :absent { continue }
    [own] = explanation.wordings_of(book) else continue
    theirs = explanation.steps[other]
    if not theirs.gives(own) and not theirs.has(:drops(own)) { holds += 1 }
    if holds == repeated { return true }
  }

  false
}

// For each other book, the passages in which it coincides with the top of the branch. Each side has
// to have the wording for certain, on the evidence of its own part of the tree. A wording that
// either of the book's sources could have given it is no change, and so no coincidence.
//
// A damaged manuscript stands for its copies, as a lost book does. With no reading below it, any
// wording suits it as the top of a branch, and as the other book it would only echo its source.
fn coincidences(evidence: Evidence, book: Size, resisting: [Size]) -> List<List<Size>> {
  cut = cut_above(evidence, book)
  var shared = List.filled(evidence.tree.books.size, List<Size>())
  for passage in resisting {
    // The wordings that its scribe could make are just those that suit the top of the branch.
    wording = evidence.explanations[passage].steps[book].only_made() else continue
    here = evidence.collation.passages[passage]
    if not cut.may_agree(here) { continue }
    ways = cut.best_ways(here)
    for other in 0..shared.size {
      if not ways.all(way => way.is_certain_of(other, wording)) { continue }
      if not evidence.has_gap(passage, other) or ways.all(way => way.survives_below(other)) {
        shared[other].push(passage)
      }
    }
  }

  shared
}

// Of the pairs that share the same passages, this tells of the one whose move saves the most,
// without a new lost book if it can. If no move saves anything, it tells of the smallest branch.
fn best_clue(evidence: Evidence, stemma: Stemma, rivals: [Pair]) -> Clue {
  tried = rivals[..min(rivals.size, most_rivals)].map(pair => clue_for(evidence, pair))
  best = tried.min_by(clue => rank(clue)) else panic("a pair is its own rival")
  if best.verdict is :two_sources and settled_elsewhere(evidence, stemma, rivals) is some(clue) {
    return clue
  }

  books = evidence.tree.books
  is_mutual = rivals.any(it => books[it.book] == best.other and books[it.other] == best.move.book)
  Clue { ..best, is_mutual }
}

// A book's right place may lie between the two that pull at it, as when a sister is drawn as a
// daughter. So every place is tried before a scribe is suspected.
fn settled_elsewhere(evidence: Evidence, stemma: Stemma, rivals: [Pair]) -> Clue? {
  var tried = Set<Size>()
  for pair in rivals {
    if tried.has(pair.book) or tried.size == most_rivals { continue }
    tried.add(pair.book)
    book = evidence.tree.books[pair.book]
    settling = forecast_moves(evidence, stemma, book)
      .filter(((_, it)) => it.lost.size < repeated and pair.is_settled_by(it))
    (place, forecast) =
      settling.min_by(((to, it)) => (it.difference(), to is :beside(_))) else continue
    return clue_if_moved(evidence, pair, place, forecast)
  }

  none
}

fn rank(clue: Clue) -> (Int, Bool) {
  saving = max(-clue.forecast.difference(), 0)
  (-saving, saving > 0 and clue.move.place is :beside(_))
}

fn clue_for(evidence: Evidence, pair: Pair) -> Clue {
  (book, other) = (evidence.tree.books[pair.book], evidence.tree.books[pair.other])
  var places: List<Place> = [:under(other)]
  if other is not :archetype { places.push(:beside(other)) }
  found = forecast_moves_to(evidence, book, places)

  // A new lost book is only proposed if it does better than copying directly. It can't pass on
  // what the other book has from a second source.
  is_beside_better = found is [(_, under), (_, beside)]
    and pair.is_settled_by(beside)
    and beside.difference() < under.difference()
  (place, forecast) = found[if is_beside_better { 1 } else { 0 }]
  clue_if_moved(evidence, pair, place, forecast)
}

fn clue_if_moved(evidence: Evidence, pair: Pair, place: Place, forecast: Forecast) -> Clue {
  move = Move { book: evidence.tree.books[pair.book], place }

  // If the book is repeatedly tied to where it is as well, this place won't do.
  verdict: Verdict = if forecast.lost.size >= repeated { :two_sources } else { :misplaced }
  Clue { verdict, other: evidence.tree.books[pair.other], shared: pair.shared, move, forecast }
}
