import ./collation { Collation }
import ./evidence { shift, weigh }
import ./forecast { forecast_moves }
import ./helpers { MixedTradition, Tradition, book, table, tree, written }
import ./sample { sample }

// A family of three manuscripts, and one of two.
const three_and_two = "Ω>α α>A α>B α>C Ω>β β>D β>E"

fn clues_in(passages: Str, links: Str) -> List<Clue> {
  find_clues(weigh(table(passages), tree(links)), tree(links))
}

test "one coincidence is chance" {
  expect clues_in("xxxyy xxyxy xxxxx", three_and_two).is_empty()
}

test "a book that only ever sides with another family is misplaced" {
  [clue] = clues_in("xxyyyx xxyyyx xxyyyx", "{three_and_two} α>F") else panic("one clue")
  expect clue.verdict is :misplaced and clue.shared == [0, 1, 2]
  expect clue.move == Move { book: book("C"), place: :under(book("β")) }
  expect clue.forecast.difference() == -3
}

test "a book that sides with two families may have had two sources" {
  [clue] = clues_in("xxxyy xxxyy xxxyy xxyxy xxyxy", three_and_two) else panic("one clue")
  expect clue.verdict is :two_sources and clue.is_mutual
  expect (clue.move.book, clue.other) == (book("C"), book("E"))
  expect clue.shared == [3, 4] and clue.forecast.lost == [0, 1, 2]
}

test "it takes two passages that hold a book to suspect two sources" {
  (holding, verdict) = each((1, Verdict.misplaced), (2, Verdict.two_sources))
  [clue] =
    clues_in("xxxyy ".repeat(holding) + "xxyxy ".repeat(3), three_and_two) else panic("one clue")
  expect clue.verdict == verdict and clue.forecast.lost.size == holding
}

// Each of six pairs of neighbors shares wordings of its own, and the later pairs share more.
test "only the five strongest clues are given" {
  passages =
    List.filled_by(6, pair => "{"xx".repeat(pair)}yy{"xx".repeat(5 - pair)} ".repeat(pair + 2))
  links = "A B C D E F G H I J K L".words().list().map(name => "Ω>{name}")
  expect clues_in(passages.join(""), links.join(" ")).map(clue => clue.shared.size)
    == [7, 6, 5, 4, 3]
}

test "a clue is faint if it has two coincidences, or few for the length of the text" {
  (holding, coinciding, is_faint) = each((3, 2, true), (12, 3, false), (13, 3, true))
  [clue] = clues_in("xxxyy ".repeat(holding) + "xxyxy ".repeat(coinciding), three_and_two)
    else panic("one clue")
  expect clue.is_faint() == is_faint
}

test "two books with errors of their own need a shared source, and not two sources" {
  passages = "yyxxx yyxxx yxxxx yxxxx xyxxx xyxxx"
  [clue] = clues_in(passages, "Ω>A Ω>B Ω>C Ω>D Ω>E") else panic("one clue")
  expect clue.verdict is :misplaced
  expect clue.move == Move { book: book("A"), place: :beside(book("B")) }
}

test "books that are damaged in the same places have nothing in common" {
  expect clues_in("xxxyy xxxyy xx?x? xx?x? xx?x?", three_and_two).is_empty()
}

test "a manuscript's copies have a clue's wordings wherever it has a gap" {
  (passages, sharer) = each(
    ("xxyyxxx xxyyxxx", Sharer.itself),
    ("xxyy?xx xxyy?xx", Sharer.its_copies),
    ("xxyyxxx xxyy?xx", Sharer.itself_or_copies([1])),
  )
  stemma = tree("Ω>A Ω>B Ω>C C>D C>E E>F E>G")
  evidence = weigh(table(passages), stemma)
  [clue] = find_clues(evidence, stemma) else panic("one clue")
  expect (clue.move.book, clue.other) == (book("E"), book("Ω"))
  expect clue.sharer_for(book("E"), evidence) == sharer
  expect clue.sharer_for(book("Ω"), evidence) is :itself
}

test "a clue rests on readings that survive, and its passages are all gained by its move" (
  tradition: Tradition,
) {
  expect_sound_clues(tradition.collation(), tradition.stemma())
}

test "with second sources too, clues are sound and suggest none that's drawn" (
  mixed: MixedTradition,
) {
  set_time_limit(3m)
  var stemma = mixed.stemma()

  // Each passage is there twice, since it takes two to make a clue.
  once = mixed.collation()
  passages = Collation { ..once, passages: once.passages + once.passages }
  for link in copy stemma.second_links {
    expect_sound_clues(passages, stemma)
    stemma.drop_second_source(link.book)
  }
}

fn expect_sound_clues(passages: Collation, stemma: Stemma) {
  evidence = weigh(passages, stemma)
  for clue in find_clues(evidence, stemma) {
    expect stemma.second_source_of(clue.move.book) != clue.other
    expect stemma.second_source_of(clue.other) != clue.move.book
    expect clue.shared.all(passage => evidence.resisting().has(passage))
    expect stemma.places_for(clue.move.book).has(clue.move.place)
    expect clue.shared.size >= 2 and clue.shared.all(passage => clue.forecast.gained.has(passage))
    proved = shift(evidence, weigh(passages, stemma.after(clue.move)))
    expect clue.forecast.gained == proved.gained and clue.forecast.lost == proved.lost
    expect clue.forecast.difference() == proved.difference()
    expect clue.verdict is :two_sources or clue.forecast.difference() < 0

    // The page says that the two agree in these passages, or their copies where they have gaps.
    for passage in clue.shared {
      (one, other) = (
        witnesses(evidence, stemma, passage, clue.move.book),
        witnesses(evidence, stemma, passage, clue.other),
      )
      expect one.any(a => other.any(b => a != b and passages.passages[passage].agrees(a, b)))
    }
  }
}

// The columns of the manuscripts that can speak for a book. Any may for a lost one.
fn witnesses(evidence: Evidence, stemma: Stemma, passage: Size, book: Book) -> List<Size> {
  books: List<Book> = match evidence.knowledge(passage, evidence.tree.number_of(book)) {
    :survives(..) => [book]
    :damaged(..) => stemma.descendants(book)
    :lost(_) => stemma.books()
  }

  books.filter_map(it => evidence.collation.manuscripts.find(it.name()))
}

// Every scribe copies one source, and makes up to four errors that nobody else makes.
fn copied_cleanly(truth: Stemma, errors: [u8]) -> Text {
  var passages = "xxxxx "
  for at, link in truth.links {
    heirs = truth.branch(link.book)
    row = ["A", "B", "C", "D", "E"].map(name => if heirs.has(book(name)) { "y" } else { "x" })
    passages.add("{row.join("")} ".repeat(errors[at] % 5))
  }

  passages
}

test "if no scribe used two sources, putting a branch in any wrong place suspects none" (
  tradition: Tradition,
  errors: [u8; 10],
  which: u8,
) {
  truth = tradition.stemma()
  passages = table(copied_cleanly(truth, errors))
  moved = truth.links[Int(which) % truth.links.size].book
  for place in truth.places_for(moved) {
    stemma = truth.after(Move { book: moved, place })
    expect find_clues(weigh(passages, stemma), stemma).all(clue => clue.verdict is :misplaced)
  }
}

test "a scribe is only suspected if no one place would do for their book" (tradition: Tradition) {
  // With each passage there twice, suspicions are common.
  (once, stemma) = (tradition.collation(), tradition.stemma())
  passages = Collation { ..once, passages: once.passages + once.passages }
  now = weigh(passages, stemma)
  for clue in find_clues(now, stemma) {
    if clue.verdict is :misplaced { continue }
    for place in stemma.places_for(clue.move.book) {
      proved = shift(now, weigh(passages, stemma.after(Move { book: clue.move.book, place })))
      expect proved.lost.size >= 2 or clue.shared.any(passage => not proved.gained.has(passage))
    }
  }
}

test "a book with all of another's errors is put under it, with no new lost book" {
  [clue] = clues_in("yyxxx yyxxx xyxxx", "Ω>A Ω>B Ω>C Ω>D Ω>E") else panic("one clue")
  expect clue.move == Move { book: book("B"), place: :under(book("A")) }
}

// Here γ coincides with Hereford six times, but two of those only come of Durham's wrong place.
test "a misplaced book isn't hidden behind a suspected scribe" {
  project = sample()
  stemma = project.stemma.after(Move { book: book("Ghent"), place: :beside(book("Fleury")) })
  found = find_clues(weigh(project.table.read(), stemma), stemma)
  expect found.map(clue => (clue.verdict, clue.move.book))
    == [(:misplaced, book("Durham")), (:two_sources, book("Hereford"))]
}

// Clues look one move ahead, so this tree needs 30 changes, where the sample's true tree needs 28.
test "from no tree at all, the clues lead to one that no single move improves" {
  passages = sample().table.read()
  var stemma = Stemma().fitted(passages.manuscripts)
  loop {
    found = find_clues(weigh(passages, stemma), stemma)
    next = found.first_where(clue => clue.verdict is :misplaced) else break
    stemma = stemma.after(next.move)
  }

  evidence = weigh(passages, stemma)
  expect evidence.changes() == 30
  for link in stemma.links {
    expect forecast_moves(evidence, stemma, link.book).all(((_, it)) => it.difference() >= 0)
  }
}

test "a second source settles its own clue, and leaves the others" {
  project = sample()
  var stemma = copy project.stemma
  stemma.set_second_source(book("Hereford"), book("γ"))
  found = find_clues(weigh(project.table.read(), stemma), stemma)
  expect found.map(clue => (clue.verdict, clue.move.book, clue.forecast.difference()))
    == [(:misplaced, book("Ghent"), -7), (:misplaced, book("Durham"), -3)]
}

// The same tree and table, but with a manuscript F, which is all gaps, in place of a lost book.
fn with_blank_for(lost: Book, passages: Collation, stemma: Stemma) -> Evidence {
  blank = table(passages.passages.map(it => "{it.label}?").join(" "))
  weigh(blank, tree(written(stemma).replace(lost.name(), "F")))
}

fn survives_in(evidence: Evidence, passage: Size, books: [Book]) -> Bool {
  books.any(it => evidence.knowledge(passage, evidence.tree.number_of(it)) is :survives(..))
}

test "a damaged manuscript has a lost copy's coincidences, if a reading survives below it" (
  tradition: Tradition,
) {
  (passages, stemma) = (tradition.collation(), tradition.stemma())
  lost = weigh(passages, stemma)
  for blank, replaced in lost.tree.books {
    if replaced is not :lost(_) { continue }
    damaged = with_blank_for(replaced, passages, stemma)
    for at in 1..lost.tree.books.size {
      branch = stemma.branch(lost.tree.books[at])
      below = stemma.branch(replaced).filter(it => not branch.has(it))
      var expected = coincidences(lost, at, lost.resisting())
      expected[blank].retain(passage => survives_in(lost, passage, below))
      expect coincidences(damaged, at, damaged.resisting()) == expected
    }
  }
}

test "so it has with second sources, where a borrower counts as a copy" (mixed: MixedTradition) {
  (passages, stemma) = (mixed.collation(), mixed.stemma())
  lost = weigh(passages, stemma)
  for blank, replaced in lost.tree.books {
    if replaced is not :lost(_) { continue }
    damaged = with_blank_for(replaced, passages, stemma)
    expect coincidences(damaged, blank, damaged.resisting())
      == coincidences(lost, blank, lost.resisting())
  }
}
