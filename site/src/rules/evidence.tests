import ./collation { Collation, Passage }
import ./helpers { MixedTradition, Tradition, table, tree, two_families }

test "a passage resists the tree if a wording has to arise twice" {
  evidence = weigh(table("xxyy xyxy xxxx xyzx ????"), tree(two_families))
  expect evidence.explanations.map(it => it.changes) == [1, 2, 0, 2, 0]
  expect evidence.changes() == 5 and evidence.floor() == 4
  expect evidence.resisting() == [1]
}

test "a manuscript's readings are found by its name, wherever it is in the tree" {
  expect weigh(table("xxyy"), tree("Ω>D D>C C>B B>A")).changes() == 1
  expect weigh(table("xxyy"), tree("Ω>D D>A A>C C>B")).changes() == 3
}

test "a scribe's changes are a range, if some could have been another's" {
  evidence = weigh(table("xxyy yxxx xxxy"), tree(two_families))
  expect evidence.changes_by(1) == Span { least: 0, most: 1 }
  expect evidence.changes_by(2) == Span { least: 1, most: 1 }
  expect evidence.changes_by(3) == Span { least: 0, most: 0 }
}

test "what's inferred is kept apart from what survives" {
  evidence = weigh(table("xxy? ????"), tree(two_families))
  expect evidence.knowledge(0, 0) == :lost([0, 1])
  expect evidence.knowledge(0, 1) == :lost([0])
  expect evidence.knowledge(0, 5) == :survives(1, "y")
  expect evidence.knowledge(0, 6) == :damaged("?", [0, 1])
  expect evidence.knowledge(1, 0) == :lost([])
}

test "a shift lists what's gained and what's lost" {
  passages = table("xxyy xyxy xyxy xxxy")
  moved =
    shift(weigh(passages, tree(two_families)), weigh(passages, tree("Ω>α α>A α>C Ω>β β>B β>D")))
  expect moved == Shift { gained: [1, 2], lost: [0], before: 6, after: 5 }
}

test "no tree gets below the floor" (tradition: Tradition) {
  evidence = weigh(tradition.collation(), tradition.stemma())
  for passage in 0..evidence.explanations.size { expect evidence.extra_in(passage) >= 0 }
}

test "neither an idle lost book nor a manuscript of gaps affects the count" (tradition: Tradition) {
  (passages, stemma) = (tradition.collation(), tradition.stemma())
  changes = weigh(passages, stemma).changes()
  var tidy = copy stemma
  tidy.remove_idle()
  expect weigh(passages, tidy).changes() == changes
  expect not tidy.links.any(link => tidy.is_idle(link.book))

  with_gaps = table(passages.passages.map(it => "{it.label}?").join(" "))
  for link in stemma.links {
    var larger = copy stemma
    larger.insert_above(:surviving("F"), link.book)
    expect weigh(with_gaps, larger).changes() == changes
  }
}

test "a gap in a book with no copies is never shown as a change" (tradition: Tradition) {
  stemma = tradition.stemma()
  evidence = weigh(tradition.collation(), stemma)
  for at, book in evidence.tree.books {
    if not stemma.copies_of(book).is_empty() { continue }
    for passage in evidence.passages_where(it => evidence.has_gap(it, at)) {
      expect evidence.explanations[passage].change_at(at) is :absent
    }
  }
}

test "tidying a tree that has second sources keeps the count" (mixed: MixedTradition) {
  (passages, stemma) = (mixed.collation(), mixed.stemma())
  var tidy = copy stemma
  tidy.remove_idle()
  expect weigh(passages, tidy).changes() == weigh(passages, stemma).changes()
  expect stemma.second_links.all(link => tidy.has(link.book) and tidy.has(link.source))
}

test "where there's a gap, a borrowing is mentioned only if it's certain" {
  // In the last two passages B's gap is filled by its copies, and C's by its own.
  evidence =
    weigh(table("xy?x???? x?yx???? x?yxyy?? xy?x??yy"), tree("Ω>A Ω>B A>C Ω>D B>E B>F C>G C>H B~C"))
  expect [0, 1, 2, 3].map(passage => evidence.borrowed(passage, 3)) == [:no, :no, :yes, :yes]
}

test "ignoring capitals and punctuation never raises a passage's count" (
  mixed: MixedTradition,
  stops: [[u8; 5]; 6],
) {
  var passages = List<Passage>()
  for at, marks in mixed.plain.passages {
    passages.push(Passage("{at}", List.filled_by(5, column => match marks[column] {
      :gap => "?"
      else => "{marks[column].name}{".".repeat(Int(stops[at][column]) % 3)}"
    })))
  }

  exact = Collation { ..mixed.collation(), passages }
  loose = weigh(exact.loosened(), mixed.stemma())
  expect shift(weigh(exact, mixed.stemma()), loose).lost.is_empty()

  // The count is the one that regularizing every cell by hand would give.
  expect loose.explanations == weigh(mixed.collation(), mixed.stemma()).explanations
}
