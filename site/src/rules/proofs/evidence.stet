// Why what's true of each passage's explanation is true of the figures that are read from them.
part of evidence

import ../mixture { can_borrow, is_exact, is_mixture }
import ../sankoff { is_history }

spec fn Evidence.changes_before(self, count: Int) -> Int {
  require 0 <= count <= @explanations.size

  @explanations[..count].sum(it => it.changes)
}

proof fn total_is_least(evidence: Evidence, histories: [List<Size>], count: Int) {
  require is_reconstruction(evidence.collation, evidence.tree, histories)
  require 0 <= count <= histories.size
  claim total_changes(evidence.tree, histories[..count]) >= evidence.changes_before(count)
  claim if total_changes(evidence.tree, histories[..count]) == evidence.changes_before(count) {
    every passage in 0..count { evidence.is_best(passage, histories[passage]) }
  }

  if count > 0 { total_is_least(evidence, histories, count - 1) }
}

// These are histories of the first `count` passages, with as few changes as there can be.
spec fn Evidence.is_best_start(self, histories: [List<Size>], count: Int) -> Bool {
  0 <= count <= @explanations.size
    and histories.size == count
    and (every passage, history in histories { keeps(@collation, @tree.books, passage, history) })
    and total_changes(@tree, histories) == @changes_before(count)
}

proof fn total_is_reached(evidence: Evidence, count: Int) {
  require 0 <= count <= evidence.explanations.size
  claim any histories: List<List<Size>> { evidence.is_best_start(histories, count) }

  if count == 0 {
    prove evidence.is_best_start(List<List<Size>>(), 0)
  } else {
    total_is_reached(evidence, count - 1)
    prove every start: List<List<Size>> {
      every history: List<Size> {
        if evidence.is_best_start(start, count - 1) and evidence.is_best(count - 1, history) {
          any histories: List<List<Size>> { evidence.is_best_start(histories, count) }
        }
      }
    } by {
      prove evidence.is_best_start(start + [history], count)
    }
  }
}

// The top's wording, and each one that a change brings in among the first `count` copies.
spec fn arisen(sources: [Size], seconds: [Size?], history: [Size], count: Int) -> List<Int> {
  require history.size == sources.size and 0 < count <= sources.size

  if count == 1 { return [Int(history[0])] }
  earlier = arisen(sources, seconds, history, count - 1)
  if differs(sources, seconds, history, count - 1) {
    earlier + [Int(history[count - 1])]
  } else {
    earlier
  }
}

proof fn every_wording_arises(sources: [Size], seconds: [Size?], history: [Size], count: Int) {
  require is_mixture(sources, seconds)
    and history.size == sources.size
    and 0 < count <= sources.size
  claim arisen(sources, seconds, history, count).size
    == 1 + range_list(0, count).count(at => differs(sources, seconds, history, at))
  claim every at in 0..count {
    arisen(sources, seconds, history, count).has(Int(history[at]))
  }

  if count > 1 { every_wording_arises(sources, seconds, history, count - 1) }
}

// Every wording has a witness in the tree.
proof fn wording_is_kept(
  collation: Collation,
  tree: Numbered,
  passage: Int,
  history: [Size],
  number: Size,
) {
  require has_all(tree, collation.manuscripts) and keeps(collation, tree.books, passage, history)
  require number < collation.passages[passage].wordings.size
  claim history.has(number)

  here = collation.passages[passage]
  column = here.cells.find(:wording(number, here.wordings[number])) else 0
  witness = Book.surviving(collation.manuscripts[column])
  prove attested(collation.manuscripts, here, witness) == number
  prove history[tree.books.find(witness) else 0] == number
}

// All the wordings but one take a change to bring in.
proof fn passage_floor_is_least(
  collation: Collation,
  tree: Numbered,
  passage: Int,
  history: [Size],
) {
  require has_all(tree, collation.manuscripts) and keeps(collation, tree.books, passage, history)
  claim change_count(tree.sources, tree.seconds, history) >= collation.passages[passage].floor()

  here = collation.passages[passage]
  every_wording_arises(tree.sources, tree.seconds, history, history.size)
  found = arisen(tree.sources, tree.seconds, history, history.size)
  prove every number in 0..here.wordings.size { found.has(number) } by {
    wording_is_kept(collation, tree, passage, history, number)
  }

  pigeonhole(range_list(0, here.wordings.size), number => number, found)
}

proof fn floor_is_least(collation: Collation, tree: Numbered, histories: [List<Size>], count: Int) {
  require has_all(tree, collation.manuscripts) and is_reconstruction(collation, tree, histories)
  require 0 <= count <= histories.size
  claim total_changes(tree, histories[..count])
    >= collation.passages[..count].sum(passage => passage.floor())

  if count > 0 {
    floor_is_least(collation, tree, histories, count - 1)
    passage_floor_is_least(collation, tree, count - 1, histories[count - 1])
  }
}

proof fn none_is_below_floor(evidence: Evidence, passage: Int) {
  require 0 <= passage < evidence.explanations.size
  claim evidence.explanations[passage].changes >= evidence.collation.passages[passage].floor()

  prove every history: List<Size> {
    if evidence.is_best(passage, history) {
      evidence.explanations[passage].changes >= evidence.collation.passages[passage].floor()
    }
  } by {
    passage_floor_is_least(evidence.collation, evidence.tree, passage, history)
  }
}

proof fn floor_is_met(evidence: Evidence, count: Int) {
  require 0 <= count <= evidence.explanations.size

  spec floor = evidence.collation.passages[..count].sum(passage => passage.floor())
  claim evidence.changes_before(count) >= floor
  claim (evidence.changes_before(count) == floor) == every at in 0..count {
    evidence.explanations[at].changes <= evidence.collation.passages[at].floor()
  }

  if count > 0 {
    floor_is_met(evidence, count - 1)
    none_is_below_floor(evidence, count - 1)
  }
}

proof fn rise_has_a_passage(lower: Evidence, higher: Evidence, count: Int) {
  require 0 <= count <= lower.explanations.size and count <= higher.explanations.size
  claim if higher.changes_before(count) > lower.changes_before(count) {
    any at in 0..count {
      higher.explanations[at].changes > lower.explanations[at].changes
    }
  }

  if count > 0 { rise_has_a_passage(lower, higher, count - 1) }
}

// The wording of `loose` that one of `exact` has become.
spec fn merged(exact: Passage, loose: Passage, wording: Size) -> Size {
  column = exact.cells.find_where(it => it.reading() == wording) else return 0
  cell = loose.cells.get(column) else return 0
  cell.reading() else 0
}

// Books that read alike still do once wordings are merged, so no change is added.
proof fn merging_adds_no_change(tree: Numbered, history: [Size], after: [Size], count: Int) {
  require history.size == tree.books.size and after.size == history.size
  require every a, one in history {
    every b, other in history { one != other or after[a] == after[b] }
  }

  require 0 <= count <= history.size
  claim range_list(0, count).count(at => differs(tree.sources, tree.seconds, after, at))
    <= range_list(0, count).count(at => differs(tree.sources, tree.seconds, history, at))

  if count > 0 { merging_adds_no_change(tree, history, after, count - 1) }
}

// A best history of the exact passage gives one of the loose passage that's no worse.
proof fn merged_passage_is_no_worse(exact: Evidence, loose: Evidence, passage: Int) {
  require loose.tree == exact.tree and loose.collation.manuscripts == exact.collation.manuscripts
  require 0 <= passage < exact.explanations.size and passage < loose.explanations.size
  require loose.collation.passages[passage].merges(exact.collation.passages[passage])
  claim loose.explanations[passage].changes <= exact.explanations[passage].changes

  (was, now) = (exact.collation.passages[passage], loose.collation.passages[passage])
  prove any history: List<Size> { exact.is_best(passage, history) }
  prove every history: List<Size> {
    if exact.is_best(passage, history) {
      loose.explanations[passage].changes <= exact.explanations[passage].changes
    }
  } by {
    after = history.map(wording => merged(was, now, wording))
    merging_adds_no_change(exact.tree, history, after, history.size)
    prove keeps(loose.collation, loose.tree.books, passage, after)
  }
}

proof fn merging_never_raises(exact: Evidence, loose: Evidence, count: Int) {
  require loose.tree == exact.tree and loose.collation.manuscripts == exact.collation.manuscripts
  require 0 <= count <= exact.explanations.size and count <= loose.explanations.size
  require every at in 0..count {
    loose.collation.passages[at].merges(exact.collation.passages[at])
  }

  claim every at in 0..count {
    loose.explanations[at].changes <= exact.explanations[at].changes
  }

  claim loose.changes_before(count) <= exact.changes_before(count)

  if count > 0 {
    merging_never_raises(exact, loose, count - 1)
    merged_passage_is_no_worse(exact, loose, count - 1)
  }
}

spec fn filled(history: [Size], wordings: Int, filler: Size) -> List<Size> {
  history.map(wording => if wording < wordings { wording } else { filler })
}

// Putting one wording in place of all the unknown ones adds no change. So if it saves none either,
// the changes are where they were.
proof fn filling_adds_no_change(
  sources: [Size],
  seconds: [Size?],
  history: [Size],
  wordings: Int,
  filler: Size,
  count: Int,
) {
  require is_mixture(sources, seconds)
    and history.size == sources.size
    and 0 <= count <= sources.size

  spec known = filled(history, wordings, filler)
  spec before = range_list(0, count).count(at => differs(sources, seconds, history, at))
  spec after = range_list(0, count).count(at => differs(sources, seconds, known, at))
  claim after <= before
  claim if after == before {
    every at in 0..count {
      differs(sources, seconds, known, at) == differs(sources, seconds, history, at)
    }
  }

  if count > 0 {
    filling_adds_no_change(sources, seconds, history, wordings, filler, count - 1)
  }
}

proof fn filled_is_best(evidence: Evidence, passage: Int, history: [Size], filler: Size) {
  require evidence.is_best(passage, history)

  spec wordings = known_wordings(evidence.collation.passages[passage])
  spec known = filled(history, wordings, filler)
  spec sources = evidence.tree.sources
  spec seconds = evidence.tree.seconds
  claim evidence.is_best(passage, known)
  claim every at in 0..sources.size {
    differs(sources, seconds, known, at) == differs(sources, seconds, history, at)
  }

  filling_adds_no_change(sources, seconds, history, wordings, filler, sources.size)
  prove keeps(evidence.collation, evidence.tree.books, passage, known)
}

// Where an unknown wording meets a known one, a change could be saved. So a best history has known
// wordings everywhere or nowhere.
proof fn all_known_or_none(evidence: Evidence, passage: Int, history: [Size], count: Int) {
  require evidence.is_best(passage, history) and 0 < count <= history.size

  spec wordings = known_wordings(evidence.collation.passages[passage])
  claim every at in 0..count { (history[at] < wordings) == (history[0] < wordings) }

  if count > 1 {
    all_known_or_none(evidence, passage, history, count - 1)
    (own, source) = (history[count - 1], history[evidence.tree.sources[count - 1]])

    // If just one of the two is known, it's the smaller.
    filler = if own < source { own } else { source }
    filled_is_best(evidence, passage, history, filler)
  }
}

// If anything survives of a passage, no best history has a wording from outside the table.
proof fn best_is_known(evidence: Evidence, passage: Int, history: [Size]) {
  require evidence.is_best(passage, history)

  spec here = evidence.collation.passages[passage]
  claim here.wordings.is_empty() or is_history(history, history.size, here.wordings.size)

  all_known_or_none(evidence, passage, history, history.size)
  if not here.wordings.is_empty() {
    wording_is_kept(evidence.collation, evidence.tree, passage, history, 0)
  }
}

proof fn steps_are_the_best(evidence: Evidence, passage: Int, book: Int, wording: Size) {
  require 0 <= passage < evidence.explanations.size and 0 <= book < evidence.tree.books.size
  require not evidence.collation.passages[passage].wordings.is_empty()

  spec is_offered = evidence.explanations[passage].steps[book].gives(wording)
  claim is_offered == evidence.could_read(passage, book, wording)

  prove every history: List<Size> {
    if evidence.is_best(passage, history) and history[book] == wording { is_offered }
  } by {
    best_is_known(evidence, passage, history)
  }

  prove if is_offered { evidence.could_read(passage, book, wording) }
}

proof fn all_steps_are_the_best(evidence: Evidence, passage: Int, book: Int) {
  require 0 <= passage < evidence.explanations.size and 0 <= book < evidence.tree.books.size

  spec steps = evidence.explanations[passage].steps[book]
  claim every wording: Size {
    if not evidence.collation.passages[passage].wordings.is_empty() {
      steps.gives(wording) == evidence.could_read(passage, book, wording)
    }
  } by {
    steps_are_the_best(evidence, passage, book, wording)
  }
}

// Some best history has a change on the branch above this book, or some has none.
spec fn Evidence.can_have(self, passage: Int, book: Int, is_changed: Bool) -> Bool {
  any history: List<Size> {
    @is_best(passage, history)
      and differs(@tree.sources, @tree.seconds, history, book) == is_changed
  }
}

proof fn change_is_as_shown(evidence: Evidence, passage: Int, book: Size) {
  require 0 <= passage < evidence.explanations.size and book < evidence.tree.books.size

  spec steps = evidence.explanations[passage].steps[book]
  spec change = evidence.explanations[passage].change_at(book)
  claim evidence.can_have(passage, book, true) == (change is not :absent)
  claim evidence.can_have(passage, book, false) == (change is not :certain)

  prove any history: List<Size> { evidence.is_best(passage, history) }
  prove every history: List<Size> {
    if evidence.is_best(passage, history) {
      if differs(evidence.tree.sources, evidence.tree.seconds, history, book) {
        any wording: Size { steps.has(:makes(wording)) }
      } else {
        any wording: Size { steps.has(:keeps(wording)) }
      }
    }
  } by {
    filled_is_best(evidence, passage, history, 0)
    wordings = known_wordings(evidence.collation.passages[passage])
    known = filled(history, wordings, 0)
    prove is_history(known, known.size, wordings)
    is_changed = differs(evidence.tree.sources, evidence.tree.seconds, known, book)
    step: Step = if is_changed { :makes(known[book]) } else { :keeps(known[book]) }
    prove takes(evidence.tree.sources, evidence.tree.seconds, known, book, step)
  }

  prove every step: Step {
    if steps.has(step) { evidence.can_have(passage, book, step is not :keeps(_)) }
  }
}

// The range of a scribe's changes in the first `count` passages.
spec fn Evidence.is_in_span(self, book: Size, count: Int, changes: Int) -> Bool {
  require book < @tree.books.size and 0 <= count <= @explanations.size

  @explanations[..count].count(it => it.change_at(book) is :certain) <= changes
    and changes <= @explanations[..count].count(it => it.change_at(book) is not :absent)
}

proof fn span_holds(evidence: Evidence, histories: [List<Size>], book: Size, count: Int) {
  require book < evidence.tree.books.size and 0 <= count <= histories.size
  require histories.size == evidence.explanations.size
  require every passage, history in histories { evidence.is_best(passage, history) }
  claim evidence.is_in_span(book, count, changes_at(evidence.tree, histories[..count], book))

  if count > 0 {
    span_holds(evidence, histories, book, count - 1)
    change_is_as_shown(evidence, count - 1, book)
  }
}

spec fn Evidence.can_start_with(self, book: Size, count: Int, changes: Int) -> Bool {
  any histories: List<List<Size>> {
    @is_best_start(histories, count) and changes_at(@tree, histories, book) == changes
  }
}

// The passages don't constrain each other, so each can take or leave its change as it's needed.
proof fn span_is_reached(evidence: Evidence, book: Size, count: Int, changes: Int) {
  require book < evidence.tree.books.size and 0 <= count <= evidence.explanations.size
  require evidence.is_in_span(book, count, changes)
  claim evidence.can_start_with(book, count, changes)

  if count == 0 {
    prove evidence.is_best_start(List<List<Size>>(), 0)
  } else {
    last = count - 1
    change_is_as_shown(evidence, last, book)
    is_changed =
      not (evidence.can_have(last, book, false) and evidence.is_in_span(book, last, changes))
    earlier = if is_changed { changes - 1 } else { changes }
    span_is_reached(evidence, book, last, earlier)
    prove every start: List<List<Size>> {
      every history: List<Size> {
        if evidence.is_best_start(start, last)
            and changes_at(evidence.tree, start, book) == earlier
            and evidence.is_best(last, history)
            and differs(evidence.tree.sources, evidence.tree.seconds, history, book) == is_changed {
          evidence.can_start_with(book, count, changes)
        }
      }
    } by {
      prove evidence.is_best_start(start + [history], count)
      prove changes_at(evidence.tree, start + [history], book) == changes
    }
  }
}

proof fn range_is_exact(evidence: Evidence, book: Size, changes: Int) {
  require book < evidence.tree.books.size

  spec count = evidence.explanations.size
  claim evidence.could_have_made(book, changes) == evidence.is_in_span(book, count, changes)

  if evidence.is_in_span(book, count, changes) { span_is_reached(evidence, book, count, changes) }
  prove every histories: List<List<Size>> {
    if is_reconstruction(evidence.collation, evidence.tree, histories)
        and total_changes(evidence.tree, histories) == evidence.changes_before(count) {
      evidence.is_in_span(book, count, changes_at(evidence.tree, histories, book))
    }
  } by {
    // A reconstruction can only be best as a whole by being best in each passage.
    total_is_least(evidence, histories, count)
    span_holds(evidence, histories, book, count)
  }
}

// A book with no reading and no copies could take its source's wording, and save a change.
proof fn free_book_follows_source(
  evidence: Evidence,
  passage: Size,
  book: Size,
  history: List<Size>,
) {
  require evidence.cell_of(passage, book) is some(:gap(_)) and evidence.is_best(passage, history)
  require not evidence.tree.sources.has(book) and not evidence.tree.seconds.has(book)
  claim not differs(evidence.tree.sources, evidence.tree.seconds, history, book)

  (sources, seconds) = (evidence.tree.sources, evidence.tree.seconds)
  mended = history.with_item_at(book, history[sources[book]])
  count_differs_at(
    range_list(0, sources.size),
    book,
    at => differs(sources, seconds, history, at),
    at => differs(sources, seconds, mended, at),
  )
}

// Nothing is borrowed without a change somewhere. With one, something survives, so the best
// histories are just those that mixture.stet speaks of.
proof fn borrowing_is_known(evidence: Evidence, passage: Size, book: Size) {
  require passage < evidence.explanations.size and book < evidence.tree.books.size

  spec here = evidence.collation.passages[passage]
  spec readings = evidence.tree.books.map(it => attested(evidence.collation.manuscripts, here, it))
  spec wordings = known_wordings(here)
  spec found = evidence.explanations[passage]
  spec sources = evidence.tree.sources
  spec seconds = evidence.tree.seconds
  claim is_exact(sources, seconds, readings, wordings, found)
  claim if found.changes == 0 or seconds[book] is none {
    evidence.could_borrow(passage, book, false) and not evidence.could_borrow(passage, book, true)
  } else {
    every is_borrowed: Bool {
      evidence.could_borrow(passage, book, is_borrowed)
        == can_borrow(sources, seconds, readings, wordings, found.changes, book, is_borrowed)
    }
  }

  prove any history: List<Size> { evidence.is_best(passage, history) }
  prove every history: List<Size> {
    if evidence.is_best(passage, history) {
      any known: List<Size> {
        explains(sources, seconds, readings, wordings, known, found.changes)
      }
    }
  } by {
    filled_is_best(evidence, passage, history, 0)
  }

  if found.changes == 0 {
    prove every history: List<Size> {
      if evidence.is_best(passage, history) { not borrows(sources, seconds, history, book) }
    } by {
      mixture.no_change_is_agreement(sources, seconds, history, sources.size)
    }
  } else {
    mixture.agreement_is_free(sources, seconds, readings, 0)
    prove not here.wordings.is_empty()
    prove every history: List<Size> {
      evidence.is_best(passage, history)
        == explains(sources, seconds, readings, wordings, history, found.changes)
    } by {
      if evidence.is_best(passage, history) { best_is_known(evidence, passage, history) }
    }
  }
}
