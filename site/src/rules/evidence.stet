// What a whole table says about one tree, and how that differs from what it says about another.
import ./collation { Cell, Collation, Passage }
import ./mixture { Borrowed, borrows, change_count, differs, explain, explains, is_possible, takes }
import ./parsimony { Change, Explanation, is_faithful, is_in_order }
import ./sankoff { Step }
import ./stemma { Book, Numbered, Stemma }

part proofs/evidence

// There's an explanation for each passage. A book is known by its position in `tree.books`.
pub type Evidence {
  pub readonly collation: Collation,
  pub readonly tree: Numbered,
  pub readonly explanations: List<Explanation>,
}
  claim has_all(@tree, @collation.manuscripts)
  claim @explanations.size == @collation.passages.size
  claim every at, passage in @collation.passages {
    is_fewest(@collation.manuscripts, passage, @tree, @explanations[at].changes)
  }
  claim every at, passage in @collation.passages {
    has_just_the_best(@collation.manuscripts, passage, @tree, @explanations[at])
  }

pub spec fn has_all(tree: Numbered, manuscripts: [Text]) -> Bool {
  every name in manuscripts { tree.books.has(:surviving(name)) }
}

// What the table says that a book reads. That's nothing if it's lost, or if it has a gap here.
pub spec fn attested(manuscripts: [Text], passage: Passage, book: Book) -> Size? {
  :surviving(name) = book else return none
  :wording(number, _) = try passage.cells.get(try manuscripts.find(name)) else return none
  number
}

// The passage takes this many changes in some history, and fewer in none.
pub spec fn is_fewest(manuscripts: [Text], passage: Passage, tree: Numbered, changes: Int) -> Bool {
  readings = tree.books.map(book => attested(manuscripts, passage, book))
  (any history: List<Size> {
    is_faithful(readings, history) and change_count(tree.sources, tree.seconds, history) == changes
  })
    and every history: List<Size> {
      if is_faithful(readings, history) {
        change_count(tree.sources, tree.seconds, history) >= changes
      }
    }
}

// The explanation has the steps of every best history, and of no other.
pub spec fn has_just_the_best(
  manuscripts: [Text],
  passage: Passage,
  tree: Numbered,
  found: Explanation,
) -> Bool {
  readings = tree.books.map(book => attested(manuscripts, passage, book))
  wordings = max(passage.wordings.size, 1)
  found.steps.size == tree.books.size
    and (every at, steps in found.steps {
      every step: Step {
        if steps.has(step) {
          is_possible(tree.sources, tree.seconds, readings, wordings, found.changes, at, step)
        }
      }
    })
    and every history: List<Size> {
      if explains(tree.sources, tree.seconds, readings, wordings, history, found.changes) {
        every at, steps in found.steps {
          every step: Step {
            if takes(tree.sources, tree.seconds, history, at, step) { steps.has(step) }
          }
        }
      }
    }
}

pub fn weigh(collation: Collation, stemma: Stemma) -> Evidence {
  // Otherwise a manuscript's readings would be left out of the count, and nothing would show it.
  require stemma.fits(collation.manuscripts)
  claim result.collation == collation and result.tree == stemma.numbered()
  claim result.explanations.size == collation.passages.size
  claim every at, passage in collation.passages {
    is_fewest(collation.manuscripts, passage, result.tree, result.explanations[at].changes)
  }

  claim every at, passage in collation.passages {
    has_just_the_best(collation.manuscripts, passage, result.tree, result.explanations[at])
  }

  tree = stemma.numbered()
  columns = columns_of(collation.manuscripts, tree.books)
  explanations = collation.passages.map(
    passage => explain_passage(collation.manuscripts, passage, tree, columns)
  )
  Evidence { collation, tree, explanations }
}

fn explain_passage(
  manuscripts: [Text],
  passage: Passage,
  tree: Numbered,
  columns: [Size?],
) -> Explanation {
  proved require columns == columns_of(manuscripts, tree.books)
  claim is_fewest(manuscripts, passage, tree, result.changes)
  claim has_just_the_best(manuscripts, passage, tree, result)

  readings = readings_in(passage, columns)
  prove readings == tree.books.map(book => attested(manuscripts, passage, book))
  explain(tree.sources, tree.seconds, readings, max(passage.wordings.size, 1))
}

pub fn columns_of(manuscripts: [Text], books: [Book]) -> List<Size?> {
  books.map(book => if book is :surviving(name) { manuscripts.find(name) } else { none })
}

pub fn readings_in(passage: Passage, columns: [Size?]) -> List<Size?> {
  columns.map(column => (try passage.cells.get(try column)).reading())
}

// The history keeps every reading of this passage that survives in these books.
pub spec fn keeps(collation: Collation, books: [Book], passage: Int, history: [Size]) -> Bool {
  0 <= passage < collation.passages.size
    and is_faithful(
      books.map(book => attested(collation.manuscripts, collation.passages[passage], book)),
      history,
    )
}

// A reconstruction gives every book a whole text, by a history for each passage.
pub spec fn is_reconstruction(
  collation: Collation,
  tree: Numbered,
  histories: [List<Size>],
) -> Bool {
  histories.size == collation.passages.size
    and every passage, history in histories { keeps(collation, tree.books, passage, history) }
}

pub spec fn total_changes(tree: Numbered, histories: [List<Size>]) -> Int {
  histories.sum(history => change_count(tree.sources, tree.seconds, history))
}

pub fn Evidence.changes(self) -> Int {
  // It's the true minimum: some reconstruction has this many changes, and none has fewer.
  claim any histories: List<List<Size>> {
    is_reconstruction(@collation, @tree, histories) and total_changes(@tree, histories) == result
  } by {
    total_is_reached(self, @explanations.size)
  }

  claim every histories: List<List<Size>> {
    if is_reconstruction(@collation, @tree, histories) { total_changes(@tree, histories) >= result }
  } by {
    total_is_least(self, histories, @explanations.size)
  }

  @explanations.sum(it => it.changes)
}

// Ignoring capitals and punctuation never raises a tree's count, in any passage or in all.
pub proof fn loosening_never_raises(collation: Collation, stemma: Stemma) {
  require stemma.fits(collation.manuscripts)
  claim if collation.loosened() returns loosened
      and weigh(collation, stemma) returns exact
      and weigh(loosened, stemma) returns loose {
    (every at, found in loose.explanations { found.changes <= exact.explanations[at].changes })
      and if loose.changes() returns after and exact.changes() returns before { after <= before }
  }

  if collation.loosened() returns loosened
      and weigh(collation, stemma) returns exact
      and weigh(loosened, stemma) returns loose {
    merging_never_raises(exact, loose, exact.explanations.size)
  }
}

// No tree needs fewer changes than this, though there may be none that needs so few.
pub fn Evidence.floor(self) -> Int {
  claim result == @collation.passages.sum(passage => max(passage.wordings.size - 1, 0))
  claim every tree: Numbered {
    every histories: List<List<Size>> {
      if has_all(tree, @collation.manuscripts) and is_reconstruction(@collation, tree, histories) {
        total_changes(tree, histories) >= result
      }
    }
  } by {
    floor_is_least(@collation, tree, histories, histories.size)
  }

  @collation.passages.sum(passage => passage.floor())
}

// How many times a wording has to arise again, by coincidence. A passage with any resists the tree.
pub fn Evidence.extra_in(self, passage: Size) -> Int {
  require passage < @explanations.size
  claim result >= 0 by { none_is_below_floor(self, passage) }
  claim result
    == @explanations[passage].changes - max(@collation.passages[passage].wordings.size - 1, 0)

  @explanations[passage].changes - @collation.passages[passage].floor()
}

pub fn Evidence.passages_where(self, test: fn(Size) -> Bool) -> List<Size> {
  List.filled_by(@explanations.size, passage => Size(passage)).filter(passage => test(passage))
}

pub fn Evidence.resisting(self) -> List<Size> {
  claim is_in_order(result)
  claim every at: Size {
    result.has(at)
      == (at < @explanations.size and @explanations[at].changes > @collation.passages[at].floor())
  }

  // The page then says that no tree can do better.
  claim result.is_empty() == (@changes() == @floor()) by { floor_is_met(self, @explanations.size) }

  @passages_where(passage => @extra_in(passage) > 0)
}

// The changes that a book's scribe made are between `least` and `most`, among the best histories.
pub data Span { least: Int, most: Int }

// In some reconstruction that has the fewest changes of all, this book's scribe made this many.
pub spec fn Evidence.could_have_made(self, book: Int, changes: Int) -> Bool {
  any histories: List<List<Size>> {
    is_reconstruction(@collation, @tree, histories)
      and total_changes(@tree, histories) == @explanations.sum(it => it.changes)
      and changes_at(@tree, histories, book) == changes
  }
}

pub spec fn changes_at(tree: Numbered, histories: [List<Size>], book: Int) -> Int {
  histories.count(history => differs(tree.sources, tree.seconds, history, book))
}

pub fn Evidence.changes_by(self, book: Size) -> Span {
  require book < @tree.books.size
  claim every changes: Int {
    @could_have_made(book, changes) == (result.least <= changes <= result.most)
  } by {
    range_is_exact(self, book, changes)
  }

  changes = @explanations.map(it => it.change_at(book))
  Span { least: changes.count(it => it is :certain), most: changes.count(it => it is not :absent) }
}

// The history has as few changes as the passage can have in this tree.
pub spec fn Evidence.is_best(self, passage: Int, history: [Size]) -> Bool {
  keeps(@collation, @tree.books, passage, history)
    and change_count(@tree.sources, @tree.seconds, history) == @explanations[passage].changes
}

pub spec fn Evidence.could_read(self, passage: Int, book: Int, wording: Size) -> Bool {
  any history: List<Size> { @is_best(passage, history) and history.get(book) == wording }
}

// What the table has for a book, which is nothing if the book is lost.
pub spec fn Evidence.cell_of(self, passage: Size, book: Size) -> Cell? {
  :surviving(name) = try @tree.books.get(book) else return none
  (try @collation.passages.get(passage)).cells.get(try @collation.manuscripts.find(name))
}

// What's known of one book's text in one passage. An inference may have several wordings, or none
// if the passage survives nowhere.
pub type Knowledge =
  | survives(Size, form: Text)
  | damaged(left: Text, inferred: List<Size>)
  | lost(inferred: List<Size>)

pub fn Knowledge.wordings(self) -> List<Size> {
  match self {
    :survives(wording, _) => [wording]
    :damaged(_, inferred) | :lost(inferred) => inferred
  }
}

pub fn Evidence.knowledge(self, passage: Size, book: Size) -> Knowledge {
  require passage < @explanations.size and book < @tree.books.size

  // What survives is given as it is, and an inference is never passed off as a reading.
  claim match result {
    :survives(wording, form) => @cell_of(passage, book) == Cell.wording(wording, form)
    :damaged(left, _) => @cell_of(passage, book) == Cell.gap(left)
    :lost(_) => @tree.books[book] is not :surviving(_)
  }

  // The wordings are those of all the best histories, once each. So one alone is certain.
  claim is_in_order(result.wordings())
  claim if @collation.passages[passage].wordings.is_empty() {
    result.wordings().is_empty()
  } else {
    every wording: Size {
      result.wordings().has(wording) == @could_read(passage, book, wording)
    }
  }

  proof all_steps_are_the_best(self, passage, book)
  here = @collation.passages[passage]
  inferred: List<Size> = if here.wordings.is_empty() {
    []
  } else {
    @explanations[passage].wordings_of(book)
  }

  :surviving(name) = @tree.books[book] else return :lost(inferred)
  column = @collation.manuscripts.find(name) else panic("the tree is fitted to the table")
  match here.cells[column] {
    :wording(number, form) => :survives(number, form)
    :gap(left) => :damaged(left, inferred)
  }
}

pub fn Evidence.has_gap(self, passage: Size, book: Size) -> Bool {
  claim result == (@cell_of(passage, book) is some(:gap(_)))

  @knowledge(passage, book) is :damaged(..)
}

// No scribe is charged with a change for damage, unless the book has copies that need one. A book
// that borrows from it counts as a copy.
pub proof fn gap_is_no_change(evidence: Evidence, passage: Size, book: Size) {
  require evidence.cell_of(passage, book) is some(:gap(_))
  require not evidence.tree.sources.has(book) and not evidence.tree.seconds.has(book)
  claim evidence.explanations[passage].change_at(book) is :absent

  prove every history: List<Size> {
    if evidence.is_best(passage, history) {
      not differs(evidence.tree.sources, evidence.tree.seconds, history, book)
    }
  } by {
    free_book_follows_source(evidence, passage, book, history)
  }
}

// Some best history has the book borrow this passage, or some has it not do so.
pub spec fn Evidence.could_borrow(self, passage: Int, book: Int, is_borrowed: Bool) -> Bool {
  any history: List<Size> {
    @is_best(passage, history)
      and borrows(@tree.sources, @tree.seconds, history, book) == is_borrowed
  }
}

// What the page and the findings say of a borrowing. A gap could always have held something else,
// so one that's only possible isn't mentioned where the book or its second source has a gap.
pub fn Evidence.borrowed(self, passage: Size, book: Size) -> Borrowed {
  require passage < @explanations.size and book < @tree.books.size
  claim (result is :yes) == not @could_borrow(passage, book, false)
  claim (result is :uncertain)
    == (@could_borrow(passage, book, true)
      and @could_borrow(passage, book, false)
      and @cell_of(passage, book) is not some(:gap(_))
      and @cell_of(passage, @tree.seconds[book] else book) is not some(:gap(_)))

  proof borrowing_is_known(self, passage, book)
  second = @tree.seconds[book] else return :no
  found = @explanations[passage]
  if found.changes == 0 { return :no }
  here = @collation.passages[passage]
  readings = readings_in(here, columns_of(@collation.manuscripts, @tree.books))
  prove readings == @tree.books.map(it => attested(@collation.manuscripts, here, it))
  answer = mixture.borrowed(
    @tree.sources,
    @tree.seconds,
    readings,
    max(here.wordings.size, 1),
    found,
    book,
  )
  is_damaged = @has_gap(passage, book) or @has_gap(passage, second)
  if answer is :uncertain and is_damaged { :no } else { answer }
}

// The passages that need fewer changes after a move, those that need more, and the sum of it all.
// Only `shift` makes one, so its claims hold of every Shift.
pub type Shift {
  pub readonly gained: List<Size>,
  pub readonly lost: List<Size>,
  pub readonly before: Int,
  pub readonly after: Int,
}

pub fn Shift.difference(self) -> Int { @after - @before }

pub fn shift(before: Evidence, after: Evidence) -> Shift {
  require before.explanations.size == after.explanations.size
  claim result.before == before.changes() and result.after == after.changes()
  claim result.difference() == after.changes() - before.changes()
  claim is_in_order(result.gained) and is_in_order(result.lost)
  claim every at: Size {
    if at < before.explanations.size {
      (was, now) = (before.explanations[at].changes, after.explanations[at].changes)
      result.gained.has(at) == (now < was) and result.lost.has(at) == (now > was)
    } else {
      not result.gained.has(at) and not result.lost.has(at)
    }
  }

  // The count never moves without a passage to show for it.
  claim if result.after > result.before { not result.lost.is_empty() } by {
    rise_has_a_passage(before, after, before.explanations.size)
  }

  claim if result.after < result.before { not result.gained.is_empty() } by {
    rise_has_a_passage(after, before, before.explanations.size)
  }

  Shift {
    gained: before.passages_where(
      at => after.explanations[at].changes < before.explanations[at].changes
    ),
    lost: before.passages_where(
      at => after.explanations[at].changes > before.explanations[at].changes
    ),
    before: before.changes(),
    after: after.changes(),
  }
}
