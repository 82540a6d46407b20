// What one book read in one passage, or could have read, and whether it borrowed that.
part of evidence

pub spec fn Evidence.could_read(self, passage: Int, book: Int, wording: Size) -> Bool {
  any history: List<Size> { @is_best(passage, history) and history.get(book) == wording }
}

// What's known of one book's text in one passage. An inference may have several wordings, or none
// if the passage survives nowhere.
pub type Knowledge =
  | survives(Size, form: Text)
  | damaged(left: Text, inferred: List<Size>)
  | lost(inferred: List<Size>)

pub fn Knowledge.wordings(self) -> List<Size> {
  match self {
    :survives(wording, _) => [wording]
    :damaged(_, inferred) | :lost(inferred) => inferred
  }
}

pub fn Evidence.knowledge(self, passage: Size, book: Size) -> Knowledge {
  require passage < @explanations.size and book < @tree.books.size

  // What survives is given as it is, and an inference is never passed off as a reading.
  claim match result {
    :survives(wording, form) => @cell_of(passage, book) == Cell.wording(wording, form)
    :damaged(left, _) => @cell_of(passage, book) == Cell.gap(left)
    :lost(_) => @tree.books[book] is not :surviving(_)
  }

  // The wordings are those of all the best histories, once each. So one alone is certain.
  claim is_in_order(result.wordings())
  claim if @collation.passages[passage].wordings.is_empty() {
    result.wordings().is_empty()
  } else {
    every wording: Size {
      result.wordings().has(wording) == @could_read(passage, book, wording)
    }
  }

  proof all_steps_are_the_best(self, passage, book)
  here = @collation.passages[passage]
  inferred: List<Size> = if here.wordings.is_empty() {
    []
  } else {
    @explanations[passage].wordings_of(book)
  }

  :surviving(name) = @tree.books[book] else return :lost(inferred)
  column = @collation.manuscripts.find(name) else panic("the tree is fitted to the table")
  match here.cells[column] {
    :wording(number, form) => :survives(number, form)
    :gap(left) => :damaged(left, inferred)
  }
}

pub fn Evidence.has_gap(self, passage: Size, book: Size) -> Bool {
  claim result == (@cell_of(passage, book) is some(:gap(_)))

  @knowledge(passage, book) is :damaged(..)
}

// No scribe is charged with a change for damage, unless the book has copies that need one. A book
// that borrows from it counts as a copy.
pub proof fn gap_is_no_change(evidence: Evidence, passage: Size, book: Size) {
  require evidence.cell_of(passage, book) is some(:gap(_))
  require not evidence.tree.sources.has(book) and not evidence.tree.seconds.has(book)
  claim evidence.explanations[passage].change_at(book) is :absent

  prove every history: List<Size> {
    if evidence.is_best(passage, history) {
      not differs(evidence.tree.sources, evidence.tree.seconds, history, book)
    }
  } by {
    free_book_follows_source(evidence, passage, book, history)
  }
}

// Some best history has the book borrow this passage, or some has it not do so.
pub spec fn Evidence.could_borrow(self, passage: Int, book: Int, is_borrowed: Bool) -> Bool {
  any history: List<Size> {
    @is_best(passage, history)
      and borrows(@tree.sources, @tree.seconds, history, book) == is_borrowed
  }
}

// What the page and the findings say of a borrowing. A gap could always have held something else,
// so one that's only possible isn't mentioned where the book or its second source has a gap.
pub fn Evidence.borrowed(self, passage: Size, book: Size) -> Borrowed {
  require passage < @explanations.size and book < @tree.books.size
  claim (result is :yes) == not @could_borrow(passage, book, false)
  claim (result is :uncertain)
    == (@could_borrow(passage, book, true)
      and @could_borrow(passage, book, false)
      and @cell_of(passage, book) is not some(:gap(_))
      and @cell_of(passage, @tree.seconds[book] else book) is not some(:gap(_)))

  proof borrowing_is_known(self, passage, book)
  second = @tree.seconds[book] else return :no
  found = @explanations[passage]
  if found.changes == 0 { return :no }
  here = @collation.passages[passage]
  readings = readings_in(here, columns_of(@collation.manuscripts, @tree.books))
  prove readings == @tree.books.map(it => attested(@collation.manuscripts, here, it))
  answer = mixture.borrowed(@tree.sources, @tree.seconds, readings, here.choices(), found, book)
  is_damaged = @has_gap(passage, book) or @has_gap(passage, second)
  if answer is :uncertain and is_damaged { :no } else { answer }
}
