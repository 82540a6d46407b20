// The numbers by which a tree is judged: its count, its floor and each scribe's share.
part of evidence

pub fn Evidence.changes(self) -> Int {
  // It's the true minimum: some reconstruction has this many changes, and none has fewer.
  claim any histories: List<List<Size>> {
    is_reconstruction(@collation, @tree, histories) and total_changes(@tree, histories) == result
  } by {
    total_is_reached(self, @explanations.size)
  }

  claim every histories: List<List<Size>> {
    if is_reconstruction(@collation, @tree, histories) { total_changes(@tree, histories) >= result }
  } by {
    total_is_least(self, histories, @explanations.size)
  }

  @explanations.sum(it => it.changes)
}

// Ignoring capitals and punctuation never raises a tree's count, in any passage or in all.
pub proof fn loosening_never_raises(collation: Collation, stemma: Stemma) {
  require stemma.fits(collation.manuscripts)
  claim if collation.loosened() returns loosened
      and weigh(collation, stemma) returns exact
      and weigh(loosened, stemma) returns loose {
    (every at, found in loose.explanations { found.changes <= exact.explanations[at].changes })
      and if loose.changes() returns after and exact.changes() returns before { after <= before }
  }

  if collation.loosened() returns loosened
      and weigh(collation, stemma) returns exact
      and weigh(loosened, stemma) returns loose {
    merging_never_raises(exact, loose, exact.explanations.size)
  }
}

// No tree needs fewer changes than this, though there may be none that needs so few.
pub fn Evidence.floor(self) -> Int {
  claim result == @collation.passages.sum(passage => max(passage.wordings.size - 1, 0))
  claim every tree: Numbered {
    every histories: List<List<Size>> {
      if has_all(tree, @collation.manuscripts) and is_reconstruction(@collation, tree, histories) {
        total_changes(tree, histories) >= result
      }
    }
  } by {
    floor_is_least(@collation, tree, histories, histories.size)
  }

  @collation.passages.sum(passage => passage.floor())
}

// How many times a wording has to arise again, by coincidence. A passage with any resists the tree.
pub fn Evidence.extra_in(self, passage: Size) -> Int {
  require passage < @explanations.size
  claim result >= 0 by { none_is_below_floor(self, passage) }
  claim result
    == @explanations[passage].changes - max(@collation.passages[passage].wordings.size - 1, 0)

  @explanations[passage].changes - @collation.passages[passage].floor()
}

pub fn Evidence.resisting(self) -> List<Size> {
  claim is_in_order(result)
  claim every at: Size {
    result.has(at)
      == (at < @explanations.size and @explanations[at].changes > @collation.passages[at].floor())
  }

  // The page then says that no tree can do better.
  claim result.is_empty() == (@changes() == @floor()) by { floor_is_met(self, @explanations.size) }

  @passages_where(passage => @extra_in(passage) > 0)
}

// The changes that a book's scribe made are between `least` and `most`, among the best histories.
pub data Span { least: Int, most: Int }

// In some reconstruction that has the fewest changes of all, this book's scribe made this many.
pub spec fn Evidence.could_have_made(self, book: Int, changes: Int) -> Bool {
  any histories: List<List<Size>> {
    is_reconstruction(@collation, @tree, histories)
      and total_changes(@tree, histories) == @explanations.sum(it => it.changes)
      and changes_at(@tree, histories, book) == changes
  }
}

pub spec fn changes_at(tree: Numbered, histories: [List<Size>], book: Int) -> Int {
  histories.count(history => differs(tree.sources, tree.seconds, history, book))
}

pub fn Evidence.changes_by(self, book: Size) -> Span {
  require book < @tree.books.size
  claim every changes: Int {
    @could_have_made(book, changes) == (result.least <= changes <= result.most)
  } by {
    range_is_exact(self, book, changes)
  }

  changes = @explanations.map(it => it.change_at(book))
  Span { least: changes.count(it => it is :certain), most: changes.count(it => it is not :absent) }
}
