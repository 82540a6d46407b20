// The terms in which the claims are put. They never run, and are kept apart from the code that they
// check even where they look like it, so that one slip can't change both.
part of evidence

pub spec fn has_all(tree: Numbered, manuscripts: [Text]) -> Bool {
  every name in manuscripts { tree.books.has(:surviving(name)) }
}

// What the table says that a book reads. That's nothing if it's lost, or if it has a gap here.
pub spec fn attested(manuscripts: [Text], passage: Passage, book: Book) -> Size? {
  :surviving(name) = book else return none
  :wording(number, _) = try passage.cells.get(try manuscripts.find(name)) else return none
  number
}

// The passage takes this many changes in some history, and fewer in none.
pub spec fn is_fewest(manuscripts: [Text], passage: Passage, tree: Numbered, changes: Int) -> Bool {
  readings = tree.books.map(book => attested(manuscripts, passage, book))
  (any history: List<Size> {
    is_faithful(readings, history) and change_count(tree.sources, tree.seconds, history) == changes
  })
    and every history: List<Size> {
      if is_faithful(readings, history) {
        change_count(tree.sources, tree.seconds, history) >= changes
      }
    }
}

// The wordings below this number are those that an explanation speaks of. They're the passage's
// own, or a single stand-in if it has none, since a history has to give each book something.
pub spec fn known_wordings(passage: Passage) -> Int {
  if passage.wordings.is_empty() { 1 } else { passage.wordings.size }
}

// The explanation has the steps of every best history, and of no other.
pub spec fn has_just_the_best(
  manuscripts: [Text],
  passage: Passage,
  tree: Numbered,
  found: Explanation,
) -> Bool {
  readings = tree.books.map(book => attested(manuscripts, passage, book))
  wordings = known_wordings(passage)
  found.steps.size == tree.books.size
    and (every at, steps in found.steps {
      every step: Step {
        if steps.has(step) {
          is_possible(tree.sources, tree.seconds, readings, wordings, found.changes, at, step)
        }
      }
    })
    and every history: List<Size> {
      if explains(tree.sources, tree.seconds, readings, wordings, history, found.changes) {
        every at, steps in found.steps {
          every step: Step {
            if takes(tree.sources, tree.seconds, history, at, step) { steps.has(step) }
          }
        }
      }
    }
}

// The history keeps every reading of this passage that survives in these books.
pub spec fn keeps(collation: Collation, books: [Book], passage: Int, history: [Size]) -> Bool {
  0 <= passage < collation.passages.size
    and is_faithful(
      books.map(book => attested(collation.manuscripts, collation.passages[passage], book)),
      history,
    )
}

// A reconstruction gives every book a whole text, by a history for each passage.
pub spec fn is_reconstruction(
  collation: Collation,
  tree: Numbered,
  histories: [List<Size>],
) -> Bool {
  histories.size == collation.passages.size
    and every passage, history in histories { keeps(collation, tree.books, passage, history) }
}

pub spec fn total_changes(tree: Numbered, histories: [List<Size>]) -> Int {
  histories.sum(history => change_count(tree.sources, tree.seconds, history))
}

// The history has as few changes as the passage can have in this tree.
pub spec fn Evidence.is_best(self, passage: Int, history: [Size]) -> Bool {
  keeps(@collation, @tree.books, passage, history)
    and change_count(@tree.sources, @tree.seconds, history) == @explanations[passage].changes
}

// What the table has for a book, which is nothing if the book is lost.
pub spec fn Evidence.cell_of(self, passage: Size, book: Size) -> Cell? {
  :surviving(name) = try @tree.books.get(book) else return none
  (try @collation.passages.get(passage)).cells.get(try @collation.manuscripts.find(name))
}
