// What a whole table says about one tree.
import ./collation { Cell, Collation, Passage }
import ./mixture { Borrowed, borrows, change_count, differs, explain, explains, is_possible, takes }
import ./parsimony { Change, Explanation, is_faithful, is_in_order }
import ./sankoff { Step }
import ./stemma { Book, Numbered, Stemma }

part evidence/figures, evidence/knowledge, evidence/meaning, evidence/shift
part proofs/evidence

// There's an explanation for each passage. A book is known by its position in `tree.books`.
pub type Evidence {
  pub readonly collation: Collation,
  pub readonly tree: Numbered,
  pub readonly explanations: List<Explanation>,
}
  claim has_all(@tree, @collation.manuscripts)
  claim @explanations.size == @collation.passages.size
  claim every at, passage in @collation.passages {
    is_fewest(@collation.manuscripts, passage, @tree, @explanations[at].changes)
  }
  claim every at, passage in @collation.passages {
    has_just_the_best(@collation.manuscripts, passage, @tree, @explanations[at])
  }

pub fn weigh(collation: Collation, stemma: Stemma) -> Evidence {
  // Otherwise a manuscript's readings would be left out of the count, and nothing would show it.
  require stemma.fits(collation.manuscripts)
  claim result.collation == collation and result.tree == stemma.numbered()

  tree = stemma.numbered()
  columns = columns_of(collation.manuscripts, tree.books)
  explanations = collation.passages.map(
    passage => explain_passage(collation.manuscripts, passage, tree, columns)
  )
  Evidence { collation, tree, explanations }
}

fn explain_passage(
  manuscripts: [Text],
  passage: Passage,
  tree: Numbered,
  columns: [Size?],
) -> Explanation {
  proved require columns == columns_of(manuscripts, tree.books)
  claim is_fewest(manuscripts, passage, tree, result.changes)
  claim has_just_the_best(manuscripts, passage, tree, result)

  readings = readings_in(passage, columns)
  prove readings == tree.books.map(book => attested(manuscripts, passage, book))
  explain(tree.sources, tree.seconds, readings, passage.choices())
}

pub fn columns_of(manuscripts: [Text], books: [Book]) -> List<Size?> {
  books.map(book => if book is :surviving(name) { manuscripts.find(name) } else { none })
}

pub fn readings_in(passage: Passage, columns: [Size?]) -> List<Size?> {
  columns.map(column => (try passage.cells.get(try column)).reading())
}

pub fn Evidence.passages_where(self, test: fn(Size) -> Bool) -> List<Size> {
  List.filled_by(@explanations.size, passage => Size(passage)).filter(passage => test(passage))
}
