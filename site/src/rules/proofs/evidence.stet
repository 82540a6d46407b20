// Why what's true of each passage's explanation is true of the figures that are read from them.
part of evidence

spec fn Evidence.changes_before(self, count: Int) -> Int {
  require 0 <= count <= @explanations.size

  @explanations[..count].sum(it => it.changes)
}

proof fn total_is_least(evidence: Evidence, histories: [List<Size>], count: Int) {
  require is_reconstruction(evidence.collation, evidence.tree, histories)
  require 0 <= count <= histories.size
  claim total_changes(evidence.tree, histories[..count]) >= evidence.changes_before(count)

  if count > 0 {
    total_is_least(evidence, histories, count - 1)
    prove keeps(evidence.collation, evidence.tree.books, count - 1, histories[count - 1])
    prove change_count(evidence.tree.sources, histories[count - 1])
      >= evidence.explanations[count - 1].changes
  }
}

// These are histories of the first `count` passages, with as few changes as there can be.
spec fn Evidence.is_best_start(self, histories: [List<Size>], count: Int) -> Bool {
  0 <= count <= @explanations.size
    and histories.size == count
    and (every passage, history in histories { keeps(@collation, @tree.books, passage, history) })
    and total_changes(@tree, histories) == @changes_before(count)
}

proof fn total_is_reached(evidence: Evidence, count: Int) {
  require 0 <= count <= evidence.explanations.size
  claim any histories: List<List<Size>> { evidence.is_best_start(histories, count) }

  if count == 0 {
    prove evidence.is_best_start(List<List<Size>>(), 0)
  } else {
    total_is_reached(evidence, count - 1)
    prove any history: List<Size> { evidence.is_best(count - 1, history) }
    prove every start: List<List<Size>> {
      every history: List<Size> {
        if evidence.is_best_start(start, count - 1) and evidence.is_best(count - 1, history) {
          any histories: List<List<Size>> { evidence.is_best_start(histories, count) }
        }
      }
    } by {
      prove evidence.is_best_start(start + [history], count)
    }
  }
}

spec fn Evidence.is_best(self, passage: Int, history: [Size]) -> Bool {
  keeps(@collation, @tree.books, passage, history)
    and change_count(@tree.sources, history) == @explanations[passage].changes
}
