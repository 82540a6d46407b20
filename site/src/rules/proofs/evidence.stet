// Why what's true of each passage's explanation is true of the figures that are read from them.
part of evidence

import ../parsimony { differs }
import ../sankoff { is_tree }

spec fn Evidence.changes_before(self, count: Int) -> Int {
  require 0 <= count <= @explanations.size

  @explanations[..count].sum(it => it.changes)
}

proof fn total_is_least(evidence: Evidence, histories: [List<Size>], count: Int) {
  require is_reconstruction(evidence.collation, evidence.tree, histories)
  require 0 <= count <= histories.size
  claim total_changes(evidence.tree, histories[..count]) >= evidence.changes_before(count)

  if count > 0 {
    total_is_least(evidence, histories, count - 1)
    prove keeps(evidence.collation, evidence.tree.books, count - 1, histories[count - 1])
    prove change_count(evidence.tree.sources, histories[count - 1])
      >= evidence.explanations[count - 1].changes
  }
}

// These are histories of the first `count` passages, with as few changes as there can be.
spec fn Evidence.is_best_start(self, histories: [List<Size>], count: Int) -> Bool {
  0 <= count <= @explanations.size
    and histories.size == count
    and (every passage, history in histories { keeps(@collation, @tree.books, passage, history) })
    and total_changes(@tree, histories) == @changes_before(count)
}

proof fn total_is_reached(evidence: Evidence, count: Int) {
  require 0 <= count <= evidence.explanations.size
  claim any histories: List<List<Size>> { evidence.is_best_start(histories, count) }

  if count == 0 {
    prove evidence.is_best_start(List<List<Size>>(), 0)
  } else {
    total_is_reached(evidence, count - 1)
    prove any history: List<Size> { evidence.is_best(count - 1, history) }
    prove every start: List<List<Size>> {
      every history: List<Size> {
        if evidence.is_best_start(start, count - 1) and evidence.is_best(count - 1, history) {
          any histories: List<List<Size>> { evidence.is_best_start(histories, count) }
        }
      }
    } by {
      prove evidence.is_best_start(start + [history], count)
    }
  }
}

spec fn Evidence.is_best(self, passage: Int, history: [Size]) -> Bool {
  keeps(@collation, @tree.books, passage, history)
    and change_count(@tree.sources, history) == @explanations[passage].changes
}

// The top's wording, and each one that a change brings in among the first `count` copies.
spec fn arisen(sources: [Size], history: [Size], count: Int) -> List<Int> {
  require history.size == sources.size and 0 < count <= sources.size

  if count == 1 { return [Int(history[0])] }
  earlier = arisen(sources, history, count - 1)
  if differs(sources, history, count - 1) { earlier + [Int(history[count - 1])] } else { earlier }
}

proof fn every_wording_arises(sources: [Size], history: [Size], count: Int) {
  require is_tree(sources) and history.size == sources.size and 0 < count <= sources.size
  claim arisen(sources, history, count).size
    == 1 + range_list(0, count).count(at => differs(sources, history, at))
  claim every at in 0..count { arisen(sources, history, count).has(Int(history[at])) }

  if count > 1 { every_wording_arises(sources, history, count - 1) }
}

// Every wording has a witness in the tree, so all but one of them take a change.
proof fn passage_floor_is_least(
  collation: Collation,
  tree: Numbered,
  passage: Int,
  history: [Size],
) {
  require has_all(tree, collation.manuscripts) and keeps(collation, tree.books, passage, history)
  claim change_count(tree.sources, history) >= collation.passages[passage].floor()

  here = collation.passages[passage]
  every_wording_arises(tree.sources, history, history.size)
  found = arisen(tree.sources, history, history.size)
  prove every number in 0..here.wordings.size { found.has(number) } by {
    if here.cells.find(:wording(number)) is some(column) {
      name = collation.manuscripts[column]
      prove collation.manuscripts.find(name) == column
      prove attested(collation.manuscripts, here, :surviving(name)) == number
      if tree.books.find(:surviving(name)) is some(at) { prove history[at] == number }
    }
  }

  pigeonhole(range_list(0, here.wordings.size), number => number, found)
}

proof fn floor_is_least(collation: Collation, tree: Numbered, histories: [List<Size>], count: Int) {
  require has_all(tree, collation.manuscripts) and is_reconstruction(collation, tree, histories)
  require 0 <= count <= histories.size
  claim total_changes(tree, histories[..count])
    >= collation.passages[..count].sum(passage => passage.floor())

  if count > 0 {
    floor_is_least(collation, tree, histories, count - 1)
    passage_floor_is_least(collation, tree, count - 1, histories[count - 1])
  }
}

proof fn none_is_below_floor(evidence: Evidence, passage: Int) {
  require 0 <= passage < evidence.explanations.size
  claim evidence.explanations[passage].changes >= evidence.collation.passages[passage].floor()

  prove any history: List<Size> { evidence.is_best(passage, history) }
  prove every history: List<Size> {
    if evidence.is_best(passage, history) {
      evidence.explanations[passage].changes >= evidence.collation.passages[passage].floor()
    }
  } by {
    passage_floor_is_least(evidence.collation, evidence.tree, passage, history)
  }
}

proof fn floor_is_met(evidence: Evidence, count: Int) {
  require 0 <= count <= evidence.explanations.size

  spec floor = evidence.collation.passages[..count].sum(passage => passage.floor())
  claim evidence.changes_before(count) >= floor
  claim (evidence.changes_before(count) == floor) == every at in 0..count {
    evidence.explanations[at].changes <= evidence.collation.passages[at].floor()
  }

  if count > 0 {
    floor_is_met(evidence, count - 1)
    none_is_below_floor(evidence, count - 1)
  }
}

proof fn rise_has_a_passage(lower: Evidence, higher: Evidence, count: Int) {
  require 0 <= count <= lower.explanations.size and count <= higher.explanations.size
  claim if higher.changes_before(count) > lower.changes_before(count) {
    any at in 0..count {
      higher.explanations[at].changes > lower.explanations[at].changes
    }
  }

  if count > 0 { rise_has_a_passage(lower, higher, count - 1) }
}
