// The fewest changes that explain one passage, and every way of getting by with so few.
//
// Copies, wordings and histories are numbered as in sankoff.stet. `readings` has the wording of
// each copy whose text survives here. It has none both for a lost copy and for a damaged one, so
// nothing below can treat a gap as a wording.
import ./sankoff { Solution, Step, Steps, is_history, is_tree, takes }

part proofs/parsimony

// `steps` has, for each copy, the wordings that it keeps, drops and makes in the best histories.
pub data Explanation { changes: Int, steps: List<Steps> }

// A history is faithful if it leaves every surviving reading as it is.
pub spec fn is_faithful(readings: [Size?], history: [Size]) -> Bool {
  history.size == readings.size
    and every at, reading in readings { reading is none or reading == history[at] }
}

// The number of copies that differ from their source.
pub spec fn change_count(sources: [Size], history: [Size]) -> Int {
  range_list(0, sources.size).count(at => differs(sources, history, at))
}

pub spec fn differs(sources: [Size], history: [Size], at: Int) -> Bool {
  sources.get(at) is some(source) and history.get(at) != history.get(source)
}

pub spec fn is_passage(sources: [Size], readings: [Size?], wordings: Int) -> Bool {
  is_tree(sources)
    and wordings > 0
    and readings.size == sources.size
    and every reading in readings { (reading else 0) < wordings }
}

// Whether a faithful history, made of the passage's own wordings, has just this many changes.
pub spec fn explains(
  sources: [Size],
  readings: [Size?],
  wordings: Int,
  history: [Size],
  changes: Int,
) -> Bool {
  is_history(history, sources.size, wordings)
    and is_faithful(readings, history)
    and change_count(sources, history) == changes
}

pub fn explain(sources: [Size], readings: [Size?], wordings: Size) -> Explanation {
  proved require is_passage(sources, readings, wordings)
  claim result.steps.size == sources.size
  claim every steps in result.steps { steps.width() == wordings }

  // The count is the true minimum: some history has that many changes, and none has fewer, even
  // if it gives the lost copies wordings that no manuscript has.
  claim any history: List<Size> {
    explains(sources, readings, wordings, history, result.changes)
  }

  claim every history: List<Size> {
    if is_faithful(readings, history) { change_count(sources, history) >= result.changes }
  }

  // No equally good history is left out, and nothing is offered that needs an extra change.
  claim every history: List<Size> {
    if explains(sources, readings, wordings, history, result.changes) {
      every at, steps in result.steps {
        every step: Step {
          if takes(sources, history, at, step) { steps.has(step) }
        }
      }
    }
  }

  claim every at, steps in result.steps {
    every step: Step {
      if steps.has(step) {
        is_possible(sources, readings, wordings, result.changes, at, step)
      }
    }
  }

  // A surviving reading is never altered.
  claim every at, reading in readings {
    every wording: Size {
      if result.steps[at].gives(wording) { reading is none or reading == wording }
    }
  }

  // Gaps never make a change: if all that survives agrees, there's none.
  claim every wording in 0..wordings {
    if every reading in readings { reading is none or reading == wording } { result.changes == 0 }
  } by {
    agreement_is_free(sources, readings, wordings, wording)
  }

  costs = readings.map(reading => costs_of(reading, wordings, sources.size))
  spec penalties = costs
  solution = sankoff.solve(sources, costs, wordings, sources.size)
  proof solution_explains(sources, readings, wordings, penalties, solution)
  Explanation { changes: solution.cost, steps: solution.steps }
}

// The numbers rise, so none is there twice.
pub spec fn is_in_order(numbers: [Size]) -> Bool {
  every later in 0..numbers.size {
    every earlier in 0..later { numbers[earlier] < numbers[later] }
  }
}

// The wordings that a copy has in the best histories, in order. More than one means uncertainty.
pub fn Explanation.wordings_of(self, at: Size) -> List<Size> {
  require at < @steps.size
  claim is_in_order(result)
  claim every wording: Size { result.has(wording) == @steps[at].gives(wording) }

  var wordings = List<Size>()
  for wording in 0..@steps[at].width() {
    if @steps[at].gives(wording) { wordings.push(wording) }
  }

  wordings
}

// Whether a copy differs from its source in all of the best histories, in some or in none.
pub type Change = certain | possible | absent

pub fn Explanation.change_at(self, at: Size) -> Change {
  require at < @steps.size

  spec can_keep = any wording: Size { @steps[at].has(:keeps(wording)) }
  spec can_make = any wording: Size { @steps[at].has(:makes(wording)) }
  claim (result is :absent) == not can_make
  claim (result is :possible) == (can_keep and can_make)

  if not @steps[at].can_change() { return :absent }
  if @steps[at].can_keep() { :possible } else { :certain }
}

pub spec fn is_possible(
  sources: [Size],
  readings: [Size?],
  wordings: Int,
  changes: Int,
  at: Int,
  step: Step,
) -> Bool {
  any history: List<Size> {
    explains(sources, readings, wordings, history, changes) and takes(sources, history, at, step)
  }
}

// Altering a surviving reading costs more than a change on every branch would, so it never pays.
fn costs_of(reading: Size?, wordings: Size, penalty: Size) -> List<Int> {
  List.filled_by(wordings, wording => if reading is none or reading == wording {
    0
  } else {
    penalty
  })
}
