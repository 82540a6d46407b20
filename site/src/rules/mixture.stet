// The fewest changes that explain one passage, where a scribe may follow either of two sources.
//
// Copies, wordings and histories are numbered as in sankoff.stet. `seconds` has each copy's second
// source, if it has one, and that too comes before the copy. Settling which source each scribe
// followed leaves a plain tree, so the best histories are those of the best such trees.
import ./parsimony { Explanation, is_faithful, is_passage }
import ./sankoff { Step, is_history, is_tree }

pub spec fn is_mixture(sources: [Size], seconds: [Size?]) -> Bool {
  is_tree(sources)
    and seconds.size == sources.size
    and every at, second in seconds { second is none or (second else 0) < at }
}

// The copy has a second source, and reads as that does.
pub spec fn follows_second(seconds: [Size?], history: [Size], at: Int) -> Bool {
  seconds.get(at) is some(some(second)) and history.get(at) == history.get(second)
}

// A change is a wording that matches neither source.
pub spec fn differs(sources: [Size], seconds: [Size?], history: [Size], at: Int) -> Bool {
  parsimony.differs(sources, history, at) and not follows_second(seconds, history, at)
}

pub spec fn change_count(sources: [Size], seconds: [Size?], history: [Size]) -> Int {
  range_list(0, sources.size).count(at => differs(sources, seconds, history, at))
}

// A step leads from a source that the scribe followed, or from either if the wording is a change.
pub spec fn takes(sources: [Size], seconds: [Size?], history: [Size], at: Int, step: Step) -> Bool {
  0 <= at < sources.size
    and history.get(at) == step.to
    and (step.from != step.to) == differs(sources, seconds, history, at)
    and (history.get(sources[at]) == step.from
      or (seconds.get(at) is some(some(second)) and history.get(second) == step.from))
}

// Whether a faithful history, made of the passage's own wordings, has just this many changes.
pub spec fn explains(
  sources: [Size],
  seconds: [Size?],
  readings: [Size?],
  wordings: Int,
  history: [Size],
  changes: Int,
) -> Bool {
  is_history(history, sources.size, wordings)
    and is_faithful(readings, history)
    and change_count(sources, seconds, history) == changes
}

pub spec fn is_possible(
  sources: [Size],
  seconds: [Size?],
  readings: [Size?],
  wordings: Int,
  changes: Int,
  at: Int,
  step: Step,
) -> Bool {
  any history: List<Size> {
    explains(sources, seconds, readings, wordings, history, changes)
      and takes(sources, seconds, history, at, step)
  }
}

pub fn explain(
  sources: [Size],
  seconds: [Size?],
  readings: [Size?],
  wordings: Size,
) -> Explanation {
  proved require is_mixture(sources, seconds) and is_passage(sources, readings, wordings)
  claim result.steps.size == sources.size

  // The count is the true minimum: some history has that many changes, and none has fewer, even
  // if it gives the lost copies wordings that no manuscript has.
  claim any history: List<Size> {
    explains(sources, seconds, readings, wordings, history, result.changes)
  }

  claim every history: List<Size> {
    if is_faithful(readings, history) { change_count(sources, seconds, history) >= result.changes }
  }

  // No equally good history is left out, and nothing is offered that needs an extra change.
  claim every history: List<Size> {
    if explains(sources, seconds, readings, wordings, history, result.changes) {
      every at, steps in result.steps {
        any step in steps { takes(sources, seconds, history, at, step) }
      }
    }
  }

  claim every at, steps in result.steps {
    every step in steps {
      is_possible(sources, seconds, readings, wordings, result.changes, at, step)
    }
  }

  // A surviving reading is never altered.
  claim every at, reading in readings {
    every step in result.steps[at] { reading is none or reading == step.to }
  }

  // Gaps never make a change: if all that survives agrees, there's none.
  claim every wording in 0..wordings {
    if every reading in readings { reading is none or reading == wording } { result.changes == 0 }
  }

  borrower = seconds.find_where(it => it is not none)
    else return parsimony.explain(sources, readings, wordings)
  var switched: List<Size> = copy sources, others: List<Size?> = copy seconds
  switched[borrower] = others[borrower].take() else panic("it has a second source")
  better_of(
    explain(sources, others, readings, wordings),
    explain(switched, others, readings, wordings),
  )
}

// If the two are equally good, this has the steps of both.
fn better_of(take one: Explanation, take other: Explanation) -> Explanation {
  proved require one.steps.size == other.steps.size

  if one.changes < other.changes { return one }
  if other.changes < one.changes { return other }
  for at, steps in other.steps {
    for step in steps {
      if not one.steps[at].has(step) { one.steps[at].push(step) }
    }
  }

  one
}

// The copy reads as its second source, and not as its first.
pub spec fn borrows(sources: [Size], seconds: [Size?], history: [Size], at: Int) -> Bool {
  parsimony.differs(sources, history, at) and follows_second(seconds, history, at)
}

// Whether a copy borrows in all of the best histories, in some or in none.
pub type Borrowed = yes | uncertain | no

// A step doesn't say which source was followed. So the first source is held to each of its best
// wordings in turn, and the copy borrows if it then has another without a change.
pub fn borrowed(
  sources: [Size],
  seconds: [Size?],
  readings: [Size?],
  wordings: Size,
  found: Explanation,
  at: Size,
) -> Borrowed {
  var can_borrow = false, can_refrain = false
  for first in found.wordings_of(sources[at]) {
    var held: List<Size?> = copy readings
    held[sources[at]] = first
    steps = explain(sources, seconds, held, wordings).steps[at]
    if steps.any(step => step.from == step.to and step.to != first) { can_borrow = true }
    if steps.any(step => step.from != step.to or step.to == first) { can_refrain = true }
  }

  if not can_borrow { :no } else if can_refrain { :uncertain } else { :yes }
}
