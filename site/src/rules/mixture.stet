// The fewest changes that explain one passage, where a scribe may follow either of two sources.
//
// Copies, wordings and histories are numbered as in sankoff.stet. `seconds` has each copy's second
// source, if it has one, and that too comes before the copy. Settling which source each scribe
// followed leaves a plain tree, so the best histories are those of the best such trees.
import ./parsimony { Explanation, is_faithful, is_passage }
import ./sankoff { Step, is_history, is_tree }

part proofs/mixture

pub spec fn is_mixture(sources: [Size], seconds: [Size?]) -> Bool {
  is_tree(sources)
    and seconds.size == sources.size
    and every at, second in seconds { second is none or (second else 0) < at }
}

// The copy has a second source, and reads as that does.
pub spec fn follows_second(seconds: [Size?], history: [Size], at: Int) -> Bool {
  seconds.get(at) is some(some(second)) and history.get(at) == history.get(second)
}

// A change is a wording that matches neither source.
pub spec fn differs(sources: [Size], seconds: [Size?], history: [Size], at: Int) -> Bool {
  parsimony.differs(sources, history, at) and not follows_second(seconds, history, at)
}

pub spec fn change_count(sources: [Size], seconds: [Size?], history: [Size]) -> Int {
  range_list(0, sources.size).count(at => differs(sources, seconds, history, at))
}

// A step leads from a source that the scribe followed, or from either if the wording is a change.
pub spec fn takes(sources: [Size], seconds: [Size?], history: [Size], at: Int, step: Step) -> Bool {
  0 <= at < sources.size
    and history.get(at) == step.to
    and (step.from != step.to) == differs(sources, seconds, history, at)
    and (history.get(sources[at]) == step.from
      or (seconds.get(at) is some(some(second)) and history.get(second) == step.from))
}

// Whether a faithful history, made of the passage's own wordings, has just this many changes.
pub spec fn explains(
  sources: [Size],
  seconds: [Size?],
  readings: [Size?],
  wordings: Int,
  history: [Size],
  changes: Int,
) -> Bool {
  is_history(history, sources.size, wordings)
    and is_faithful(readings, history)
    and change_count(sources, seconds, history) == changes
}

pub spec fn is_possible(
  sources: [Size],
  seconds: [Size?],
  readings: [Size?],
  wordings: Int,
  changes: Int,
  at: Int,
  step: Step,
) -> Bool {
  any history: List<Size> {
    explains(sources, seconds, readings, wordings, history, changes)
      and takes(sources, seconds, history, at, step)
  }
}

pub spec fn is_exact(
  sources: [Size],
  seconds: [Size?],
  readings: [Size?],
  wordings: Int,
  found: Explanation,
) -> Bool {
  found.steps.size == sources.size
    // The count is the true minimum: some history has that many changes, and none has fewer, even
    // if it gives the lost copies wordings that no manuscript has.
    and (any history: List<Size> {
      explains(sources, seconds, readings, wordings, history, found.changes)
    })
    and (every history: List<Size> {
      if is_faithful(readings, history) { change_count(sources, seconds, history) >= found.changes }
    })
    // No equally good history is left out, and nothing is offered that needs an extra change.
    and (every history: List<Size> {
      if explains(sources, seconds, readings, wordings, history, found.changes) {
        every at, steps in found.steps {
          any step in steps { takes(sources, seconds, history, at, step) }
        }
      }
    })
    and every at, steps in found.steps {
      every step in steps {
        is_possible(sources, seconds, readings, wordings, found.changes, at, step)
      }
    }
}

pub fn explain(
  sources: [Size],
  seconds: [Size?],
  readings: [Size?],
  wordings: Size,
) -> Explanation {
  proved require is_mixture(sources, seconds) and is_passage(sources, readings, wordings)
  claim is_exact(sources, seconds, readings, wordings, result)

  // A surviving reading is never altered.
  claim every at, reading in readings {
    every step in result.steps[at] { reading is none or reading == step.to }
  }

  // Gaps never make a change: if all that survives agrees, there's none.
  claim every wording in 0..wordings {
    if every reading in readings { reading is none or reading == wording } { result.changes == 0 }
  }

  borrower = seconds.find_where(it => it is not none) else {
    plain = parsimony.explain(sources, readings, wordings)
    proof plain_is_exact(sources, seconds, readings, wordings, plain)
    return plain
  }

  second = seconds[borrower] else panic("it has a second source")
  var switched: List<Size> = copy sources, others: List<Size?> = copy seconds
  switched[borrower] = second
  others[borrower] = none
  one = explain(sources, others, readings, wordings)
  other = explain(switched, others, readings, wordings)
  spec by_first = one
  spec by_second = other
  both = better_of(one, other)
  proof better_is_exact(
    sources, seconds, borrower, second, switched, others, readings, wordings, by_first, by_second,
    both,
  )
  both
}

// If the two are equally good, the better has the steps of both.
spec fn is_better_of(one: Explanation, other: Explanation, better: Explanation) -> Bool {
  better.changes == min(one.changes, other.changes)
    and better.steps.size == one.steps.size
    and better.steps.size == other.steps.size
    and every at, steps in better.steps {
      every step: Step {
        steps.has(step)
          == ((one.changes == better.changes and one.steps[at].has(step))
            or (other.changes == better.changes and other.steps[at].has(step)))
      }
    }
}

fn better_of(take one: Explanation, take other: Explanation) -> Explanation {
  proved require one.steps.size == other.steps.size
  claim is_better_of(old one, old other, result)

  if one.changes < other.changes { return one }
  if other.changes < one.changes { return other }
  for at, steps in other.steps { add_missing(edit one.steps[at], steps) }
  one
}

fn add_missing(edit steps: List<Step>, more: [Step]) {
  claim every step: Step { steps.has(step) == ((old steps).has(step) or more.has(step)) }

  for step in more {
    if not steps.has(step) { steps.push(step) }
  }
}

// The copy reads as its second source, and not as its first.
pub spec fn borrows(sources: [Size], seconds: [Size?], history: [Size], at: Int) -> Bool {
  parsimony.differs(sources, history, at) and follows_second(seconds, history, at)
}

// Whether a copy borrows in all of the best histories, in some or in none.
pub type Borrowed = yes | uncertain | no

// Some best history has the copy borrow, or some has it not do so.
pub spec fn can_borrow(
  sources: [Size],
  seconds: [Size?],
  readings: [Size?],
  wordings: Int,
  changes: Int,
  at: Size,
  is_borrowed: Bool,
) -> Bool {
  any history: List<Size> {
    explains(sources, seconds, readings, wordings, history, changes)
      and borrows(sources, seconds, history, at) == is_borrowed
  }
}

// A step doesn't say which source was followed, so the first source is held to each of its best
// wordings in turn.
pub fn borrowed(
  sources: [Size],
  seconds: [Size?],
  readings: [Size?],
  wordings: Size,
  found: Explanation,
  at: Size,
) -> Borrowed {
  proved require is_mixture(sources, seconds) and is_passage(sources, readings, wordings)
  proved require is_exact(sources, seconds, readings, wordings, found) and at < sources.size
  claim (result is not :no)
    == can_borrow(sources, seconds, readings, wordings, found.changes, at, true)
  claim (result is not :yes)
    == can_borrow(sources, seconds, readings, wordings, found.changes, at, false)

  firsts = found.wordings_of(sources[at])
  var is_in_some = false, is_in_all = true
  for done, first in firsts {
    invariant is_in_some == any earlier in 0..done {
      can_borrow_given(
        sources,
        seconds,
        readings,
        wordings,
        found.changes,
        at,
        firsts[earlier],
        true,
      )
    }

    invariant is_in_all == not any earlier in 0..done {
      can_borrow_given(
        sources,
        seconds,
        readings,
        wordings,
        found.changes,
        at,
        firsts[earlier],
        false,
      )
    }

    var held: List<Size?> = copy readings
    held[sources[at]] = first
    prove first < wordings
    narrowed = explain(sources, seconds, held, wordings)
    proof held_steps_tell(
      sources, seconds, readings, wordings, found, at, first, held, narrowed, true,
    )
    proof held_steps_tell(
      sources, seconds, readings, wordings, found, at, first, held, narrowed, false,
    )
    if narrowed.steps[at].any(step => is_borrowing(step, first)) { is_in_some = true }
    if narrowed.steps[at].any(step => not is_borrowing(step, first)) { is_in_all = false }
  }

  proof firsts_cover(sources, seconds, readings, wordings, found, at, firsts, true)
  proof firsts_cover(sources, seconds, readings, wordings, found, at, firsts, false)
  if not is_in_some { :no } else if is_in_all { :yes } else { :uncertain }
}

// The copy has another wording than its first source, and yet no change.
fn is_borrowing(step: Step, first: Size) -> Bool { step.from == step.to and step.to != first }
