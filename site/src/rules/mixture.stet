// The fewest changes that explain one passage, where a scribe may follow either of two sources.
//
// Copies, wordings and histories are numbered as in sankoff.stet. `seconds` has each copy's second
// source, if it has one, and that too comes before the copy. Settling which source each scribe
// followed leaves a plain tree, so the best histories are those of the best such trees.
import ./parsimony { Explanation, is_faithful, is_passage }
import ./sankoff { Step, Steps, is_history, is_tree }

part proofs/mixture

pub spec fn is_mixture(sources: [Size], seconds: [Size?]) -> Bool {
  is_tree(sources)
    and seconds.size == sources.size
    and every at, second in seconds { second is none or (second else 0) < at }
}

// The copy has a second source, and reads as that does.
pub spec fn follows_second(seconds: [Size?], history: [Size], at: Int) -> Bool {
  seconds.get(at) is some(some(second)) and history.get(at) == history.get(second)
}

// A change is a wording that matches neither source.
pub spec fn differs(sources: [Size], seconds: [Size?], history: [Size], at: Int) -> Bool {
  parsimony.differs(sources, history, at) and not follows_second(seconds, history, at)
}

pub spec fn change_count(sources: [Size], seconds: [Size?], history: [Size]) -> Int {
  range_list(0, sources.size).count(at => differs(sources, seconds, history, at))
}

// A scribe keeps the wording of a source that they followed, and a change drops those of both.
pub spec fn takes(sources: [Size], seconds: [Size?], history: [Size], at: Int, step: Step) -> Bool {
  0 <= at < sources.size and match step {
    :keeps(wording) => not differs(sources, seconds, history, at) and history.get(at) == wording
    :makes(wording) => differs(sources, seconds, history, at) and history.get(at) == wording
    :drops(wording) => differs(sources, seconds, history, at)
      and (history.get(sources[at]) == wording
        or (seconds.get(at) is some(some(second)) and history.get(second) == wording))
  }
}

// Whether a faithful history, made of the passage's own wordings, has just this many changes.
pub spec fn explains(
  sources: [Size],
  seconds: [Size?],
  readings: [Size?],
  wordings: Int,
  history: [Size],
  changes: Int,
) -> Bool {
  is_history(history, sources.size, wordings)
    and is_faithful(readings, history)
    and change_count(sources, seconds, history) == changes
}

pub spec fn is_possible(
  sources: [Size],
  seconds: [Size?],
  readings: [Size?],
  wordings: Int,
  changes: Int,
  at: Int,
  step: Step,
) -> Bool {
  any history: List<Size> {
    explains(sources, seconds, readings, wordings, history, changes)
      and takes(sources, seconds, history, at, step)
  }
}

pub spec fn is_exact(
  sources: [Size],
  seconds: [Size?],
  readings: [Size?],
  wordings: Int,
  found: Explanation,
) -> Bool {
  found.steps.size == sources.size
    // The count is the true minimum: some history has that many changes, and none has fewer, even
    // if it gives the lost copies wordings that no manuscript has.
    and (any history: List<Size> {
      explains(sources, seconds, readings, wordings, history, found.changes)
    })
    and (every history: List<Size> {
      if is_faithful(readings, history) { change_count(sources, seconds, history) >= found.changes }
    })
    // No equally good history is left out, and nothing is offered that needs an extra change.
    and (every history: List<Size> {
      if explains(sources, seconds, readings, wordings, history, found.changes) {
        every at, steps in found.steps {
          every step: Step {
            if takes(sources, seconds, history, at, step) { steps.has(step) }
          }
        }
      }
    })
    and every at, steps in found.steps {
      every step: Step {
        if steps.has(step) {
          is_possible(sources, seconds, readings, wordings, found.changes, at, step)
        }
      }
    }
}

pub fn explain(
  sources: [Size],
  seconds: [Size?],
  readings: [Size?],
  wordings: Size,
) -> Explanation {
  proved require is_mixture(sources, seconds) and is_passage(sources, readings, wordings)
  claim is_exact(sources, seconds, readings, wordings, result)
  claim every steps in result.steps { steps.width() == wordings }

  // A surviving reading is never altered.
  claim every at, reading in readings {
    every wording: Size {
      if result.steps[at].gives(wording) { reading is none or reading == wording }
    }
  }

  // Gaps never make a change: if all that survives agrees, there's none.
  claim every wording in 0..wordings {
    if every reading in readings { reading is none or reading == wording } { result.changes == 0 }
  }

  borrower = seconds.find_where(it => it is not none) else {
    plain = parsimony.explain(sources, readings, wordings)
    proof plain_is_exact(sources, seconds, readings, wordings, plain)
    return plain
  }

  second = seconds[borrower] else panic("it has a second source")
  var switched: List<Size> = copy sources, others: List<Size?> = copy seconds
  switched[borrower] = second
  others[borrower] = none
  one = explain(sources, others, readings, wordings)
  other = explain(switched, others, readings, wordings)
  spec by_first = one
  spec by_second = other
  both = better_of(one, other)
  proof better_is_exact(
    sources, seconds, borrower, second, switched, others, readings, wordings, by_first, by_second,
    both,
  )
  both
}

// If the two are equally good, the better has the steps of both.
spec fn is_better_of(one: Explanation, other: Explanation, better: Explanation) -> Bool {
  better.changes == min(one.changes, other.changes)
    and better.steps.size == one.steps.size
    and better.steps.size == other.steps.size
    and every at, steps in better.steps {
      every step: Step {
        steps.has(step)
          == ((one.changes == better.changes and one.steps[at].has(step))
            or (other.changes == better.changes and other.steps[at].has(step)))
      }
    }
}

fn better_of(take one: Explanation, take other: Explanation) -> Explanation {
  proved require one.steps.size == other.steps.size
  proved require every at, steps in one.steps { steps.width() == other.steps[at].width() }
  claim is_better_of(old one, old other, result)
  claim every at, steps in result.steps { steps.width() == (old one).steps[at].width() }

  if one.changes < other.changes { return one }
  if other.changes < one.changes { return other }
  for at, steps in other.steps { one.steps[at].add_all(steps) }
  one
}

// The copy reads as its second source, and not as its first.
pub spec fn borrows(sources: [Size], seconds: [Size?], history: [Size], at: Int) -> Bool {
  parsimony.differs(sources, history, at) and follows_second(seconds, history, at)
}

// Whether a copy borrows in all of the best histories, in some or in none.
pub type Borrowed = yes | uncertain | no

// Some best history has the copy borrow, or some has it not do so.
pub spec fn can_borrow(
  sources: [Size],
  seconds: [Size?],
  readings: [Size?],
  wordings: Int,
  changes: Int,
  at: Size,
  is_borrowed: Bool,
) -> Bool {
  any history: List<Size> {
    explains(sources, seconds, readings, wordings, history, changes)
      and borrows(sources, seconds, history, at) == is_borrowed
  }
}

// A step doesn't say which source was followed, so this takes some more counting.
pub fn borrowed(
  sources: [Size],
  seconds: [Size?],
  readings: [Size?],
  wordings: Size,
  found: Explanation,
  at: Size,
) -> Borrowed {
  proved require is_mixture(sources, seconds) and is_passage(sources, readings, wordings)
  proved require is_exact(sources, seconds, readings, wordings, found) and at < sources.size
  claim (result is not :no)
    == can_borrow(sources, seconds, readings, wordings, found.changes, at, true)
  claim (result is not :yes)
    == can_borrow(sources, seconds, readings, wordings, found.changes, at, false)

  second = seconds[at] else return :no
  if not borrows_in_some(sources, seconds, readings, wordings, found, at, second) { return :no }

  // Every best history borrows just if the link saves a change.
  var others: List<Size?> = copy seconds
  others[at] = none
  unlinked = explain(sources, others, readings, wordings)
  proof saving_needs_borrowing(sources, seconds, at, others, readings, wordings, found, unlinked)
  if unlinked.changes > found.changes { :yes } else { :uncertain }
}

// The copy and its second source are held to each wording that both can have. If either of them
// survives, that's one at most.
fn borrows_in_some(
  sources: [Size],
  seconds: [Size?],
  readings: [Size?],
  wordings: Size,
  found: Explanation,
  at: Size,
  second: Size,
) -> Bool {
  proved require is_mixture(sources, seconds) and is_passage(sources, readings, wordings)
  proved require is_exact(sources, seconds, readings, wordings, found)
  proved require at < sources.size and seconds[at] == second
  claim result == can_borrow(sources, seconds, readings, wordings, found.changes, at, true)

  for own in 0..wordings {
    invariant every history: List<Size> {
      if explains(sources, seconds, readings, wordings, history, found.changes)
          and history[at] < own {
        not borrows(sources, seconds, history, at)
      }
    }

    if not (found.steps[at].gives(own) and found.steps[second].gives(own)) { continue }
    var held: List<Size?> = copy readings
    held[at] = own
    held[second] = own
    narrowed = explain(sources, seconds, held, wordings)
    proof held_steps_tell(
      sources, seconds, readings, wordings, found, at, second, own, held, narrowed,
    )
    firsts = narrowed.wordings_of(sources[at])
    if narrowed.changes == found.changes and firsts.any(first => first != own) { return true }
  }

  false
}
