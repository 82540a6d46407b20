// Why the best histories are those of the best plain trees, and why a few more counts find
// every borrowing.
part of mixture

// With no second source, what parsimony.stet finds is all there is.
proof fn plain_is_exact(
  sources: [Size],
  seconds: [Size?],
  readings: [Size?],
  wordings: Int,
  found: Explanation,
) {
  require is_mixture(sources, seconds) and every second in seconds { second is none }
  require found.steps.size == sources.size
  require any history: List<Size> {
    parsimony.explains(sources, readings, wordings, history, found.changes)
  }

  require every history: List<Size> {
    if is_faithful(readings, history) { parsimony.change_count(sources, history) >= found.changes }
  }

  require every history: List<Size> {
    if parsimony.explains(sources, readings, wordings, history, found.changes) {
      every at, steps in found.steps {
        every step: Step {
          if sankoff.takes(sources, history, at, step) { steps.has(step) }
        }
      }
    }
  }

  require every at, steps in found.steps {
    every step: Step {
      if steps.has(step) {
        parsimony.is_possible(sources, readings, wordings, found.changes, at, step)
      }
    }
  }

  claim is_exact(sources, seconds, readings, wordings, found)

  prove every history: List<Size> {
    change_count(sources, seconds, history) == parsimony.change_count(sources, history)
  }
}

// `chosen` and `others` are `sources` and `seconds`, but the borrower has just this one source.
spec fn is_settled(
  sources: [Size],
  seconds: [Size?],
  borrower: Int,
  source: Size,
  chosen: [Size],
  others: [Size?],
) -> Bool {
  is_mixture(sources, seconds)
    and is_mixture(chosen, others)
    and chosen.size == sources.size
    and 0 <= borrower < sources.size
    and (source == sources[borrower] or seconds[borrower] == source)
    and chosen[borrower] == source
    and others[borrower] is none
    and every at in 0..sources.size {
      at == borrower or (chosen[at] == sources[at] and others[at] == seconds[at])
    }
}

// Settling a scribe's source costs a change if they followed only the other, and otherwise nothing.
proof fn settling_counts(
  sources: [Size],
  seconds: [Size?],
  borrower: Int,
  source: Size,
  chosen: [Size],
  others: [Size?],
  history: [Size],
) {
  require is_settled(sources, seconds, borrower, source, chosen, others)
  require history.size == sources.size

  spec is_free =
    differs(sources, seconds, history, borrower) or history[borrower] == history[source]
  claim change_count(chosen, others, history)
    == change_count(sources, seconds, history) + if is_free { 0 } else { 1 }
  claim every at in 0..sources.size {
    every step: Step {
      if is_free and takes(chosen, others, history, at, step) {
        takes(sources, seconds, history, at, step)
      }
    }
  }

  count_differs_at(
    range_list(0, sources.size),
    borrower,
    at => differs(sources, seconds, history, at),
    at => differs(chosen, others, history, at),
  )
}

// Every history needs at least this many changes.
spec fn needs(sources: [Size], seconds: [Size?], readings: [Size?], changes: Int) -> Bool {
  every history: List<Size> {
    if is_faithful(readings, history) { change_count(sources, seconds, history) >= changes }
  }
}

// If settling a source costs nothing, then what's best in the settled tree is best in the whole.
proof fn settled_best_is_best(
  sources: [Size],
  seconds: [Size?],
  borrower: Int,
  source: Size,
  chosen: [Size],
  others: [Size?],
  readings: [Size?],
  wordings: Int,
  found: Explanation,
) {
  require is_settled(sources, seconds, borrower, source, chosen, others)
  require is_exact(chosen, others, readings, wordings, found)
  require needs(sources, seconds, readings, found.changes)
  claim any history: List<Size> {
    explains(sources, seconds, readings, wordings, history, found.changes)
  }

  claim every at, steps in found.steps {
    every step: Step {
      if steps.has(step) {
        is_possible(sources, seconds, readings, wordings, found.changes, at, step)
      }
    }
  }

  prove every history: List<Size> {
    if explains(chosen, others, readings, wordings, history, found.changes) {
      explains(sources, seconds, readings, wordings, history, found.changes)
        and every at in 0..sources.size {
          every step: Step {
            if takes(chosen, others, history, at, step) {
              takes(sources, seconds, history, at, step)
            }
          }
        }
    }
  } by {
    settling_counts(sources, seconds, borrower, source, chosen, others, history)
  }
}

// A history that loses nothing by the settling is among the settled tree's best, if it's as good.
proof fn best_is_settled_best(
  sources: [Size],
  seconds: [Size?],
  borrower: Int,
  source: Size,
  chosen: [Size],
  others: [Size?],
  readings: [Size?],
  wordings: Int,
  found: Explanation,
  history: List<Size>,
) {
  require is_settled(sources, seconds, borrower, source, chosen, others)
  require is_exact(chosen, others, readings, wordings, found)
  require is_faithful(readings, history) and history.size == sources.size
  require differs(sources, seconds, history, borrower) or history[borrower] == history[source]
  claim change_count(sources, seconds, history) >= found.changes
  claim if explains(sources, seconds, readings, wordings, history, found.changes) {
    every at, steps in found.steps {
      every step: Step {
        if takes(chosen, others, history, at, step) { steps.has(step) }
      }
    }
  }

  settling_counts(sources, seconds, borrower, source, chosen, others, history)
}

proof fn better_is_exact(
  sources: [Size],
  seconds: [Size?],
  borrower: Int,
  second: Size,
  switched: [Size],
  others: [Size?],
  readings: [Size?],
  wordings: Int,
  one: Explanation,
  other: Explanation,
  both: Explanation,
) {
  require is_settled(sources, seconds, borrower, second, switched, others)
  require is_settled(sources, seconds, borrower, sources[borrower], sources, others)
  require seconds[borrower] == second and readings.size == sources.size
  require is_exact(sources, others, readings, wordings, one)
  require is_exact(switched, others, readings, wordings, other)
  require is_better_of(one, other, both)
  claim is_exact(sources, seconds, readings, wordings, both)

  first = sources[borrower]
  prove every history: List<Size> {
    if is_faithful(readings, history) {
      change_count(sources, seconds, history) >= both.changes
        and if explains(sources, seconds, readings, wordings, history, both.changes) {
          every at, steps in both.steps {
            every step: Step {
              if takes(sources, seconds, history, at, step) { steps.has(step) }
            }
          }
        }
    }
  } by {
    if history[borrower] == history[second] or history[borrower] != history[first] {
      best_is_settled_best(
        sources, seconds, borrower, second, switched, others, readings, wordings, other, history,
      )
    }

    if history[borrower] == history[first] or history[borrower] != history[second] {
      best_is_settled_best(
        sources, seconds, borrower, first, sources, others, readings, wordings, one, history,
      )
    }
  }

  if one.changes == both.changes {
    settled_best_is_best(
      sources, seconds, borrower, first, sources, others, readings, wordings, one,
    )
  }

  if other.changes == both.changes {
    settled_best_is_best(
      sources, seconds, borrower, second, switched, others, readings, wordings, other,
    )
  }
}

// With no change at all, every copy reads as the top does.
pub proof fn no_change_is_agreement(
  sources: [Size],
  seconds: [Size?],
  history: [Size],
  count: Int,
) {
  require is_mixture(sources, seconds) and history.size == sources.size
  require change_count(sources, seconds, history) == 0 and 0 <= count <= sources.size
  claim every at in 0..count { history[at] == history[0] }

  if count > 0 { no_change_is_agreement(sources, seconds, history, count - 1) }
}

// If all that survives agrees, every copy can have that wording.
pub proof fn agreement_is_free(
  sources: [Size],
  seconds: [Size?],
  readings: [Size?],
  wording: Size,
) {
  require is_mixture(sources, seconds) and readings.size == sources.size
  claim if every reading in readings { reading is none or reading == wording } {
    any history: List<Size> {
      is_faithful(readings, history) and change_count(sources, seconds, history) == 0
    }
  }

  same = sources.map(_ => wording)
  prove every at in 0..sources.size { not differs(sources, seconds, same, at) }
  prove change_count(sources, seconds, same) == 0
  prove if every reading in readings { reading is none or reading == wording } {
    is_faithful(readings, same)
  }
}

// The best histories that keep `held` are those in which the copy and its second source read `own`.
proof fn held_steps_tell(
  sources: [Size],
  seconds: [Size?],
  readings: [Size?],
  wordings: Int,
  found: Explanation,
  at: Size,
  second: Size,
  own: Size,
  held: [Size?],
  narrowed: Explanation,
) {
  require is_mixture(sources, seconds) and readings.size == sources.size
  require at < sources.size and seconds[at] == second
  require is_exact(sources, seconds, readings, wordings, found)
  require found.steps[at].gives(own) and found.steps[second].gives(own)
  require held == readings.with_item_at(at, some(own)).with_item_at(second, some(own))
  require is_exact(sources, seconds, held, wordings, narrowed)

  spec firsts = narrowed.steps[sources[at]]
  claim (narrowed.changes == found.changes
      and any first: Size { first != own and firsts.gives(first) })
    == any history: List<Size> {
      explains(sources, seconds, readings, wordings, history, found.changes)
        and history[at] == own
        and borrows(sources, seconds, history, at)
    }

  gives_is_exact(sources, seconds, readings, wordings, found, at)
  gives_is_exact(sources, seconds, readings, wordings, found, second)
  gives_is_exact(sources, seconds, held, wordings, narrowed, sources[at])
}

// The steps give a copy just the wordings that it has in the best histories.
proof fn gives_is_exact(
  sources: [Size],
  seconds: [Size?],
  readings: [Size?],
  wordings: Int,
  found: Explanation,
  at: Size,
) {
  require is_exact(sources, seconds, readings, wordings, found) and at < sources.size
  claim every history: List<Size> {
    if explains(sources, seconds, readings, wordings, history, found.changes) {
      found.steps[at].gives(history[at])
    }
  }

  claim every wording: Size {
    if found.steps[at].gives(wording) {
      any history: List<Size> {
        explains(sources, seconds, readings, wordings, history, found.changes)
          and history[at] == wording
      }
    }
  }
}

// A history costs the same without the link unless it borrows, and then costs one more.
proof fn saving_needs_borrowing(
  sources: [Size],
  seconds: [Size?],
  at: Size,
  others: [Size?],
  readings: [Size?],
  wordings: Int,
  found: Explanation,
  unlinked: Explanation,
) {
  require at < sources.size and is_settled(sources, seconds, at, sources[at], sources, others)
  require readings.size == sources.size
  require is_exact(sources, seconds, readings, wordings, found)
  require is_exact(sources, others, readings, wordings, unlinked)
  claim (unlinked.changes > found.changes)
    == not can_borrow(sources, seconds, readings, wordings, found.changes, at, false)

  prove every history: List<Size> {
    if is_faithful(readings, history) {
      change_count(sources, others, history)
        == change_count(sources, seconds, history)
          + if borrows(sources, seconds, history, at) { 1 } else { 0 }
    }
  } by {
    settling_counts(sources, seconds, at, sources[at], sources, others, history)
  }
}
