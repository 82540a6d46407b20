// Why a penalty for altering a reading makes the cheapest histories the best faithful ones.
part of parsimony

import ../sankoff { is_lower_bound, is_problem, is_reached, is_taken, price, respects }

spec fn are_penalties(
  sources: [Size],
  readings: [Size?],
  wordings: Int,
  costs: [List<Int>],
) -> Bool {
  is_passage(sources, readings, wordings)
    and is_problem(sources, costs, wordings)
    and every at, reading in readings {
      every wording in 0..wordings {
        costs[at][wording] == if reading is none or reading == wording { 0 } else { sources.size }
      }
    }
}

// A faithful history costs its changes, which are fewer than the copies. Any other costs more.
proof fn price_is_changes(
  sources: [Size],
  readings: [Size?],
  wordings: Int,
  costs: [List<Int>],
  history: [Size],
  count: Int,
) {
  require are_penalties(sources, readings, wordings, costs)
  require is_history(history, sources.size, wordings) and 0 <= count <= sources.size

  spec cost = price(sources, costs, history, count)
  claim cost >= 0
  claim if every at in 0..count { readings[at] is none or readings[at] == history[at] } {
    cost == range_list(0, count).count(at => differs(sources, history, at)) and cost < max(count, 1)
  } else {
    cost >= sources.size
  }

  if count > 0 {
    price_is_changes(sources, readings, wordings, costs, history, count - 1)
  }
}

// Putting a known wording in place of every unknown one adds no change.
proof fn unknown_wordings_never_help(
  sources: [Size],
  history: [Size],
  known: [Size],
  wordings: Int,
  count: Int,
) {
  require is_tree(sources) and history.size == sources.size and known.size == sources.size
  require every at in 0..sources.size {
    known[at] == if history[at] < wordings { history[at] } else { 0 }
  }

  require 0 <= count <= sources.size
  claim range_list(0, count).count(at => differs(sources, known, at))
    <= range_list(0, count).count(at => differs(sources, history, at))

  if count > 0 {
    unknown_wordings_never_help(sources, history, known, wordings, count - 1)
  }
}

proof fn none_is_better(
  sources: [Size],
  readings: [Size?],
  wordings: Int,
  costs: [List<Int>],
  solution: Solution,
  history: List<Size>,
) {
  require are_penalties(sources, readings, wordings, costs)
  require is_lower_bound(sources, costs, wordings, sources.size, solution)
  require is_faithful(readings, history)
  claim change_count(sources, history) >= solution.cost and solution.cost < sources.size

  known = history.map(wording => if wording < wordings { wording } else { Size(0) })

  // The solver only speaks of known wordings, so the history is first made of those.
  unknown_wordings_never_help(sources, history, known, wordings, sources.size)
  price_is_changes(sources, readings, wordings, costs, known, sources.size)
}

proof fn taken_is_possible(
  sources: [Size],
  readings: [Size?],
  wordings: Int,
  costs: [List<Int>],
  cost: Int,
  at: Int,
  step: Step,
) {
  require are_penalties(sources, readings, wordings, costs) and cost < sources.size
  require is_taken(sources, costs, wordings, sources.size, cost, at, step)
  claim is_possible(sources, readings, wordings, cost, at, step)

  prove every history: List<Size> {
    if is_history(history, sources.size, wordings)
        and price(sources, costs, history, sources.size) == cost {
      explains(sources, readings, wordings, history, cost)
    }
  } by {
    price_is_changes(sources, readings, wordings, costs, history, sources.size)
  }
}

proof fn solution_explains(
  sources: [Size],
  readings: [Size?],
  wordings: Int,
  costs: [List<Int>],
  solution: Solution,
) {
  require are_penalties(sources, readings, wordings, costs)
  require is_lower_bound(sources, costs, wordings, sources.size, solution)
  require is_reached(sources, costs, wordings, sources.size, solution)
  claim every history: List<Size> {
    if is_faithful(readings, history) { change_count(sources, history) >= solution.cost }
  } by {
    none_is_better(sources, readings, wordings, costs, solution, history)
  }

  claim every history: List<Size> {
    if explains(sources, readings, wordings, history, solution.cost) {
      every at, steps in solution.steps {
        every step: Step {
          if takes(sources, history, at, step) { steps.has(step) }
        }
      }
    }
  }

  claim every at, steps in solution.steps {
    every step: Step {
      if steps.has(step) {
        is_possible(sources, readings, wordings, solution.cost, at, step)
      }
    }
  } by {
    none_is_better(sources, readings, wordings, costs, solution, readings.map(it => it else 0))
    taken_is_possible(sources, readings, wordings, costs, solution.cost, at, step)
  }
}

proof fn agreement_is_free(sources: [Size], readings: [Size?], wordings: Int, wording: Size) {
  require is_passage(sources, readings, wordings)
  claim if every reading in readings { reading is none or reading == wording } {
    any history: List<Size> {
      is_faithful(readings, history) and change_count(sources, history) == 0
    }
  }

  same = sources.map(_ => wording)
  prove every at in 0..sources.size { not differs(sources, same, at) }
  prove change_count(sources, same) == 0
  prove if every reading in readings { reading is none or reading == wording } {
    is_faithful(readings, same)
  }
}
