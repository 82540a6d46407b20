// Sankoff's algorithm, which finds the cheapest ways to give every copy in a tree a wording.
//
// Copies are numbered so that each comes after its source, which is `sources[copy]`. Copy 0 is the
// top of the tree, and stands as its own source. Wordings are numbered too, and a *history* is a
// list that gives one to each copy. Giving it costs `costs[copy][wording]`, and one more if the
// source has another.
part proofs/sankoff

// The wording of a source, and that of its copy.
pub data Step { from: Size, to: Size }

// `steps` has, for each copy, every step that leads to it in some cheapest history.
pub data Solution { cost: Int, steps: List<List<Step>> }

pub spec fn is_tree(sources: [Size]) -> Bool {
  sources.size > 0 and sources[0] == 0 and every at in 1..sources.size { sources[at] < at }
}

pub spec fn is_problem(sources: [Size], costs: [List<Int>], wordings: Int) -> Bool {
  is_tree(sources)
    and wordings > 0
    and costs.size == sources.size
    and every row in costs { row.size == wordings }
}

pub spec fn is_history(history: [Size], copies: Int, wordings: Int) -> Bool {
  history.size == copies and every wording in history { wording < wordings }
}

pub spec fn takes(sources: [Size], history: [Size], at: Int, step: Step) -> Bool {
  0 <= at < sources.size
    and at < history.size
    and sources[at] < history.size
    and history[sources[at]] == step.from
    and history[at] == step.to
}

// What a history costs, for the first `count` copies.
pub spec fn price(sources: [Size], costs: [List<Int>], history: [Size], count: Int) -> Int {
  last = count - 1
  if not 0 <= last < min(sources.size, min(costs.size, history.size)) { return 0 }
  own = costs[last].get(history[last]) else 0
  change = if history.get(sources[last]) == history[last] { 0 } else { 1 }
  price(sources, costs, history, last) + own + change
}

// Solves the tree of the first `count` copies. The last of them has no copies of its own, so its
// costs are folded into its source's, and the smaller tree is solved first.
pub fn solve(
  sources: [Size],
  take costs: List<List<Int>>,
  wordings: Size,
  count: Size,
) -> Solution {
  proved require is_problem(sources, costs, wordings) and 0 < count <= sources.size
  claim result.steps.size == count and result.steps[0].size > 0
  claim is_lower_bound(sources, costs, wordings, count, result)
  claim is_reached(sources, costs, wordings, count, result)

  last = count - 1
  own = costs[last]
  least = own.min() else panic("there's at least one wording")
  if last == 0 {
    alone = Solution { cost: least, steps: [top_steps(own, least)] }
    prove every step in alone.steps[0] {
      is_taken(sources, costs, wordings, 1, least, 0, step)
    } by {
      top_step_is_taken(sources, costs, wordings, step)
    }

    return alone
  }

  spec before = costs
  source = sources[last]
  costs[source] = folded(costs[source], own, least)
  spec after = costs
  var solution = solve(sources, costs, wordings, last)
  spec smaller = solution
  steps = best_steps(solution.steps[source], own, least)
  solution.steps.push(steps)
  proof bound_extends(sources, before, after, wordings, last, least, smaller, solution)
  proof reach_extends(sources, before, after, wordings, last, least, smaller, solution)
  solution
}

// No history costs less than the solution, and one that costs the same takes only its steps.
pub spec fn is_lower_bound(
  sources: [Size],
  costs: [List<Int>],
  wordings: Int,
  count: Int,
  solution: Solution,
) -> Bool {
  every history: List<Size> {
    if is_history(history, sources.size, wordings) {
      respects(sources, history, price(sources, costs, history, count), solution)
    }
  }
}

pub spec fn respects(sources: [Size], history: [Size], cost: Int, solution: Solution) -> Bool {
  cost >= solution.cost
    and (cost > solution.cost or every at, steps in solution.steps {
      any step in steps { takes(sources, history, at, step) }
    })
}

// Each of the solution's steps is taken by a history that costs just what the solution does.
pub spec fn is_reached(
  sources: [Size],
  costs: [List<Int>],
  wordings: Int,
  count: Int,
  solution: Solution,
) -> Bool {
  every at, steps in solution.steps {
    every step in steps {
      is_taken(sources, costs, wordings, count, solution.cost, at, step)
    }
  }
}

pub spec fn is_taken(
  sources: [Size],
  costs: [List<Int>],
  wordings: Int,
  count: Int,
  cost: Int,
  at: Int,
  step: Step,
) -> Bool {
  any history: List<Size> {
    is_history(history, sources.size, wordings)
      and price(sources, costs, history, count) == cost
      and takes(sources, history, at, step)
  }
}

fn top_steps(own: [Int], least: Int) -> List<Step> {
  claim every step in result {
    step.from == step.to and step.to < own.size and own[step.to] == least
  }

  claim every wording in 0..own.size {
    if own[wording] == least { result.has(Step { from: wording, to: wording }) }
  }

  var steps = List<Step>()
  for wording, cost in own {
    if cost == least { steps.push(Step { from: wording, to: wording }) }
  }

  steps
}

// A copy either keeps its source's wording, or pays one change to have its cheapest.
fn folded(source_costs: [Int], own: [Int], least: Int) -> List<Int> {
  proved require source_costs.size == own.size
  claim result.size == own.size
  claim every wording in 0..own.size {
    result[wording] == source_costs[wording] + min(own[wording], least + 1)
  }

  List.filled_by(own.size, wording => source_costs[wording] + min(own[wording], least + 1))
}

// The source can have the first wording, and then the copy can do no better than the second.
spec fn is_best_step(source_steps: [Step], own: [Int], least: Int, step: Step) -> Bool {
  step.from < own.size
    and step.to < own.size
    and (any earlier in source_steps { earlier.to == step.from })
    and own[step.to] + (if step.from == step.to { 0 } else { 1 }) == min(own[step.from], least + 1)
}

fn best_steps(source_steps: [Step], own: [Int], least: Int) -> List<Step> {
  claim every step: Step {
    result.has(step) == is_best_step(source_steps, own, least, step)
  }

  var steps = List<Step>()
  for from in 0..own.size {
    if not source_steps.any(step => step.to == from) { continue }
    for to, cost in own {
      invariant every step: Step {
        steps.has(step)
          == ((step.from < from or (step.from == from and step.to < to))
            and is_best_step(source_steps, own, least, step))
      }

      change = if from == to { 0 } else { 1 }
      if cost + change == min(own[from], least + 1) { steps.push(Step { from, to }) }
    }
  }

  steps
}
