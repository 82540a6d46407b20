// Sankoff's algorithm, which finds the cheapest ways to give every copy in a tree a wording.
//
// Copies are numbered so that each comes after its source, which is `sources[copy]`. Copy 0 is the
// top of the tree, and stands as its own source. Wordings are numbered too, and a *history* is a
// list that gives one to each copy. Giving it costs `costs[copy][wording]`, and one more if the
// source has another.
part proofs/sankoff

// A copy either keeps its source's wording, or drops that and makes another.
pub type Step = keeps(Size) | drops(Size) | makes(Size)

// A set of steps, with three flags for each wording. A list of the pairs that a change could join
// would grow with the square of the wordings, which all tie where scribes spell in their own ways.
pub type Steps { flags: List<u8> }

const kept: u8 = 1
const dropped: u8 = 2
const made: u8 = 4

// How many wordings the passage has.
pub fn Steps.width(self) -> Size { @flags.size }

pub fn Steps.has(self, step: Step) -> Bool {
  match step {
    :keeps(wording) => @is_flagged(wording, kept)
    :drops(wording) => @is_flagged(wording, dropped)
    :makes(wording) => @is_flagged(wording, made)
  }
}

fn Steps.is_flagged(self, wording: Size, flag: u8) -> Bool {
  wording < @flags.size and @flags[wording] & flag != 0
}

// Whether some step leaves the copy with this wording.
pub fn Steps.gives(self, wording: Size) -> Bool {
  claim result == (@has(:keeps(wording)) or @has(:makes(wording)))

  @is_flagged(wording, kept | made)
}

pub fn Steps.can_keep(self) -> Bool {
  claim result == any wording: Size { @has(:keeps(wording)) }

  @flags.any(flags => flags & kept != 0)
}

pub fn Steps.can_change(self) -> Bool {
  claim result == any wording: Size { @has(:makes(wording)) }

  @flags.any(flags => flags & made != 0)
}

// These two return none unless there's just one such wording.
pub fn Steps.only_dropped(self) -> Size? {
  claim every only: Size {
    (result == only) == every wording: Size { @has(:drops(wording)) == (wording == only) }
  }

  @only_flagged(dropped)
}

pub fn Steps.only_made(self) -> Size? {
  claim every only: Size {
    (result == only) == every wording: Size { @has(:makes(wording)) == (wording == only) }
  }

  @only_flagged(made)
}

fn Steps.only_flagged(self, flag: u8) -> Size? {
  first = @flags.find_where(flags => flags & flag != 0)
  if first == @flags.find_last_where(flags => flags & flag != 0) { first } else { none }
}

pub fn Steps.add_all(edit self, more: Steps) {
  proved require @width() == more.width()
  claim @width() == more.width()
  claim every step: Step { @has(step) == ((old self).has(step) or more.has(step)) }

  for wording, flags in more.flags { @flags[wording] |= flags }
}

// `steps` has, for each copy, every step that it takes in some cheapest history.
pub data Solution { cost: Int, steps: List<Steps> }

pub spec fn is_tree(sources: [Size]) -> Bool {
  sources.size > 0 and sources[0] == 0 and every at in 1..sources.size { sources[at] < at }
}

pub spec fn is_problem(sources: [Size], costs: [List<Int>], wordings: Int) -> Bool {
  is_tree(sources)
    and wordings > 0
    and costs.size == sources.size
    and every row in costs { row.size == wordings }
}

pub spec fn is_history(history: [Size], copies: Int, wordings: Int) -> Bool {
  history.size == copies and every wording in history { wording < wordings }
}

pub spec fn takes(sources: [Size], history: [Size], at: Int, step: Step) -> Bool {
  0 <= at < sources.size and at < history.size and sources[at] < history.size and match step {
    :keeps(wording) => history[sources[at]] == wording and history[at] == wording
    :drops(wording) => history[sources[at]] == wording and history[at] != wording
    :makes(wording) => history[sources[at]] != wording and history[at] == wording
  }
}

// What a history costs, for the first `count` copies.
pub spec fn price(sources: [Size], costs: [List<Int>], history: [Size], count: Int) -> Int {
  last = count - 1
  if not 0 <= last < min(sources.size, min(costs.size, history.size)) { return 0 }
  own = costs[last].get(history[last]) else 0
  change = if history.get(sources[last]) == history[last] { 0 } else { 1 }
  price(sources, costs, history, last) + own + change
}

// Solves the tree of the first `count` copies. The last of them has no copies of its own, so its
// costs are folded into its source's, and the smaller tree is solved first.
pub fn solve(
  sources: [Size],
  take costs: List<List<Int>>,
  wordings: Size,
  count: Size,
) -> Solution {
  proved require is_problem(sources, costs, wordings) and 0 < count <= sources.size
  claim result.steps.size == count and every steps in result.steps { steps.width() == wordings }
  claim any wording in 0..wordings { result.steps[0].has(:keeps(wording)) }
  claim is_lower_bound(sources, costs, wordings, count, result)
  claim is_reached(sources, costs, wordings, count, result)

  last = count - 1
  own = costs[last]
  least = own.min() else panic("there's at least one wording")
  if last == 0 {
    alone = Solution { cost: least, steps: [top_steps(own, least)] }
    prove every step: Step {
      if alone.steps[0].has(step) { is_taken(sources, costs, wordings, 1, least, 0, step) }
    } by {
      if step is :keeps(wording) { top_step_is_taken(sources, costs, wordings, wording) }
    }

    return alone
  }

  spec before = costs
  source = sources[last]
  fold(edit costs[source], own, least)
  spec after = costs
  var solution = solve(sources, costs, wordings, last)
  spec smaller = solution
  steps = best_steps(solution.steps[source], own, least)
  solution.steps.push(steps)
  proof bound_extends(sources, before, after, wordings, last, least, smaller, solution)
  proof reach_extends(sources, before, after, wordings, last, least, smaller, solution)
  solution
}

// No history costs less than the solution, and one that costs the same takes only its steps.
pub spec fn is_lower_bound(
  sources: [Size],
  costs: [List<Int>],
  wordings: Int,
  count: Int,
  solution: Solution,
) -> Bool {
  every history: List<Size> {
    if is_history(history, sources.size, wordings) {
      respects(sources, history, price(sources, costs, history, count), solution)
    }
  }
}

pub spec fn respects(sources: [Size], history: [Size], cost: Int, solution: Solution) -> Bool {
  cost >= solution.cost
    and (cost > solution.cost or every at, steps in solution.steps {
      every step: Step {
        if takes(sources, history, at, step) { steps.has(step) }
      }
    })
}

// Each of the solution's steps is taken by a history that costs just what the solution does.
pub spec fn is_reached(
  sources: [Size],
  costs: [List<Int>],
  wordings: Int,
  count: Int,
  solution: Solution,
) -> Bool {
  every at, steps in solution.steps {
    every step: Step {
      if steps.has(step) {
        is_taken(sources, costs, wordings, count, solution.cost, at, step)
      }
    }
  }
}

pub spec fn is_taken(
  sources: [Size],
  costs: [List<Int>],
  wordings: Int,
  count: Int,
  cost: Int,
  at: Int,
  step: Step,
) -> Bool {
  any history: List<Size> {
    is_history(history, sources.size, wordings)
      and price(sources, costs, history, count) == cost
      and takes(sources, history, at, step)
  }
}

fn top_steps(own: [Int], least: Int) -> Steps {
  claim result.width() == own.size
  claim every step: Step {
    result.has(step) == (step is :keeps(wording) and wording < own.size and own[wording] == least)
  }

  Steps { flags: own.map(cost => if cost == least { kept } else { u8(0) }) }
}

// A copy either keeps its source's wording, or pays one change to have its cheapest.
fn fold(edit source_costs: List<Int>, own: [Int], least: Int) {
  proved require source_costs.size == own.size
  claim source_costs.size == own.size
  claim every wording in 0..own.size {
    source_costs[wording] == (old source_costs)[wording] + min(own[wording], least + 1)
  }

  for wording, cost in own { source_costs[wording] += min(cost, least + 1) }
}

// A change costs one more than the copy's cheapest wording. So it may keep a wording of its
// source's that costs no more than that, and may drop one that isn't its cheapest, for any that is.
spec fn is_best_step(source: Steps, own: [Int], least: Int, step: Step) -> Bool {
  match step {
    :keeps(wording) => wording < own.size and source.gives(wording) and own[wording] <= least + 1
    :drops(wording) => wording < own.size and source.gives(wording) and own[wording] > least
    :makes(wording) => wording < own.size
      and own[wording] == least
      and any other in 0..own.size { source.gives(other) and own[other] > least }
  }
}

fn best_steps(source: Steps, own: [Int], least: Int) -> Steps {
  claim result.width() == own.size
  claim every step: Step { result.has(step) == is_best_step(source, own, least, step) }

  can_change = any wording in 0..own.size { source.gives(wording) and own[wording] > least }
  var flags = List.filled(own.size, u8(0))
  for wording, cost in own {
    var flag: u8 = if can_change and cost == least { made } else { 0 }
    if source.gives(wording) {
      if cost <= least + 1 { flag |= kept }
      if cost > least { flag |= dropped }
    }

    flags[wording] = flag
  }

  Steps { flags }
}
