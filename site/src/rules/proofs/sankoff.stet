// The inductive step of `solve`: what's true of a tree stays true when its last copy is put back.
part of sankoff

// `after` is `before` with the costs of copy `last` folded into those of its source.
spec fn is_folded(
  sources: [Size],
  before: [List<Int>],
  after: [List<Int>],
  wordings: Int,
  last: Int,
  least: Int,
) -> Bool {
  is_problem(sources, before, wordings)
    and is_problem(sources, after, wordings)
    and 0 < last < sources.size
    and before[last].has(least)
    and (every cost in before[last] { cost >= least })
    and (every at in 0..sources.size { at == sources[last] or after[at] == before[at] })
    and every wording in 0..wordings {
      after[sources[last]][wording]
        == before[sources[last]][wording] + min(before[last][wording], least + 1)
    }
}

// `larger` is `smaller` with the best steps to copy `last`.
spec fn is_extended(
  sources: [Size],
  own: [Int],
  last: Int,
  least: Int,
  smaller: Solution,
  larger: Solution,
) -> Bool {
  0 < last < sources.size
    and sources[last] < last
    and smaller.steps.size == last
    and larger.steps.size == last + 1
    and larger.cost == smaller.cost
    and (every at in 0..last { larger.steps[at] == smaller.steps[at] })
    and every step: Step {
      larger.steps[last].has(step) == is_best_step(smaller.steps[sources[last]], own, least, step)
    }
}

proof fn price_of_folded(
  sources: [Size],
  before: [List<Int>],
  after: [List<Int>],
  wordings: Int,
  last: Int,
  least: Int,
  history: [Size],
  count: Int,
) {
  require is_folded(sources, before, after, wordings, last, least)
  require is_history(history, sources.size, wordings) and 0 <= count <= last
  claim price(sources, after, history, count)
    == price(sources, before, history, count)
      + if sources[last] < count { min(before[last][history[sources[last]]], least + 1) } else { 0 }

  if count > 0 {
    price_of_folded(sources, before, after, wordings, last, least, history, count - 1)
  }
}

proof fn price_ignores_later(
  sources: [Size],
  costs: [List<Int>],
  history: [Size],
  other: [Size],
  count: Int,
) {
  require is_tree(sources) and history.size == sources.size and other.size == sources.size
  require 0 <= count <= sources.size and every at in 0..count { history[at] == other[at] }
  claim price(sources, costs, history, count) == price(sources, costs, other, count)

  if count > 0 {
    price_ignores_later(sources, costs, history, other, count - 1)
  }
}

// A history costs at least what it does once folded, and the same only if it takes a best step.
proof fn bound_extends(
  sources: [Size],
  before: [List<Int>],
  after: [List<Int>],
  wordings: Int,
  last: Int,
  least: Int,
  smaller: Solution,
  larger: Solution,
) {
  require is_folded(sources, before, after, wordings, last, least)
  require is_extended(sources, before[last], last, least, smaller, larger)
  require is_lower_bound(sources, after, wordings, last, smaller)
  claim is_lower_bound(sources, before, wordings, last + 1, larger)

  prove every history: List<Size> {
    if is_history(history, sources.size, wordings) {
      respects(sources, history, price(sources, before, history, last + 1), larger)
    }
  } by {
    price_of_folded(sources, before, after, wordings, last, least, history, last)
  }
}

// A history of the smaller tree costs the same in the larger, once the last copy takes a best step.
proof fn history_extends(
  sources: [Size],
  before: [List<Int>],
  after: [List<Int>],
  wordings: Int,
  last: Int,
  least: Int,
  history: List<Size>,
  to: Size,
  at: Int,
  step: Step,
) {
  require is_folded(sources, before, after, wordings, last, least)
  require is_history(history, sources.size, wordings) and to < wordings
  require before[last][to] + (if history[sources[last]] == to { 0 } else { 1 })
    == min(before[last][history[sources[last]]], least + 1)
  require takes(sources, history.with_item_at(last, to), at, step)
  claim is_taken(
    sources,
    before,
    wordings,
    last + 1,
    price(sources, after, history, last),
    at,
    step,
  )

  longer = history.with_item_at(last, to)
  price_of_folded(sources, before, after, wordings, last, least, history, last)

  // No earlier copy has the last as its source, so its wording is free to choose.
  price_ignores_later(sources, before, history, longer, last)
}

// Each step, old or new, is taken by a cheapest history of the smaller tree, made one copy longer.
proof fn reach_extends(
  sources: [Size],
  before: [List<Int>],
  after: [List<Int>],
  wordings: Int,
  last: Int,
  least: Int,
  smaller: Solution,
  larger: Solution,
) {
  require is_folded(sources, before, after, wordings, last, least)
  require is_extended(sources, before[last], last, least, smaller, larger)
  require is_reached(sources, after, wordings, last, smaller)
  claim is_reached(sources, before, wordings, last + 1, larger)

  prove every at in 0..last {
    every step: Step {
      if smaller.steps[at].has(step) {
        is_taken(sources, before, wordings, last + 1, larger.cost, at, step)
      }
    }
  } by {
    earlier_step_stays(sources, before, after, wordings, last, least, larger.cost, at, step)
  }

  prove every step: Step {
    if larger.steps[last].has(step) {
      is_taken(sources, before, wordings, last + 1, larger.cost, last, step)
    }
  } by {
    (source, own) = (smaller.steps[sources[last]], before[last])
    cheapest = own.find(least) else 0
    dearer = range_list(0, wordings).first_where(it => source.gives(it) and own[it] > least) else 0
    (from, to) = match step {
      :keeps(wording) => (wording, wording)
      :drops(wording) => (wording, cheapest)
      :makes(wording) => (Size(dearer), wording)
    }

    earlier: Step = if source.has(:keeps(from)) { :keeps(from) } else { :makes(from) }
    last_step_is_taken(
      sources, before, after, wordings, last, least, larger.cost, earlier, from, to, step,
    )
  }
}

proof fn earlier_step_stays(
  sources: [Size],
  before: [List<Int>],
  after: [List<Int>],
  wordings: Int,
  last: Int,
  least: Int,
  cost: Int,
  at: Int,
  step: Step,
) {
  require is_folded(sources, before, after, wordings, last, least)
  require at < last and is_taken(sources, after, wordings, last, cost, at, step)
  claim is_taken(sources, before, wordings, last + 1, cost, at, step)

  prove every history: List<Size> {
    if is_history(history, sources.size, wordings)
        and price(sources, after, history, last) == cost
        and takes(sources, history, at, step) {
      is_taken(sources, before, wordings, last + 1, cost, at, step)
    }
  } by {
    from = history[sources[last]]
    to = if before[last][from] == least { from } else { before[last].find(least) else 0 }
    history_extends(sources, before, after, wordings, last, least, history, to, at, step)
  }
}

proof fn last_step_is_taken(
  sources: [Size],
  before: [List<Int>],
  after: [List<Int>],
  wordings: Int,
  last: Int,
  least: Int,
  cost: Int,
  earlier: Step,
  from: Size,
  to: Size,
  step: Step,
) {
  require is_folded(sources, before, after, wordings, last, least)
  require is_taken(sources, after, wordings, last, cost, sources[last], earlier)
  require (earlier == :keeps(from) or earlier == :makes(from)) and from < wordings and to < wordings
  require before[last][to] + (if from == to { 0 } else { 1 }) == min(before[last][from], least + 1)
  require if from == to { step == :keeps(to) } else { step == :drops(from) or step == :makes(to) }
  claim is_taken(sources, before, wordings, last + 1, cost, last, step)

  prove every history: List<Size> {
    if is_history(history, sources.size, wordings)
        and price(sources, after, history, last) == cost
        and takes(sources, history, sources[last], earlier) {
      is_taken(sources, before, wordings, last + 1, cost, last, step)
    }
  } by {
    history_extends(sources, before, after, wordings, last, least, history, to, last, step)
  }
}

proof fn top_step_is_taken(sources: [Size], costs: [List<Int>], wordings: Int, wording: Size) {
  require is_problem(sources, costs, wordings) and wording < wordings
  claim is_taken(sources, costs, wordings, 1, costs[0][wording], 0, :keeps(wording))

  history = sources.map(_ => wording)
  prove is_history(history, sources.size, wordings) and takes(sources, history, 0, :keeps(wording))
  prove price(sources, costs, history, 1) == costs[0][wording]
}
