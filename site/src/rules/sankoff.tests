fn Steps.listed(self) -> List<Step> {
  all = List.filled_by(@width(), it => [Step.keeps(it), Step.drops(it), Step.makes(it)])
  all.flat_map(three => three.filter(step => @has(step)))
}

test "a lone copy takes each of its cheapest wordings" {
  solution = solve([0], [[4, 2, 2]], 3, 1)
  expect solution.cost == 2
  expect solution.steps.map(it => it.listed()) == [[:keeps(1), :keeps(2)]]
}

test "a copy changes its wording only if that saves at least as much as it costs" {
  expect solve([0, 0], [[0, 9], [0, 0]], 2, 2).steps[1].listed() == [:keeps(0)]
  expect solve([0, 0], [[0, 9], [2, 0]], 2, 2).steps[1].listed() == [:drops(0), :makes(1)]

  tied = solve([0, 0], [[0, 9], [1, 0]], 2, 2)
  expect tied.cost == 1
  expect tied.steps[1].listed() == [:keeps(0), :drops(0), :makes(1)]
}
