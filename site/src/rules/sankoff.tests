test "a lone copy takes each of its cheapest wordings" {
  solution = solve([0], [[4, 2, 2]], 3, 1)
  expect solution.cost == 2
  expect solution.steps == [[Step { from: 1, to: 1 }, Step { from: 2, to: 2 }]]
}

test "a copy changes its wording only if that saves at least as much as it costs" {
  expect solve([0, 0], [[0, 9], [0, 0]], 2, 2).steps[1] == [Step { from: 0, to: 0 }]
  expect solve([0, 0], [[0, 9], [2, 0]], 2, 2).steps[1] == [Step { from: 0, to: 1 }]

  tied = solve([0, 0], [[0, 9], [1, 0]], 2, 2)
  expect tied.cost == 1
  expect tied.steps[1] == [Step { from: 0, to: 0 }, Step { from: 0, to: 1 }]
}
