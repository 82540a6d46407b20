test "a shared wording is one change under a shared source, and two otherwise" {
  expect explain([0, 0, 0, 0, 3, 3], [none, 0, 0, none, 1, 1], 2).changes == 1
  expect explain([0, 0, 0, 0, 0], [none, 0, 0, 1, 1], 2).changes == 2
}

test "two copies that differ leave their lost source uncertain" {
  found = explain([0, 0, 0], [none, 0, 1], 2)
  expect found.changes == 1
  expect found.wordings_of(0) == [0, 1]
  expect found.change_at(1) is :possible and found.change_at(2) is :possible
}

test "a surviving source keeps its reading, however many of its copies disagree" {
  found = explain([0, 0, 1, 1, 1], [none, 0, 1, 1, 1], 2)
  expect found.changes == 3
  expect found.wordings_of(1) == [0]
  expect found.change_at(1) is :absent and found.change_at(2) is :certain
}

test "a gap neither casts a vote nor hides a change" {
  expect explain([0, 0, 0, 0, 0], [none, 0, 1, none, none], 2).wordings_of(0) == [0, 1]
  expect explain([0, 0, 1, 2], [none, 0, none, 1], 2).changes == 1
  expect explain([0, 0, 1], [none, none, none], 1).changes == 0
}

type Wording = Size where it < 3

// Tries all the histories, with a fourth wording that no manuscript has.
fn best_by_trial(sources: [Size], readings: [Size?]) -> (Int, List<List<Size>>) {
  var histories: List<List<Size>> = [[]]
  for reading in readings {
    choices: List<Size> = if reading is some(wording) { [wording] } else { [0, 1, 2, 3] }
    histories = histories.flat_map(start => choices.map(wording => start + [wording]))
  }

  fewest = histories.map(history => changes_in(sources, history)).min() else panic("there's one")
  (fewest, histories.filter(history => changes_in(sources, history) == fewest))
}

fn changes_in(sources: [Size], history: [Size]) -> Int {
  var changes = 0
  for at, source in sources {
    if history[at] != history[source] { changes += 1 }
  }

  changes
}

test "it agrees with trying every history" (top: Wording, rest: [(u8, Wording?); 5], turn: u8) {
  var sources: List<Size> = [0], readings: List<Size?> = [none]
  for (source, reading) in rest {
    sources.push(Size(source) % sources.size)
    readings.push(reading.map(it => Size(it)))
  }

  // With no reading at all, every wording is as good as any other, known or not.
  readings[Size(turn) % readings.size] = Size(top)

  found = explain(sources, readings, 3)
  (fewest, best) = best_by_trial(sources, readings)
  expect found.changes == fewest
  for at, source in sources {
    expect Set.of(found.wordings_of(at)) == Set.of(best.map(history => history[at]))
    changed = best.count(history => history[at] != history[source])
    expect (found.change_at(at) is :absent) == (changed == 0)
    expect (found.change_at(at) is :certain) == (changed == best.size)
  }
}

test "however many wordings tie, each of them is offered" {
  wordings: Size = each(2, 31, 32, 33, 64, 65, 300)
  all = List.filled_by(wordings, wording => Size(wording))
  found = explain(List.filled(wordings + 1, Size(0)), [none] + all.map(it => some(it)), wordings)
  expect found.changes == wordings - 1 and found.wordings_of(0) == all
  expect found.wordings_of(wordings) == [wordings - 1] and found.change_at(wordings) is :possible
}
