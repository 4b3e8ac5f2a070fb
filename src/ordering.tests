// The first list has what R1 needs, and so on.
fn needs_of(lists: [List<Int>]) -> Needs {
  var needs = Needs()
  for i, inputs in lists {
    needs[ResultNumber(i + 1)] = inputs.map(input => ResultNumber(input))
  }

  needs
}

fn rounds_of(lists: [List<Int>]) -> List<Int> {
  rounds = rounds_for(needs_of(lists))
  List.filled_by(lists.size, i => rounds.get(ResultNumber(i + 1)) else panic("it has no round"))
}

expect rounds_of([]) == []

test "a rerun waits for the slowest of its inputs" {
  expect rounds_of([[], [1], [], [2, 3]]) == [1, 2, 1, 3]
}

test "an input that was recorded later still comes first" {
  expect rounds_of([[3], [1], []]) == [2, 3, 1]
}

test "in a loop the oldest goes first, and an older result outside it still waits" {
  expect rounds_of([[3], [3], [2]]) == [3, 1, 2]
}

test "inputs come first except in a loop, and nothing waits without cause" (
  drawn: List<(u8?, u8?)>,
) {
  lists = drawn.map(((a, b)) => [a, b].filter_map(pick => pick.map(it => Int(it) % drawn.size + 1)))
  rounds = rounds_of(lists)
  for i, inputs in lists {
    for input in inputs {
      leads_back = graph.reachable([input], number => lists[number - 1]).has(i + 1)
      expect rounds[input - 1] < rounds[i] or (leads_back and input >= i + 1)
    }

    expect rounds[i] == 1 or inputs.any(input => rounds[input - 1] == rounds[i] - 1)
  }
}
