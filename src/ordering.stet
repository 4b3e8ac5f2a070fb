// Puts reruns in rounds, so that inputs come first.
//
// The order in which results were recorded won't do. A rerun takes the newest replacement of each
// input, which may be later than the result itself, and suspect too. Two reruns can even need each
// other, as when a calibration was redone from a catalog that the first calibration fed.
import graph
import ./records { ResultNumber }

// Each result to rerun, with those of the others that its rerun takes as inputs.
pub type Needs = Map<ResultNumber, List<ResultNumber>>

// Rounds count from 1, and the reruns in one round don't wait for each other.
pub type Rounds = Map<ResultNumber, Int>

pub spec fn comes_before(rounds: Rounds, first: ResultNumber, second: ResultNumber) -> Bool {
  rounds.get(first) is some(earlier) and rounds.get(second) is some(later) and earlier < later
}

// The graph library finds the groups, and it's only tested that their reruns do need each other.
pub spec fn share_a_loop(needs: Needs, one: ResultNumber, other: ResultNumber) -> Bool {
  any group in groups_in_order(needs) { group.has(one) and group.has(other) }
}

// This rerun has a round, which is after those of all its inputs, apart from newer ones in its
// loop.
pub spec fn is_after_its_inputs(rounds: Rounds, needs: Needs, number: ResultNumber) -> Bool {
  rounds.has(number) and needs.get(number) is some(inputs) and every input in inputs {
    comes_before(rounds, input, number) or (input >= number and share_a_loop(needs, input, number))
  }
}

// Puts each rerun in the first round that's after all that it needs. Where reruns need each other,
// the oldest goes first. Nothing is proved of the groups, so the claim rests on the panics below.
pub fn rounds_for(needs: Needs) -> Rounds {
  claim every number, _ in needs { is_after_its_inputs(result, needs, number) }

  var rounds = Rounds()
  for group in groups_in_order(needs) {
    invariant every placed, _ in rounds { is_after_its_inputs(rounds, needs, placed) }

    in_group = Set.of(group)
    for number in group.sorted() {
      inputs = needs.get(number) else panic("a group has only reruns")
      prove every input in inputs {
        if in_group.has(input) { share_a_loop(needs, input, number) }
      }

      place(edit rounds, number, inputs.filter(input => input < number or not in_group.has(input)))
    }
  }

  if not needs.all((number, _) => rounds.has(number)) { panic("each rerun is in a group") }
  rounds
}

// Reruns that need each other share a group, and each group comes after those that it needs.
fn groups_in_order(needs: Needs) -> List<List<ResultNumber>> {
  var edges = List<(ResultNumber, ResultNumber)>()
  for number, inputs in needs {
    for input in inputs { edges.push((number, input)) }
  }

  graph.strongly_connected_components(needs.keys(), edges)
}

fn place(edit rounds: Rounds, number: ResultNumber, after: [ResultNumber]) {
  claim rounds.has(number) and every input in after { comes_before(rounds, input, number) }
  claim not (old rounds).has(number)
  claim every other: ResultNumber {
    other == number or rounds.get(other) == (old rounds).get(other)
  }

  if rounds.has(number) { panic("a rerun is in just one group") }
  earlier = after.map(input => rounds.get(input) else panic("an input is placed before its user"))
  rounds[number] = (earlier.max() else 0) + 1
}
