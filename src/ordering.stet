// Puts reruns in rounds, so that inputs come first.
//
// The order in which results were recorded won't do. A rerun takes the newest replacement of each
// input, which may be later than the result itself, and suspect too. Two reruns can even need each
// other, as when a calibration was redone from a catalog that the first calibration fed.
import graph
import ./records { ResultNumber }

// Each result to rerun, with those of the others that its rerun takes as inputs.
pub type Needs = Map<ResultNumber, List<ResultNumber>>

// Rounds count from 1, and the reruns in one round don't wait for each other.
pub type Rounds = Map<ResultNumber, Int>

// Puts each rerun in the first round that's after all that it needs. Where reruns need each other,
// the oldest goes first.
pub fn rounds_for(needs: Needs) -> Rounds {
  var rounds = Rounds()
  for group in groups_in_order(needs) {
    in_group = Set.of(group)
    for number in group.sorted() {
      inputs = needs.get(number) else panic("a group has only reruns")
      place(edit rounds, number, inputs.filter(input => input < number or not in_group.has(input)))
    }
  }

  rounds
}

// Reruns that need each other share a group, and each group comes after those that it needs.
fn groups_in_order(needs: Needs) -> List<List<ResultNumber>> {
  var edges = List<(ResultNumber, ResultNumber)>()
  for number, inputs in needs {
    for input in inputs { edges.push((number, input)) }
  }

  graph.strongly_connected_components(needs.keys(), edges)
}

fn place(edit rounds: Rounds, number: ResultNumber, after: [ResultNumber]) {
  earlier = after.map(input => rounds.get(input) else panic("an input is placed before its user"))
  rounds[number] = (earlier.max() else 0) + 1
}
