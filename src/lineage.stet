// The results around one result, for its page to draw.
import graph
import server/backend { User }
import ./access
import ./records { DefectNumber, ResultNumber }
import ./register { Register }
import ./state { State }
import ./summaries { ResultSummary }

// `inputs` has only those that are in the lineage too. `defects` are those in its own steps.
pub data Relative {
  summary: ResultSummary,
  inputs: List<ResultNumber>,
  defects: List<DefectNumber>,
}

// Each relative comes after its inputs. Those that are furthest away may be `left_out`.
pub data Lineage { relatives: List<Relative>, left_out: Int }

const max_each_way = 10

export query around(user: User, db: State, number: ResultNumber) -> Lineage {
  register = access.register(db, user)
  ancestors = graph.reachable([register.find(number).number], it => register.at(it).recipe.inputs)
  users = users_of(register)
  descendants = graph.reachable([number], it => users.get(it) else [])
  drawn = Set.of(nearest(ancestors) + nearest(descendants))
  relatives = drawn.keys().sorted().map(it => Relative {
    summary: ResultSummary(register, it),
    inputs: register.at(it).recipe.inputs.filter(input => drawn.has(input)),
    defects: register.defects_hit_by(register.at(it).recipe),
  })

  Lineage { relatives, left_out: ancestors.size + descendants.size - 1 - drawn.size }
}

fn users_of(register: Register) -> Map<ResultNumber, List<ResultNumber>> {
  var users = Map<ResultNumber, List<ResultNumber>>()
  for saved in register.ledger {
    for input in saved.recipe.inputs { users.get_or_insert(input, []).push(saved.number) }
  }

  users
}

// A search lists where it started, and then the rest by their distance.
fn nearest(found: Set<ResultNumber>) -> List<ResultNumber> {
  found.keys().first_items(1 + max_each_way)
}
