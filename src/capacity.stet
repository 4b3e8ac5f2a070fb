// How much a register may hold. Each read works on all of it, so every screen has to open within a
// request's memory and time (routes.stet) at these limits. slow/full_register.py tries that.
import ./records { Defect, Result }
import ./state { State }

// `State.rules` refuses a change that takes one of these over its limit. A pair is a standing
// defect with a result or an input, which is what tracing goes through.
pub table Measure | limit: Int  | refusal: Literal {
  members         | 10_000      | "The register is full. It holds up to 10,000 members."
  steps           | 1_000       | "The register is full. It holds up to 1,000 steps."
  defects         | 1_000       | "The register is full. It holds up to 1,000 defects."
  results         | 100_000     | "The register is full. It holds up to 100,000 results."
  steps_used      | 1_000_000   | "The register is full. Its results can name up to 1,000,000 steps in all."
  inputs          | 8_000_000   | "The register is full. Its results can name up to 8,000,000 inputs in all."
  text_bytes      | 100_000_000 | "The register is full. Its results can have up to 100 MB of text in all."
  result_pairs    | 10_000_000  | "The register is full. Its results times its standing defects can be up to 10,000,000."
  input_pairs     | 500_000_000 | "The register is full. Its inputs times its standing defects can be up to 500,000,000."
  extra_inputs    | 0           | "The register is full for this result. One can have up to 20,000 inputs."
  extra_history   | 0           | "The register is full for this record. Its history can have up to 100 changes."
}

const max_inputs_each = 20_000
const max_history_each = 100

// The store's indexes add up these amounts, so measuring the register reads none of its rows.
pub fn amounts_of_result(saved: Result) -> List<(Measure, Size)> {
  (details, history) = (saved.details, saved.corrections)
  [
    (:steps_used, saved.recipe.steps.size + history.sum(line => line.was.steps.size)),
    (:inputs, saved.recipe.inputs.size + history.sum(line => line.was.inputs.size)),
    (
      :text_bytes,
      details.title.size
        + details.location.size
        + details.description.size
        + history.sum(line => line.reason.size),
    ),
    (:extra_inputs, max(0, saved.recipe.inputs.size - max_inputs_each)),
    (:extra_history, max(0, history.size - max_history_each)),
  ]
}

pub fn extra_history_of(saved: Defect) -> Size { max(0, saved.amendments.size - max_history_each) }

pub fn Measure.of(self, db: State) -> i128 {
  standing = i128(db.defects.count_by(it => it.standing, 0))
  in_results = i128(db.results.sum_by(it => it.amount, Int(self)))
  match self {
    :members => db.names.size()
    :steps => db.steps.size()
    :defects => db.defects.size()
    :results => db.results.size()
    :steps_used | :inputs | :text_bytes | :extra_inputs => in_results
    :result_pairs => standing * db.results.size()
    :input_pairs => standing * db.results.sum_by(it => it.amount, Int(Measure.inputs))
    :extra_history => in_results + db.defects.sum_by(it => it.standing, 0)
  }
}

// An earlier release may have left a register over a limit. That only stops it from going further.
pub fn overfilled(before: State, after: State) -> Measure? {
  claim (result is none) == (every measure: Measure {
    measure.of(after) <= measure.limit or measure.of(after) <= measure.of(before)
  })

  Measure.all.first_where(it => it.of(after) > it.limit and it.of(after) > it.of(before))
}
