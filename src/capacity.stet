// How much a register may hold. Each read works on all of it, so every screen has to open within a
// request's memory and time (routes.stet) at these limits. slow/full_register.py tries that.
import ./records { Defect, Result }
import ./state { State }

// README.md has these in the same order, and a change that passes several is told of the first. A
// pair is a standing defect with a result or an input, which is what tracing goes through.
pub table Measure | limit: Int  | refusal: Literal {
  members         | 10_000      | "The register is full. It holds up to 10,000 members."
  steps           | 1_000       | "The register is full. It holds up to 1,000 steps."
  defects         | 1_000       | "The register is full. It holds up to 1,000 defects."
  results         | 100_000     | "The register is full. It holds up to 100,000 results."
  steps_used      | 1_000_000   | "The register is full. Its results can name up to 1,000,000 steps in all."
  inputs          | 8_000_000   | "The register is full. Its results can name up to 8,000,000 inputs in all."
  text_bytes      | 100_000_000 | "The register is full. Its results can have up to 100 MB of text in all."
  result_pairs    | 10_000_000  | "The register is full. Its results times its standing defects can be up to 10,000,000."
  input_pairs     | 500_000_000 | "The register is full. Its inputs times its standing defects can be up to 500,000,000."
  inputs_of_one   | 20_000      | "The register is full for this result. One can have up to 20,000 inputs."
  history_of_one  | 100         | "The register is full for this record. Its history can have up to 100 changes."
}

// `State.rules` refuses a change for which this finds a measure. An earlier release may have left
// a register over a limit, which only stops it from going further.
pub fn overfilled(before: State, after: State) -> Measure? {
  claim (result is none)
    == (every measure: Measure { measure.excess(after) <= measure.excess(before) })

  Measure.all.first_where(it => it.excess(after) > it.excess(before))
}

// How far the register is over this limit. For a limit on one record, that's summed over them all.
fn Measure.excess(self, db: State) -> i128 {
  match self {
    :members => @excess_of(db.names.size())
    :steps => @excess_of(db.steps.size())
    :defects => @excess_of(db.defects.size())
    :results => @excess_of(db.results.size())
    :steps_used => @excess_of(total(db, :steps_used))
    :inputs => @excess_of(total(db, :inputs))
    :text_bytes => @excess_of(total(db, :text_bytes))
    :result_pairs => @excess_of(total(db, :standing_defects) * db.results.size())
    :input_pairs => @excess_of(total(db, :standing_defects) * total(db, :inputs))
    :inputs_of_one => total(db, :excess_inputs)
    :history_of_one => total(db, :excess_history)
  }
}

fn Measure.excess_of(self, amount: i128) -> i128 {
  claim if amount <= @limit { result == 0 } else { @limit + result == amount }

  max(0, amount - @limit)
}

// The store's indexes add these up, so measuring the register reads none of its rows.
pub type Total =
  | steps_used
  | inputs
  | text_bytes
  | standing_defects
  | excess_inputs
  | excess_history

fn total(db: State, wanted: Total) -> i128 {
  i128(db.results.sum_by(it => it.total, Int(wanted)))
    + db.defects.sum_by(it => it.total, Int(wanted))
}

pub fn amounts_of_result(saved: Result) -> List<(Total, Size)> {
  (details, history) = (saved.details, saved.corrections)
  [
    (:steps_used, saved.recipe.steps.size + history.sum(line => line.was.steps.size)),
    (:inputs, saved.recipe.inputs.size + history.sum(line => line.was.inputs.size)),
    (
      :text_bytes,
      details.title.size
        + details.location.size
        + details.description.size
        + history.sum(line => line.reason.size),
    ),
    (:excess_inputs, Size(Measure.inputs_of_one.excess_of(saved.recipe.inputs.size))),
    (:excess_history, Size(Measure.history_of_one.excess_of(history.size))),
  ]
}

// A withdrawn defect's history doesn't count, so that withdrawing is never refused.
pub fn amounts_of_defect(saved: Defect) -> List<(Total, Size)> {
  if saved.is_withdrawn { return [] }

  [
    (:standing_defects, 1),
    (:excess_history, Size(Measure.history_of_one.excess_of(saved.amendments.size))),
  ]
}
