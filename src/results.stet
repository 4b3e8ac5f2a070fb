// All that the register knows about one result.
import server/backend { User }
import ../share/few { Few, first_few }
import ./access
import ./advice { is_safe }
import ./chains { Chain, chains_to }
import ./history { ShownCorrection, history_of }
import ./records { Details, Recipe, ResultNumber }
import ./register { Register }
import ./state { State }
import ./summaries { DefectSummary, ResultSummary, summarize }

// `newest` is what stands in an input's place now, if it has been replaced.
pub data Input { used: ResultSummary, newest: ResultSummary? }

pub data ResultPage {
  summary: ResultSummary,
  details: Details,
  steps: List<Text>,
  chains: List<Chain>,
  inputs: List<Input>,
  used_by: Few<ResultSummary>,
  replaces: ResultSummary?,
  replaced_by: ResultSummary?,
  corrections: List<ShownCorrection>,
}

const max_uses_listed = 50  // A calibration can feed thousands of results.
const max_chain_length = 20

export query page(user: User, db: State, number: ResultNumber) -> ResultPage {
  register = access.register(db, user)
  saved = register.find(number)
  users = register.numbers_where(other => other.recipe.inputs.has(number))
  predecessor = register.ledger.first_where(other => other.fate == :replaced(number))
  ResultPage {
    summary: ResultSummary(register, number),
    details: saved.details,
    steps: saved.recipe.steps.sorted().map(step => register.step_name(step)),
    chains: chains_to(register, number, max_chain_length),
    inputs: saved.recipe.inputs.map(input => Input(register, number, input)),
    used_by: first_few(users, max_uses_listed, it => ResultSummary(register, it)),
    replaces: predecessor.map(other => ResultSummary(register, other.number)),
    replaced_by: if saved.fate is :replaced(by) { ResultSummary(register, by) } else { none },
    corrections: history_of(register, saved),
  }
}

pub fn Input.new(register: Register, number: ResultNumber, used: ResultNumber) -> Input {
  newest = register.wanted_input(number, used)
  Input {
    used: ResultSummary(register, used),
    newest: if newest == used { none } else { ResultSummary(register, newest) },
  }
}

// What would make a result suspect, if it were recorded with this recipe. Nothing can be said yet
// of an input that isn't in the register.
pub data Forecast {
  defects: List<DefectSummary>,
  suspect_inputs: List<ResultSummary>,
  has_unknown_input: Bool,
}

export query forecast(user: User, db: State, recipe: Recipe) -> Forecast {
  // The harm: the form gives the all-clear to a recipe that the suspect rule would then flag.
  claim if Register(db, user.id) returns whole {
    succeeds
      and (result.defects.is_empty() and result.suspect_inputs.is_empty())
        == (is_safe(whole, recipe, recipe.version)
          and every input in recipe.inputs { not whole.suspicion.is_suspect(input) })
  }

  claim if succeeds and not result.has_unknown_input {
    every input in recipe.inputs { db.results.row(input) is not none }
  }

  register = access.register(db, user)
  inputs = Set.of(recipe.inputs)
  suspect_inputs =
    register.numbers_where(saved => inputs.has(saved.number) and register.is_suspect(saved.number))
  prove every input in recipe.inputs {
    if register.suspicion.is_suspect(input) { suspect_inputs.has(input) }
  } by {
    prove 1 <= Int(input) <= register.ledger.size
    prove register.ledger[Int(input) - 1].number == input
  }

  Forecast {
    defects: register.defects_hit_by(recipe).map(number => DefectSummary(register, number)),
    suspect_inputs: summarize(register, suspect_inputs),
    has_unknown_input: recipe.inputs.any(input => not access.has_result(db, user, input)),
  }
}

// This goes up whenever a defect is posted or amended, or a result is corrected, which is when a
// forecast can change.
export query reach_changes(user: User, db: State) -> Int { access.count_reach_changes(db, user) }
