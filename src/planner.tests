// whole_plans.tests compares whole plans with a slow model.
import ./records { Recipe, Result, Step, StepNumber }
import ./rerun_cards { Rerun }
import ./state { State }
import ./tracing { DrawnDefect, DrawnResult, drawn_defects, drawn_ledger }

// A pick retires a result if it's 0, and otherwise replaces it by a later one, if there is one.
fn drawn_state(drawn: [(DrawnResult, u8?)], defects: [DrawnDefect]) -> State {
  var db = State {}
  db.names.put("ann", "Ann")
  for step in 0..=3 {
    db.steps.put(StepNumber(step), Step { name: "Step", purpose: "" })
  }

  for number, defect in drawn_defects(defects) { db.defects.put(number, defect) }
  var ledger = drawn_ledger(drawn.map(it => it.0))
  for i, edit saved in ledger {
    later_count = drawn.size - i - 1
    match drawn[i].1 {
      some(0) => saved.fate = :retired
      some(pick) if later_count > 0 =>
        saved.fate = :replaced(ResultNumber(i + 2 + Int(pick) % later_count))
      else => {}
    }

    db.results.put(saved.number, saved)
  }

  db
}

// Records a rerun as the plan advises, and returns whether that came out clear.
fn comes_out_clear(take db: State, planner: Planner, number: ResultNumber) -> Bool {
  previous = planner.register.at(number)
  made_by = Recipe {
    version: Rerun(planner, number).version.safe else previous.recipe.version,
    steps: previous.recipe.steps,
    inputs: inputs_taken(planner.choices(number)),
  }

  next = ResultNumber(db.results.size() + 1)
  db.results.put(next, Result { ..previous, number: next, recipe: made_by })
  not Register(db, "ann").is_suspect(next)
}

test "a rerun is called ready just if it would come out clear" (
  drawn: List<(DrawnResult, u8?)>,
  defects: (DrawnDefect, DrawnDefect),
) {
  db = drawn_state(drawn, [defects.0, defects.1])
  register = Register(db, "ann")
  planner = Planner(register)
  planned = planner.in_order()
  expect planned.sorted()
    == register.numbers_where(saved => saved.fate is :in_use and register.is_suspect(saved.number))
  for number in planned {
    expect (planner.readiness(number) is :ready) == comes_out_clear(copy db, planner, number)
  }
}
