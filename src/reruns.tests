import server/scenarios { TestClient }
import ./helpers { collaboration, flat_fielding, post, recipe, record, replacing, stacking, survey }
import ./main { play }
import ./records { Recipe, Result, Step, StepNumber }
import ./tracing { DrawnDefect, DrawnResult, drawn_defects, drawn_ledger }

// Gives each rerun's round, number and readiness.
pub fn outline(member: TestClient, page: Int = 1) -> List<Text> {
  member.send(Server.reruns.plan(page)).reruns
    .map(it => "{it.round} R{it.summary.number} {it.readiness.name}")
}

test "a plan has her reruns and those that they wait for, and moves on with each replacement"
    with scenarios {
  play(() => {
    (ann, bo, mo) = survey()
    post(mo, "Bad gain", flat_fielding, "2.0", "2.1")
    expect outline(ann) == ["1 R1 ready", "2 R2 waiting", "3 R3 waiting"]
    expect outline(bo) == ["1 R1 ready", "2 R2 waiting"]
    expect outline(mo) == []

    _ = ann.send(replacing(1, "Flats", recipe("2.1", flat_fielding)))
    expect outline(ann) == ["1 R2 ready", "2 R3 waiting"]

    // Bo reruns his stack from the old flats, so his replacement is suspect too.
    _ = bo.send(replacing(2, "Stack", recipe("2.1", stacking, [1])))
    expect outline(ann) == ["1 R6 ready", "2 R3 waiting"]
    _ = bo.send(replacing(6, "Stack", recipe("2.1", stacking, [5])))
    expect outline(ann) == ["1 R3 ready"] and outline(bo) == []
  })
}

test "a long plan goes on where its first page ends" with scenarios {
  play(() => {
    (ann, _, mo) = collaboration()
    for _ in 0..32 { record(ann, "Stack", recipe("2.0", stacking)) }
    post(mo, "Bad weights", stacking, "2.0", "2.1")
    expect outline(ann, page: -5).size == 30
    expect outline(ann, page: each(2, Int.max_value())) == ["1 R31 ready", "1 R32 ready"]
    expect ann.send(Server.reruns.plan(2)).tally.ready == 32
  })
}

// A pick retires a result if it's 0, and otherwise replaces it by a later one, if there is one.
fn drawn_state(drawn: [(DrawnResult, u8?)], defects: [DrawnDefect]) -> State {
  var db = State {}
  db.names.put("ann", "Ann")
  for step in 0..=3 {
    db.steps.put(StepNumber(step), Step { name: "Step", purpose: "" })
  }

  for number, defect in drawn_defects(defects) { db.defects.put(number, defect) }
  var ledger = drawn_ledger(drawn.map(it => it.0))
  for i, edit saved in ledger {
    later_count = drawn.size - i - 1
    match drawn[i].1 {
      some(0) => saved.fate = :retired
      some(pick) if later_count > 0 =>
        saved.fate = :replaced(ResultNumber(i + 2 + Int(pick) % later_count))
      else => {}
    }

    db.results.put(saved.number, saved)
  }

  db
}

// Records a rerun as the plan advises, and returns whether that came out clear.
fn comes_out_clear(take db: State, planner: Planner, number: ResultNumber) -> Bool {
  previous = planner.register.at(number)
  made_by = Recipe {
    version: planner.rerun(number).version.safe else previous.recipe.version,
    steps: previous.recipe.steps,
    inputs: planner.register.inputs_for_rerun(number),
  }

  next = ResultNumber(db.results.size() + 1)
  db.results.put(next, Result { ..previous, number: next, recipe: made_by })
  not Register(db, "ann").is_suspect(next)
}

test "a rerun is called ready just if it would come out clear" (
  drawn: List<(DrawnResult, u8?)>,
  defects: (DrawnDefect, DrawnDefect),
) {
  db = drawn_state(drawn, [defects.0, defects.1])
  register = Register(db, "ann")
  planner = Planner(register)
  planned = planner.in_order()
  expect planned.sorted()
    == register.numbers_where(saved => saved.fate is :in_use and register.is_suspect(saved.number))
  for number in planned {
    expect (planner.readiness(number) is :ready) == comes_out_clear(copy db, planner, number)
  }
}
