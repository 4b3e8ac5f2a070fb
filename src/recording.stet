// Recording a result, replacing it, and editing its details.
import calls { Edit }
import server/backend { Tx, User }
import ./access
import ./planner { Planner }
import ./records { Details, Recipe, Result, ResultNumber, StepsUsed }
import ./register { Register }
import ./results { Input }
import ./stand_ins { StandIn, inputs_taken, stand_ins_among }
import ./state { State }
import ./summaries { ResultSummary }

// `strays` has the words that were typed among the inputs and name no result. For a replacement,
// `revision` is how many corrections the old result had when its steps and inputs were filled in.
// They're here so that a form's draft keeps them.
pub data Entry { details: Details, recipe: Recipe, strays: List<Text> = [], revision: Int = 0 }

// A step or an input that was lost on the way in would hide a defect from all the tracing.
spec fn is_saved_as(db: State, number: ResultNumber, entry: Entry) -> Bool {
  entry.strays.is_empty()
    and db.results.row(number) is some(saved)
    and saved.recipe == entry.recipe
    and saved.details == entry.details
    and saved.fate is :in_use
}

// A suspect result is recorded like any other, since the register has to say what was really done.
export mutation record(user: User, edit db: State, edit tx: Tx, entry: Entry) -> ResultNumber {
  claim if succeeds { is_saved_as(db, result, entry) }

  add_result(edit db, user, tx.now, entry)
}

// What the form for a replacement begins with. `old_inputs` leaves out those that have stand-ins.
pub data ReplacementStart {
  previous: ResultSummary,
  old_inputs: List<Input>,
  stand_ins: List<StandIn>,
  details: Details,
  steps: StepsUsed,
  inputs: List<ResultNumber>,
  revision: Int,
}

export query replacement_start(user: User, db: State, number: ResultNumber) -> ReplacementStart {
  // The form holds just the inputs that the plan judged the rerun by.
  claim if succeeds {
    db.results.row(number)?.recipe.steps == result.steps and every input: ResultNumber {
      result.inputs.has(input) == Planner(Register(db, user.id)).takes(number, input)
    }
  }

  claim if succeeds { db.results.row(number)?.corrections.size == result.revision }

  previous = access.own_result(db, user, number, "replace")
  register = access.register(db, user)
  choices = Planner(register).choices(number)
  ReplacementStart {
    previous: ResultSummary(register, number),
    old_inputs: choices
      .filter(it => not it.is_stand_in())
      .map(it => Input(register, number, it.used)),
    stand_ins: stand_ins_among(choices).map(it => StandIn(register, it)),
    details: Details { ..previous.details, location: "" },
    steps: previous.recipe.steps,
    inputs: inputs_taken(choices),
    revision: previous.corrections.size,
  }
}

export mutation replace(
  user: User,
  edit db: State,
  edit tx: Tx,
  number: ResultNumber,
  entry: Entry,
) -> ResultNumber {
  claim if succeeds {
    is_saved_as(db, result, entry) and db.results.row(number)?.fate == :replaced(result)
  }

  // The harm: it was filled in from a record that has been corrected since, and so lacks an input.
  claim if succeeds {
    (old db).results.row(number)?.corrections.size == entry.revision
  }

  if entry.revision != access.own_result(db, user, number, "replace").corrections.size {
    fail calls.invalid("R{number} has been corrected since you began this replacement.")
  }

  add_replacement(edit db, user, tx.now, number, entry)
}

export mutation edit_details(
  user: User,
  edit db: State,
  number: ResultNumber,
  edited: Edit<Details>,
) -> Details {
  claim if succeeds {
    (old db).results.row(number) is some(was)
      and edited.over(was.details) returns sent
      and db.results.row(number) == Result { ..was, details: sent }
  }

  saved = access.own_result(db, user, number, "edit")
  details = edited.over(saved.details)
  db.results.put(number, Result { ..saved, details })
  details
}

pub fn check_not_replaced(saved: Result) {
  if saved.fate is :replaced(by) {
    fail calls.invalid("R{saved.number} has already been replaced, by R{by}.")
  }
}

// The old result stays, and so whatever was built on it still has it as an input.
pub fn add_replacement(
  edit db: State,
  user: User,
  now: Moment,
  number: ResultNumber,
  entry: Entry,
) -> ResultNumber {
  previous = access.own_result(db, user, number, "replace")
  check_not_replaced(previous)
  replacement = add_result(edit db, user, now, entry)
  db.results.put(number, Result { ..previous, fate: :replaced(replacement) })
  replacement
}

pub fn add_result(edit db: State, user: User, now: Moment, entry: Entry) -> ResultNumber {
  Entry { details, recipe, strays, revision: _ } = entry
  check_no_strays(strays)
  check_recipe(db, recipe)
  number = ResultNumber(db.results.size() + 1)

  // allow(slow-guard): it only loops over this one result's inputs.
  db.results.insert(number, Result {
    number,
    author_id: user.id,
    recorded_at: now,
    details,
    recipe,
  })

  number
}

pub fn check_no_strays(strays: [Text]) {
  if strays.first() is some(stray) {
    fail calls.invalid(
      "“{stray}” isn't a result. Remove it from the inputs, and pick one from the list."
    )
  }
}

pub fn check_recipe(db: State, recipe: Recipe) {
  if not recipe.steps.all(step => db.steps.has(step)) {
    fail calls.invalid("One of those steps isn't on the maintainers' list.")
  }

  if recipe.inputs.first_where(input => not db.results.has(input)) is some(missing) {
    fail calls.invalid("There's no result R{missing} to use as an input.")
  }

  if Set.of(recipe.steps).size < recipe.steps.size
      or Set.of(recipe.inputs).size < recipe.inputs.size {
    fail calls.invalid("List each step and each input just once.")
  }
}
