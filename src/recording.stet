// What an astronomer does to her own results.
import calls { Edit, Seen }
import server/backend { Tx, User }
import ./access
import ./built_on { are_all_that_go_with, going_with }
import ./planner { Planner }
import ./records { Details, Fate, Recipe, Result, ResultNumber, StepsUsed }
import ./register { Register, keeps_suspicion }
import ./results { Input }
import ./stand_ins { StandIn, inputs_taken, stand_ins_among }
import ./state { State }
import ./summaries { ResultSummary, Status, status_of }
import ./tracing { recording_clears_nothing }

// `strays` has the words that were typed among the inputs and name no result. For a replacement,
// `revision` is how many corrections the old result had when its steps and inputs were filled in.
// They're here so that a form's draft keeps them.
pub data Entry { details: Details, recipe: Recipe, strays: List<Text> = [], revision: Int = 0 }

// A step or an input that was lost on the way in would hide a defect from all the tracing.
spec fn is_saved_as(db: State, number: ResultNumber, entry: Entry) -> Bool {
  entry.strays.is_empty()
    and db.results.row(number) is some(saved)
    and saved.recipe == entry.recipe
    and saved.details == entry.details
    and saved.fate is :in_use
}

// A suspect result is recorded like any other, since the register has to say what was really done.
export mutation record(user: User, edit db: State, edit tx: Tx, entry: Entry) -> ResultNumber {
  claim if succeeds { is_saved_as(db, result, entry) }

  add_result(edit db, user, tx.now, entry)
}

// What the form for a replacement begins with. `old_inputs` leaves out those that have stand-ins.
pub data ReplacementStart {
  previous: ResultSummary,
  old_inputs: List<Input>,
  stand_ins: List<StandIn>,
  details: Details,
  steps: StepsUsed,
  inputs: List<ResultNumber>,
  revision: Int,
}

export query replacement_start(user: User, db: State, number: ResultNumber) -> ReplacementStart {
  // The form holds just the inputs that the plan judged the rerun by.
  claim if succeeds {
    db.results.row(number)?.recipe.steps == result.steps and every input: ResultNumber {
      result.inputs.has(input) == Planner(Register(db, user.id)).takes(number, input)
    }
  }

  claim if succeeds { db.results.row(number)?.corrections.size == result.revision }

  previous = access.own_result(db, user, number, "replace")
  register = access.register(db, user)
  choices = Planner(register).choices(number)
  ReplacementStart {
    previous: ResultSummary(register, number),
    old_inputs: choices
      .filter(it => not it.is_stand_in())
      .map(it => Input(register, number, it.used)),
    stand_ins: stand_ins_among(choices).map(it => StandIn(register, it)),
    details: Details { ..previous.details, location: "" },
    steps: previous.recipe.steps,
    inputs: inputs_taken(choices),
    revision: previous.corrections.size,
  }
}

export mutation replace(
  user: User,
  edit db: State,
  edit tx: Tx,
  number: ResultNumber,
  entry: Entry,
) -> ResultNumber {
  claim if succeeds {
    is_saved_as(db, result, entry) and db.results.row(number)?.fate == :replaced(result)
  }

  // The harm: it was filled in from a record that has been corrected since, and so lacks an input.
  claim if succeeds {
    (old db).results.row(number)?.corrections.size == entry.revision
  }

  if entry.revision != access.own_result(db, user, number, "replace").corrections.size {
    fail calls.invalid("R{number} has been corrected since you began this replacement.")
  }

  add_replacement(edit db, user, tx.now, number, entry)
}

export mutation edit_details(
  user: User,
  edit db: State,
  number: ResultNumber,
  edited: Edit<Details>,
) -> Details {
  claim if succeeds {
    (old db).results.row(number) is some(was)
      and edited.over(was.details) returns sent
      and db.results.row(number) == Result { ..was, details: sent }
  }

  saved = access.own_result(db, user, number, "edit")
  details = edited.over(saved.details)
  db.results.put(number, Result { ..saved, details })
  details
}

// If she has ticked the dialog's box, `counted` has the results that it counted, which go with this
// one. It's one change to the store, so they all do or none does.
export mutation set_retired(
  user: User,
  edit db: State,
  number: ResultNumber,
  status: Seen<Status>,
  is_retired: Bool,
  counted: List<ResultNumber>? = none,
) {
  claim if succeeds {
    (old db).results.row(number) is some(was)
      and db.results.row(number)
        == Result { ..was, fate: if is_retired { :retired } else { :in_use } }
  }

  claim if succeeds and counted is some(others) {
    are_all_that_go_with(Register(old db, user.id), number, is_retired, others)
  }

  claim if succeeds {
    has_set_fates(
      old db,
      db,
      user.id,
      [number] + (counted else []),
      if is_retired { :retired } else { :in_use },
    )
  }

  // The harms: a replacement is undone, or a result gets out from under a defect.
  claim if succeeds {
    every other: ResultNumber {
      if (old db).results.row(other)?.fate is some(:replaced(by)) {
        db.results.row(other)?.fate == :replaced(by)
      }
    }
  }

  claim if succeeds
      and Register(old db, user.id) returns earlier
      and Register(db, user.id) returns later {
    keeps_suspicion(earlier, later)
  }

  saved = access.own_result(db, user, number, if is_retired { "retire" } else { "restore" })
  check_not_replaced(saved)
  register = access.register(db, user)
  status.check_unchanged(status_of(register, number))
  if counted is some(others) and others != going_with(register, number, is_retired) {
    fail calls.invalid(
      "Nothing was saved, since the results built on R{number} have changed. Please look again."
    )
  }

  fate: Fate = if is_retired { :retired } else { :in_use }
  set_fates(edit db, user, [number] + (counted else []), fate)
  spec after = Register(db, user.id)
  proof recording_clears_nothing(
    register.ledger, after.ledger, register.defects, register.suspicion, after.suspicion,
    register.ledger.size,
  )
}

// These results are hers, weren't replaced, and now have this fate. Nothing else has changed.
spec fn has_set_fates(
  before: State,
  after: State,
  author_id: Str,
  numbers: [ResultNumber],
  fate: Fate,
) -> Bool {
  identical(after, State { ..before, results: after.results })
    and after.results.size() == before.results.size()
    and every number: ResultNumber {
      if numbers.has(number) {
        before.results.row(number) is some(was)
          and was.author_id == author_id
          and was.fate is not :replaced(_)
          and after.results.row(number) == Result { ..was, fate }
      } else {
        after.results.row(number) == before.results.row(number)
      }
    }
}

// Each is checked as it would be if it were changed alone.
fn set_fates(edit db: State, user: User, numbers: [ResultNumber], fate: Fate) {
  claim if succeeds { has_set_fates(old db, db, user.id, numbers, fate) }

  for at, number in numbers {
    invariant has_set_fates(old db, db, user.id, numbers[..at], fate)

    saved = access.own_result(db, user, number, "retire")
    check_not_replaced(saved)
    db.results.put(number, Result { ..saved, fate })
  }
}

pub fn check_not_replaced(saved: Result) {
  if saved.fate is :replaced(by) {
    fail calls.invalid("R{saved.number} has already been replaced, by R{by}.")
  }
}

// The old result stays, and so whatever was built on it still has it as an input.
pub fn add_replacement(
  edit db: State,
  user: User,
  now: Moment,
  number: ResultNumber,
  entry: Entry,
) -> ResultNumber {
  previous = access.own_result(db, user, number, "replace")
  check_not_replaced(previous)
  replacement = add_result(edit db, user, now, entry)
  db.results.put(number, Result { ..previous, fate: :replaced(replacement) })
  replacement
}

pub fn add_result(edit db: State, user: User, now: Moment, entry: Entry) -> ResultNumber {
  Entry { details, recipe, strays, revision: _ } = entry
  check_no_strays(strays)
  check_recipe(db, recipe)
  number = ResultNumber(db.results.size() + 1)

  // allow(slow-guard): it only loops over this one result's inputs.
  db.results.insert(number, Result {
    number,
    author_id: user.id,
    recorded_at: now,
    details,
    recipe,
  })

  number
}

pub fn check_no_strays(strays: [Text]) {
  if strays.first() is some(stray) {
    fail calls.invalid(
      "“{stray}” isn't a result. Remove it from the inputs, and pick one from the list."
    )
  }
}

pub fn check_recipe(db: State, recipe: Recipe) {
  if not recipe.steps.all(step => db.steps.has(step)) {
    fail calls.invalid("One of those steps isn't on the maintainers' list.")
  }

  if recipe.inputs.first_where(input => not db.results.has(input)) is some(missing) {
    fail calls.invalid("There's no result R{missing} to use as an input.")
  }

  if Set.of(recipe.steps).size < recipe.steps.size
      or Set.of(recipe.inputs).size < recipe.inputs.size {
    fail calls.invalid("List each step and each input just once.")
  }
}
