// Correcting a mistake in how a result was recorded. Anything that's run again is a replacement.
import calls
import server/backend { Tx, User }
import ./access
import ./alerts
import ./recording { check_no_strays, check_recipe }
import ./records { Correction, DefectNumber, Reason, Recipe, Result, ResultNumber }
import ./register { Register }
import ./state { State }
import ./summaries { ResultSummary }
import ./tracing { Ledger, trace }

// What the form for a correction begins with.
pub data CorrectionStart { summary: ResultSummary, recipe: Recipe, revision: Int }

export query correction_start(user: User, db: State, number: ResultNumber) -> CorrectionStart {
  saved = access.own_result(db, user, number, "correct")
  CorrectionStart {
    summary: ResultSummary(access.register(db, user), number),
    recipe: saved.recipe,
    revision: saved.corrections.size,
  }
}

// `revision` is how many corrections the result had when she opened the form. `strays` is as in
// an Entry.
pub data CorrectionEntry { recipe: Recipe, strays: List<Text> = [], reason: Reason, revision: Int }

export mutation correct(
  user: User,
  edit db: State,
  edit tx: Tx,
  number: ResultNumber,
  entry: CorrectionEntry,
) {
  CorrectionEntry { recipe, strays, reason, revision } = entry
  saved = access.own_result(db, user, number, "correct")
  if revision != saved.corrections.size {
    fail calls.invalid("R{number} has been corrected since you opened this form.")
  }

  check_no_strays(strays)
  check_recipe(db, recipe)
  if recipe.inputs.first_where(input => input >= number) is some(late) {
    fail calls.invalid("R{late} can't be an input, since it wasn't recorded before R{number}.")
  }

  if says_the_same(recipe, saved.recipe) {
    fail calls.invalid("That's what R{number} already says. Change its version, steps or inputs.")
  }

  (earlier_ledger, had_reached) = standing_of(access.register(db, user), number)
  line = Correction { was: saved.recipe, reason, made_at: tx.now }
  db.results.put(number, Result { ..saved, recipe, corrections: saved.corrections + [line] })
  register = access.register(db, user)
  check_still_reached(register, number, had_reached)

  // Any other defect reaches just what it did.
  for defect in register.defects_reaching(number).filter(it => not had_reached.has(it)) {
    fault = access.defect(db, user, defect).report.fault
    alerts.queue(edit tx, register, defect, trace(earlier_ledger, fault))
  }
}

// Only this much is kept, since two registers' traces may not fit in one request's memory.
fn standing_of(register: Register, number: ResultNumber) -> (Ledger, List<DefectNumber>) {
  (register.ledger, register.defects_reaching(number))
}

// Unticking a step and ticking it again changes only the order.
fn says_the_same(one: Recipe, other: Recipe) -> Bool {
  one.version == other.version
    and one.steps.sorted() == other.steps.sorted()
    and one.inputs.sorted() == other.inputs.sorted()
}

// It isn't enough that the result stays suspect, since the defect that's left may be withdrawn.
fn check_still_reached(register: Register, number: ResultNumber, defects: [DefectNumber]) {
  escaped = defects.filter(defect => not register.reaches(defect, number))
  if escaped.is_empty() { return }

  names = escaped.map(defect => "D{defect}").join(" and ")
  pronoun = if escaped.size == 1 { "it" } else { "them" }
  fail calls.invalid(
    "{names} would no longer reach R{number}. Only a replacement can be clear of {pronoun}."
  )
}
