// Correcting a mistake in how a result was recorded. Anything that's run again is a replacement.
import calls
import server/backend { Tx, User }
import ./access
import ./alerts
import ./recording { check_no_strays, check_recipe }
import ./records { Correction, DefectNumber, Reason, Recipe, Result, ResultNumber }
import ./register { Register }
import ./state { State }
import ./summaries { ResultSummary }
import ./tracing { Ledger, correcting_loses_nothing, trace }

// What the form for a correction begins with.
pub data CorrectionStart { summary: ResultSummary, recipe: Recipe, revision: Int }

export query correction_start(user: User, db: State, number: ResultNumber) -> CorrectionStart {
  saved = access.own_result(db, user, number, "correct")
  CorrectionStart {
    summary: ResultSummary(access.register(db, user), number),
    recipe: saved.recipe,
    revision: saved.corrections.size,
  }
}

// `revision` is how many corrections the result had when she opened the form. `strays` is as in
// an Entry.
pub data CorrectionEntry { recipe: Recipe, strays: List<Text> = [], reason: Reason, revision: Int }

// Each defect reaches all that it did, and so whatever was suspect still is.
spec fn loses_nothing(before: Register, after: Register) -> Bool {
  (every defect, earlier in before.suspicion.traces {
    every number, _ in earlier {
      after.suspicion.traces.get(defect) is some(later) and later.has(number)
    }
  })
    and every number: ResultNumber {
      if before.is_suspect(number) { after.is_suspect(number) }
    }
}

// The page says `is_unwarned` unless it has shown her that this record would be suspect.
export mutation correct(
  user: User,
  edit db: State,
  edit tx: Tx,
  number: ResultNumber,
  entry: CorrectionEntry,
  is_unwarned: Bool = false,
) {
  claim if succeeds {
    (old db).results.row(number) is some(was)
      and was.author_id == user.id
      and was.corrections.size == entry.revision
      and entry.strays.is_empty()
      and db.results.row(number) == Result {
        ..was,
        recipe: entry.recipe,
        corrections: was.corrections
          + [Correction { was: was.recipe, reason: entry.reason, made_at: tx.now }],
      }
      and db.results.differs_only_at((old db).results, number)
  }

  // The harm: a correction gets some result out from under a defect, and so may clear it.
  claim if succeeds {
    loses_nothing(Register(old db, user.id), Register(db, user.id))
  }

  // And another: it leaves the result suspect for good, when she hasn't been warned of that.
  claim if succeeds and is_unwarned { not Register(db, user.id).is_suspect(number) }

  CorrectionEntry { recipe, strays, reason, revision } = entry
  spec before = Register(db, user.id)
  saved = access.own_result(db, user, number, "correct")
  if saved.number != number { panic("State.rules keeps each result under its number") }
  if revision != saved.corrections.size {
    fail calls.invalid("R{number} has been corrected since you opened this form.")
  }

  check_no_strays(strays)
  check_recipe(db, recipe)
  if recipe.inputs.first_where(input => input >= number) is some(late) {
    fail calls.invalid("R{late} can't be an input, since it wasn't recorded before R{number}.")
  }

  if says_the_same(recipe, saved.recipe) {
    fail calls.invalid("That's what R{number} already says. Change its version, steps or inputs.")
  }

  (earlier_ledger, had_reached) = standing_of(access.register(db, user), number)
  line = Correction { was: saved.recipe, reason, made_at: tx.now }
  db.results.put(number, Result { ..saved, recipe, corrections: saved.corrections + [line] })
  register = access.register(db, user)
  check_still_reached(register, number, had_reached)
  if is_unwarned and register.is_suspect(number) {
    fail calls.invalid(
      "Not saved yet. With this record R{number} is suspect, and no later correction can clear it. Save it again to go ahead."
    ).with_code("warning")
  }

  prove every i in 0..before.ledger.size {
    register.ledger[i] == before.ledger[i] or before.ledger[i].number == number
  }

  proof only_this_result_matters(before, register, number)

  // Any other defect reaches just what it did.
  for defect in register.defects_reaching(number).filter(it => not had_reached.has(it)) {
    fault = access.defect(db, user, defect).report.fault
    alerts.queue(edit tx, register, defect, trace(earlier_ledger, fault))
  }
}

// Only this much is kept, since two registers' traces may not fit in one request's memory.
fn standing_of(register: Register, number: ResultNumber) -> (Ledger, List<DefectNumber>) {
  (register.ledger, register.defects_reaching(number))
}

// Unticking a step and ticking it again changes only the order.
fn says_the_same(one: Recipe, other: Recipe) -> Bool {
  one.version == other.version
    and one.steps.sorted() == other.steps.sorted()
    and one.inputs.sorted() == other.inputs.sorted()
}

// It isn't enough that the result stays suspect, since the defect that's left may be withdrawn.
fn check_still_reached(register: Register, number: ResultNumber, defects: [DefectNumber]) {
  claim succeeds == (every defect in defects { register.reaches(defect, number) })

  escaped = defects.filter(defect => not register.reaches(defect, number))
  if escaped.is_empty() { return }

  names = escaped.map(defect => "D{defect}").join(" and ")
  pronoun = if escaped.size == 1 { "it" } else { "them" }
  fail calls.invalid(
    "{names} would no longer reach R{number}. Only a replacement can be clear of {pronoun}."
  )
}

// The check looks at just the corrected result, and that's enough for all that was built on it.
proof fn only_this_result_matters(before: Register, after: Register, number: ResultNumber) {
  require every defect: DefectNumber { after.defects.get(defect) == before.defects.get(defect) }
  require after.ledger.size == before.ledger.size
  require every i in 0..before.ledger.size {
    i + 1 == Int(number) or after.ledger[i].recipe == before.ledger[i].recipe
  }

  require every defect: DefectNumber {
    if before.reaches(defect, number) { after.reaches(defect, number) }
  }

  claim loses_nothing(before, after)

  prove every defect, earlier in before.suspicion.traces {
    every reached, _ in earlier { after.reaches(defect, reached) }
  } by {
    correcting_loses_nothing(
      before.ledger,
      after.ledger,
      before.defects[defect].report.fault,
      earlier,
      after.suspicion.traces[defect],
      before.ledger.size,
    )
    prove before.ledger[Int(reached) - 1].number == reached
  }
}
