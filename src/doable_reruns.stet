// Which reruns go in a member's downloaded sheet, and what each takes as its inputs.
import ../share/sheet_format { max_sheet_rows }
import ./advice { first_safe_version, safe_with_clear_inputs_is_clear }
import ./planner { Planner }
import ./records { Recipe, ResultNumber }
import ./register { Register, adding_keeps_suspicion }
import ./stand_ins { inputs_taken }

// It's her own, it isn't blocked, and it waits for none but these.
spec fn can_follow(planner: Planner, number: ResultNumber, earlier: [ResultNumber]) -> Bool {
  planner.is_own_rerun(number) and planner.has_safe_version(number) and every input: ResultNumber {
    if planner.takes_suspect(number, input) { planner.awaits(number, input) and earlier.has(input) }
  }
}

spec fn are_doable_alone(planner: Planner, numbers: [ResultNumber]) -> Bool {
  every at, number in numbers { can_follow(planner, number, numbers[..at]) }
}

// The reruns that she can do by herself, as far as a sheet has rows.
pub fn doable_alone(planner: Planner, in_order: [ResultNumber]) -> List<ResultNumber> {
  claim are_doable_alone(planner, result)

  var doable = List<ResultNumber>(), done = Set<ResultNumber>()
  for number in in_order {
    invariant are_doable_alone(planner, doable)
    invariant every other: ResultNumber { done.has(other) == doable.has(other) }

    if doable.size < max_sheet_rows
        and planner.needs.has(number)
        and planner.register.is_mine(number)
        and planner.waits_for(number).all(input => done.has(input))
        and planner.readiness(number) is not :blocked {
      doable.push(number)
      done.add(number)
    }
  }

  doable
}

// An input is a result that's in the register, or else the one that an earlier rerun will make.
pub type Source = saved(ResultNumber) | rerun_of(ResultNumber)

pub fn sources(planner: Planner, number: ResultNumber) -> List<Source> {
  claim every input: ResultNumber {
    result.has(:saved(input))
        == (planner.takes(number, input) and not planner.awaits(number, input))
      and result.has(:rerun_of(input))
        == (planner.takes(number, input) and planner.awaits(number, input))
  }

  awaited = Set.of(planner.waits_for(number))
  taken = inputs_taken(planner.choices(number))
  prove every input: ResultNumber { taken.has(input) == planner.takes(number, input) }
  taken.map(input => if awaited.has(input) { Source.rerun_of(input) } else { Source.saved(input) })
}

// This is made as the sheet's row for `number` advises. Any input that's newer than the register is
// another of its rows.
spec fn is_as_advised(planner: Planner, number: ResultNumber, made: Recipe) -> Bool {
  planner.register.ledger.get(Int(number) - 1) is some(saved)
    and made.steps == saved.recipe.steps
    and first_safe_version(planner.register, saved.recipe) == made.version
    and every input in made.inputs {
      Int(input) > planner.register.ledger.size or sources(planner, number).has(:saved(input))
    }
}

// The harm: she does a whole sheet of reruns as she's told, and some are suspect again.
pub proof fn a_sheet_comes_out_clear(
  planner: Planner,
  rows: [ResultNumber],
  after: Register,
  done: Size,
) {
  spec before = planner.register
  spec count = before.ledger.size

  require are_doable_alone(planner, rows) and done <= rows.size
  require after.defects == before.defects and after.ledger.size == count + rows.size
  require every i in 0..count { after.ledger[i].recipe == before.ledger[i].recipe }
  require every at, number in rows {
    is_as_advised(planner, number, after.ledger[count + at].recipe)
  }

  claim every i in count..count + done { not after.is_suspect(after.ledger[i].number) }

  if done == 0 { return }
  a_sheet_comes_out_clear(planner, rows, after, done - 1)
  adding_keeps_suspicion(before, after)
  (number, made) = (rows[done - 1], after.ledger[count + done - 1].recipe)
  prove every input in made.inputs { not after.is_suspect(input) } by {
    prove after.ledger[Int(input) - 1].number == input
    if Int(input) <= count { prove not planner.takes_suspect(number, input) }
  }

  safe_with_clear_inputs_is_clear(before, after, count + done - 1)
}
