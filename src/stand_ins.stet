// What a rerun takes when the input that it wants is suspect, and won't be rerun in time.
import ./records { ResultNumber }
import ./register { Register }
import ./summaries { ResultSummary }

// For the input that was `used`, a rerun has `taken` the one that it `wanted`, or else a stand-in.
pub data Choice { used: ResultNumber, wanted: ResultNumber, taken: ResultNumber }

pub fn Choice.is_stand_in(self) -> Bool { @taken != @wanted }

// Two inputs from one line of replacements may lead to the same result.
pub fn inputs_taken(choices: [Choice]) -> List<ResultNumber> {
  Set.of(choices.map(choice => choice.taken)).keys()
}

pub data StandIn { clear: ResultSummary, suspect: ResultSummary }

pub fn StandIn.new(register: Register, choice: Choice) -> StandIn {
  StandIn {
    clear: ResultSummary(register, choice.taken),
    suspect: ResultSummary(register, choice.wanted),
  }
}

// Two inputs from one line of replacements may have the same stand-in, which is here once.
pub fn stand_ins_among(choices: [Choice]) -> List<Choice> {
  Map.of(choices.filter(it => it.is_stand_in()), it => ((it.taken, it.wanted), it)).values()
}

// The newest clear result in a line of replacements, from this one onward.
pub spec fn newest_clear_from(register: Register, number: ResultNumber) -> ResultNumber? {
  decreases max(0, register.ledger.size - Int(number))
  claim if result is some(clear) { not register.suspicion.is_suspect(clear) }

  if register.ledger.get(Int(number) - 1)?.fate is some(:replaced(by))
      and newest_clear_from(register, by) is some(later) {
    return later
  }

  if register.suspicion.is_suspect(number) { none } else { number }
}

pub spec fn has_each_newest_clear(found: [ResultNumber?], register: Register) -> Bool {
  found.size == register.ledger.size
    and every i in 0..found.size { found[i] == newest_clear_from(register, ResultNumber(i + 1)) }
}

// A nightly calibration's line has thousands of replacements, so each line is followed just once.
pub fn newest_clear_of_each(register: Register) -> List<ResultNumber?> {
  claim has_each_newest_clear(result, register)

  var found = List<ResultNumber?>.filled(register.ledger.size, none)
  for at, saved in reverse register.ledger {
    // A replacement is a later result, so its answer is already there.
    invariant every i in at..found.size {
      found[i] == newest_clear_from(register, ResultNumber(i + 1))
    }

    found[at] = if saved.fate is :replaced(by) and found[Int(by) - 1] is some(later) {
      later
    } else if register.is_suspect(saved.number) {
      none
    } else {
      saved.number
    }
  }

  found
}
