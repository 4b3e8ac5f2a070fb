// The whole register as one member sees it. Queries get theirs from `access.register`.
import calls
import ./records { Defect, DefectNumber, Fault, Recipe, Result, ResultNumber, Step, StepNumber }
import ./state { State, UserName }
import ./tracing { Ledger, Suspicion, Trace, is_hit, recording_clears_nothing }

pub type Register {
  pub readonly viewer_id: Text,
  pub readonly names: Map<Text, UserName>,
  pub readonly steps: Map<StepNumber, Step>,
  pub readonly ledger: Ledger,
  pub readonly defects: Map<DefectNumber, Defect>,
  pub readonly suspicion: Suspicion,
  pub readonly standing_faults: List<Fault>,
  newest: List<ResultNumber>,
}
  claim are_the_standing(@standing_faults, @defects)
  claim has_each_last_in_line(@newest, @ledger)
  claim @suspicion.follows_the_rule(@ledger, @defects)
  claim @suspicion.traces_each(@ledger, @defects)

pub fn Register.new(db: State, viewer_id: Str) -> Register {
  // No saved result or defect is left out of the tracing.
  claim result.ledger == db.results.entries().map(entry => entry.1)
  claim every number: DefectNumber { result.defects.get(number) == db.defects.row(number) }
  claim result.viewer_id == viewer_id

  ledger = Ledger.of(db.results.all().values()) else panic("State.rules numbers results in order")
  defects = db.defects.all().to_map()
  suspicion = Suspicion(ledger, defects)
  standing_faults = standing_faults_of(defects)
  newest = newest_of_each(ledger)
  Register {
    viewer_id,
    names: db.names.all().to_map(),
    steps: db.steps.all().to_map(),
    ledger,
    defects,
    suspicion,
    standing_faults,
    newest,
  }
}

spec fn are_the_standing(faults: [Fault], defects: Map<DefectNumber, Defect>) -> Bool {
  every fault: Fault {
    faults.has(fault)
      == (any _, defect in defects { not defect.is_withdrawn and defect.report.fault == fault })
  }
}

// They're in the order of their first versions, so that one pass finds a rerun's safe version.
fn standing_faults_of(defects: Map<DefectNumber, Defect>) -> List<Fault> {
  claim are_the_standing(result, defects)

  defects.values()
    .filter(defect => not defect.is_withdrawn)
    .map(defect => defect.report.fault)
    .sorted_by(fault => fault.versions.first)
}

// For a number that a caller has sent.
pub fn Register.find(self, number: ResultNumber) -> read Result {
  if not 1 <= Int(number) <= @ledger.size { fail calls.not_found("There's no result R{number}.") }
  @at(number)
}

// For a number that came from the register itself.
pub fn Register.at(self, number: ResultNumber) -> read Result { @ledger[Int(number) - 1] }

pub fn Register.numbers_where(self, is_wanted: fn(Result) -> Bool) -> List<ResultNumber> {
  @ledger.filter_map(saved => if is_wanted(saved) { some(saved.number) } else { none })
}

// The last in a result's line of replacements. One that hasn't been replaced is its own last.
spec fn last_in_line(ledger: Ledger, number: ResultNumber) -> ResultNumber {
  decreases max(0, ledger.size - Int(number))

  if ledger.get(Int(number) - 1)?.fate is some(:replaced(by)) {
    last_in_line(ledger, by)
  } else {
    number
  }
}

spec fn has_each_last_in_line(newest: [ResultNumber], ledger: Ledger) -> Bool {
  newest.size == ledger.size
    and every i in 0..ledger.size { newest[i] == last_in_line(ledger, ResultNumber(i + 1)) }
}

// A nightly calibration's line has thousands of replacements, so each line is followed just once.
fn newest_of_each(ledger: Ledger) -> List<ResultNumber> {
  claim has_each_last_in_line(result, ledger)

  var newest = ledger.map(saved => saved.number)
  for at in reverse 0..ledger.size {
    // A replacement is a later result, so its answer is already there.
    invariant every i in at..ledger.size { newest[i] == last_in_line(ledger, ResultNumber(i + 1)) }
    invariant every i in 0..at { newest[i] == ledger[i].number }

    if ledger[at].fate is :replaced(by) { newest[at] = newest[Int(by) - 1] }
  }

  newest
}

pub spec fn Register.wanted_for(self, number: ResultNumber, input: ResultNumber) -> ResultNumber {
  if last_in_line(@ledger, input) == number { input } else { last_in_line(@ledger, input) }
}

// Whether a rerun of `number` wants `other` as an input. It takes that, unless there's a stand-in.
pub spec fn Register.rerun_wants(self, number: ResultNumber, other: ResultNumber) -> Bool {
  @ledger.get(Int(number) - 1) is some(saved)
    and any input in saved.recipe.inputs { other == @wanted_for(number, input) }
}

// A rerun wants the newest replacement of each input, unless that's the very result being rerun.
pub fn Register.wanted_input(self, number: ResultNumber, input: ResultNumber) -> ResultNumber {
  latest = @newest[Int(input) - 1]
  if latest == number { input } else { latest }
}

pub fn Register.wanted_inputs(self, number: ResultNumber) -> List<ResultNumber> {
  claim every other: ResultNumber { result.has(other) == @rerun_wants(number, other) }

  Set.of(@at(number).recipe.inputs.map(input => @wanted_input(number, input))).keys()
}

pub fn Register.is_mine(self, number: ResultNumber) -> Bool { @at(number).author_id == @viewer_id }

pub fn Register.is_suspect(self, number: ResultNumber) -> Bool { @suspicion.is_suspect(number) }

pub spec fn keeps_suspicion(before: Register, after: Register) -> Bool {
  every saved in before.ledger {
    after.suspicion.is_suspect(saved.number) == before.suspicion.is_suspect(saved.number)
  }
}

pub proof fn adding_keeps_suspicion(before: Register, after: Register) {
  require every number: DefectNumber { after.defects.get(number) == before.defects.get(number) }
  require after.ledger.size >= before.ledger.size
  require every i in 0..before.ledger.size { after.ledger[i].recipe == before.ledger[i].recipe }
  claim keeps_suspicion(before, after)

  recording_clears_nothing(
    before.ledger, after.ledger, before.defects, before.suspicion, after.suspicion,
    before.ledger.size,
  )
}

// A result has to be rerun if it's suspect, and is neither replaced nor retired.
pub spec fn Register.needs_rerun(self, number: ResultNumber) -> Bool {
  @ledger.get(Int(number) - 1)?.fate == :in_use and @suspicion.is_suspect(number)
}

// A withdrawn defect reaches nothing.
pub fn Register.reached_by(self, defect: DefectNumber) -> Trace {
  @suspicion.traces.get(defect) else Trace()
}

pub fn Register.reaches(self, defect: DefectNumber, number: ResultNumber) -> Bool {
  @suspicion.traces.get(defect) is some(reached) and reached.has(number)
}

pub fn Register.defects_reaching(self, number: ResultNumber) -> List<DefectNumber> {
  claim every defect: DefectNumber { result.has(defect) == @reaches(defect, number) }

  @defects.keys().filter(defect => @reaches(defect, number))
}

// The standing defects that are in one of this recipe's steps, at its version.
pub fn Register.defects_hit_by(self, recipe: Recipe) -> List<DefectNumber> {
  @defects
    .filter((_, defect) => not defect.is_withdrawn and is_hit(recipe, defect.report.fault))
    .keys()
}

pub fn Register.name_of(self, member_id: Str) -> Text {
  @names.get(member_id) else panic("every member has a name")
}

pub fn Register.step_name(self, number: StepNumber) -> Text {
  @steps.get(number)?.name else panic("a step is never deleted")
}
