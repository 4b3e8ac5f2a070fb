// What a plan says of one rerun.
import ../share/few { Few, first_few }
import ./advice { VersionAdvice, is_safe, safe_with_clear_inputs_is_clear }
import ./chains { Chain, chains_to }
import ./planner { Planner, Readiness }
import ./records { ResultNumber }
import ./register { Register, adding_keeps_suspicion }
import ./results { Input }
import ./stand_ins { StandIn, stand_ins_among }
import ./summaries { ResultSummary }

// `waits_for` has the suspect inputs that an earlier round replaces, and `dead_ends` has the other
// suspect ones, unless they have `stand_ins`. `replaced_inputs` already have a clear replacement.
// `awaited_by` names the colleagues whose reruns wait for this one.
pub data Rerun {
  summary: ResultSummary,
  round: Int,
  readiness: Readiness,
  chains: Few<Chain>,
  version: VersionAdvice,
  waits_for: Few<ResultSummary>,
  dead_ends: Few<ResultSummary>,
  stand_ins: Few<StandIn>,
  replaced_inputs: Few<Input>,
  awaited_by: List<Text>,
}

const max_chain_length = 4
const max_chains = 20  // A browser takes minutes to draw a page of cards with a thousand each.
const max_named = 5

spec fn names_and_counts(named: Few<ResultSummary>, numbers: [ResultNumber]) -> Bool {
  named.count == numbers.size
    and named.first.map(it => it.number) == numbers[..min(numbers.size, 5)]
}

pub fn Rerun.new(planner: Planner, number: ResultNumber) -> Rerun {
  claim result.summary.number == number and result.round == planner.rounds.get(number)
  claim planner.is_its_readiness(number, result.readiness)
  claim if result.version.safe is some(version) {
    planner.register.ledger.get(Int(number) - 1) is some(saved)
      and is_safe(planner.register, saved.recipe, version)
  }

  claim if result.readiness is :ready { result.version.safe is not none }

  // The harm: she's never left to rerun from a suspect input without being told of it.
  claim every input: ResultNumber {
    if planner.takes_suspect(number, input) {
      planner.waits_for(number).has(input) or planner.dead_ends(number).has(input)
    }
  }

  claim names_and_counts(result.waits_for, planner.waits_for(number))
  claim names_and_counts(result.dead_ends, planner.dead_ends(number))

  register = planner.register
  choices = planner.choices(number)
  replaced = choices.filter(it => it.wanted != it.used and not register.is_suspect(it.wanted))
  Rerun {
    summary: ResultSummary(register, number),
    round: planner.round(number),
    readiness: planner.readiness(number),
    chains: first_few(chains_to(register, number, max_chain_length), max_chains, chain => chain),
    version: VersionAdvice(register, register.at(number).recipe),
    waits_for: first_few(planner.waits_for(number), max_named, it => ResultSummary(register, it)),
    dead_ends: first_few(planner.dead_ends(number), max_named, it => ResultSummary(register, it)),
    stand_ins: first_few(stand_ins_among(choices), max_named, it => StandIn(register, it)),
    replaced_inputs: first_few(replaced, max_named, it => Input(register, number, it.used)),
    awaited_by: planner.awaited_by(number),
  }
}

// The harm: she's told that a rerun is ready, makes it as she's told, and it's suspect again.
pub proof fn a_ready_rerun_comes_out_clear(
  planner: Planner,
  number: ResultNumber,
  after: Register,
) {
  spec before = planner.register
  spec count = before.ledger.size

  require after.defects == before.defects and after.ledger.size == count + 1
  require every i in 0..count { after.ledger[i].recipe == before.ledger[i].recipe }
  require Rerun(planner, number).readiness is :ready
  require Rerun(planner, number).version.safe == after.ledger[count].recipe.version
  require before.ledger.get(Int(number) - 1)?.recipe.steps == after.ledger[count].recipe.steps
  require every input in after.ledger[count].recipe.inputs { planner.takes(number, input) }

  claim not after.is_suspect(after.ledger[count].number)

  adding_keeps_suspicion(before, after)
  made = after.ledger[count].recipe
  prove every input in made.inputs { not after.is_suspect(input) } by {
    prove not planner.takes_suspect(number, input)
  }

  safe_with_clear_inputs_is_clear(before, after, count)
}
