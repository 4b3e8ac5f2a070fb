// What a plan says of one rerun.
import ./advice { VersionAdvice, is_safe }
import ./chains { Chain, chains_to }
import ./planner { Planner, Readiness }
import ./records { ResultNumber }
import ./register { Register, adding_keeps_suspicion }
import ./results { Input }
import ./stand_ins { StandIn, stand_ins_among }
import ./summaries { ResultSummary, summarize }
import ./tracing { used_faulty_step }

// `waits_for` has the suspect inputs that an earlier round replaces, and `dead_ends` has the other
// suspect ones, unless they have `stand_ins`. `replaced_inputs` already have a clear replacement.
// A rerun may have thousands of each, so a list that has a count holds only the first few.
// `awaited_by` names the colleagues whose reruns wait for this one.
pub data Rerun {
  summary: ResultSummary,
  round: Int,
  readiness: Readiness,
  chains: List<Chain>,
  chain_count: Int,
  version: VersionAdvice,
  waits_for: List<ResultSummary>,
  wait_count: Int,
  dead_ends: List<ResultSummary>,
  dead_end_count: Int,
  stand_ins: List<StandIn>,
  stand_in_count: Int,
  replaced_inputs: List<Input>,
  replaced_count: Int,
  awaited_by: List<Text>,
}

const max_chain_length = 4
const max_chains = 20  // A browser takes minutes to draw a page of cards with a thousand each.
const max_named = 5

fn first_few<T>(items: [T]) -> [T] { items[..min(items.size, max_named)] }

spec fn names_and_counts(named: [ResultSummary], count: Int, numbers: [ResultNumber]) -> Bool {
  count == numbers.size and named.map(it => it.number) == numbers[..min(count, 5)]
}

pub fn Rerun.new(planner: Planner, number: ResultNumber) -> Rerun {
  claim result.summary.number == number and result.round == planner.rounds.get(number)
  claim planner.is_its_readiness(number, result.readiness)
  claim if result.version.safe is some(version) {
    planner.register.ledger.get(Int(number) - 1) is some(saved)
      and is_safe(planner.register, saved.recipe, version)
  }

  claim if result.readiness is :ready { result.version.safe is not none }

  // The harm: she's never left to rerun from a suspect input without being told of it.
  claim every input: ResultNumber {
    if planner.takes_suspect(number, input) {
      planner.waits_for(number).has(input) or planner.dead_ends(number).has(input)
    }
  }

  claim names_and_counts(result.waits_for, result.wait_count, planner.waits_for(number))
  claim names_and_counts(result.dead_ends, result.dead_end_count, planner.dead_ends(number))

  (awaited, dead_ends, choices) =
    (planner.waits_for(number), planner.dead_ends(number), planner.choices(number))
  chains = chains_to(planner.register, number, max_chain_length)
  stand_ins = stand_ins_among(choices)
  replaced =
    choices.filter(it => it.wanted != it.used and not planner.register.is_suspect(it.wanted))
  Rerun {
    summary: ResultSummary(planner.register, number),
    round: planner.round(number),
    readiness: planner.readiness(number),
    chains: chains[..min(chains.size, max_chains)],
    chain_count: chains.size,
    version: VersionAdvice(planner.register, planner.register.at(number).recipe),
    waits_for: summarize(planner.register, first_few(awaited)),
    wait_count: awaited.size,
    dead_ends: summarize(planner.register, first_few(dead_ends)),
    dead_end_count: dead_ends.size,
    stand_ins: first_few(stand_ins).map(it => StandIn(planner.register, it)),
    stand_in_count: stand_ins.size,
    replaced_inputs: first_few(replaced).map(it => Input(planner.register, number, it.used)),
    replaced_count: replaced.size,
    awaited_by: planner.awaited_by(number),
  }
}

// The harm: she's told that a rerun is ready, makes it as she's told, and it's suspect again.
pub proof fn a_ready_rerun_comes_out_clear(
  planner: Planner,
  number: ResultNumber,
  after: Register,
) {
  spec before = planner.register
  spec count = before.ledger.size

  require after.defects == before.defects and after.ledger.size == count + 1
  require every i in 0..count { after.ledger[i].recipe == before.ledger[i].recipe }
  require Rerun(planner, number).readiness is :ready
  require Rerun(planner, number).version.safe == after.ledger[count].recipe.version
  require before.ledger.get(Int(number) - 1)?.recipe.steps == after.ledger[count].recipe.steps
  require every input in after.ledger[count].recipe.inputs { planner.takes(number, input) }

  claim not after.is_suspect(after.ledger[count].number)

  adding_keeps_suspicion(before, after)
  made = after.ledger[count].recipe
  prove is_safe(before, made, made.version)
  prove every _, defect in after.defects {
    defect.is_withdrawn or not used_faulty_step(made, defect.report.fault)
  }

  prove every input in made.inputs { not after.is_suspect(input) } by {
    prove not planner.takes_suspect(number, input)
    prove before.ledger[Int(input) - 1].number == input
  }
}
