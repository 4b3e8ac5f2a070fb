// An astronomer's plan: her suspect results, and the colleagues' ones that have to be rerun first.
import graph
import server/backend { User }
import ../share/sheet_format { max_sheet_rows }
import ../share/versions { Version }
import ./access
import ./advice { VersionAdvice, first_safe_version, is_safe }
import ./chains { Chain, chains_to }
import ./ordering { Needs, Rounds, comes_before, is_after_its_inputs, rounds_for, share_a_loop }
import ./records { Recipe, ResultNumber }
import ./register { Register, adding_keeps_suspicion }
import ./rerun_sheet { RerunSheet }
import ./results { Input }
import ./stand_ins {
  Choice, StandIn, has_each_newest_clear, inputs_taken, newest_clear_from, newest_clear_of_each,
  stand_ins_among,
}
import ./state { State }
import ./summaries { ResultSummary, status_of, summarize }
import ./tracing { used_faulty_step }

// A rerun that's `ready` would come out clear. One that's `waiting` will be ready after earlier
// reruns, and one that's `blocked` needs a fix or another input.
pub type Readiness = ready | waiting | blocked

// `waits_for` has the suspect inputs that an earlier round replaces, and `dead_ends` has the other
// suspect ones, unless they have `stand_ins`. `replaced_inputs` already have a clear replacement.
// A rerun may have thousands of each, so a list that has a count holds only the first few.
// `awaited_by` names the colleagues whose reruns wait for this one.
pub data Rerun {
  summary: ResultSummary,
  round: Int,
  readiness: Readiness,
  chains: List<Chain>,
  chain_count: Int,
  version: VersionAdvice,
  waits_for: List<ResultSummary>,
  wait_count: Int,
  dead_ends: List<ResultSummary>,
  dead_end_count: Int,
  stand_ins: List<StandIn>,
  stand_in_count: Int,
  replaced_inputs: List<Input>,
  replaced_count: Int,
  awaited_by: List<Text>,
}

// How many of her own results that are in use are in each state.
pub data Tally { ready: Int, waiting: Int, blocked: Int, clear: Int }

// `in_sheet` counts the reruns that she could download.
pub data Plan { tally: Tally, in_sheet: Int, reruns: List<Rerun>, page: Size, page_count: Size }

const page_size = 30
const max_chain_length = 4
const max_chains = 20  // A browser takes minutes to draw a page of cards with a thousand each.
const max_named = 5

spec fn Plan.is_page_of(self, order: [ResultNumber], asked_for: Int) -> Bool {
  first = (@page - 1) * page_size
  order.size <= @page_count * page_size
    and @page == max(1, min(asked_for, @page_count))
    and @reruns.size == min(page_size, order.size - first)
    and every i, rerun in @reruns { rerun.summary.number == order[first + i] }
}

export query plan(user: User, db: State, page: Int = 1) -> Plan {
  // The pages are the whole of her order, cut into pieces.
  claim if Planner(Register(db, user.id)).in_order() returns order {
    succeeds and result.is_page_of(order, page)
  }

  register = access.register(db, user)
  planner = Planner(register)
  in_order = planner.in_order()
  page_count = max(1, in_order.size.ceil_div(page_size))
  shown = page.clamp(1, page_count)
  on_page = in_order[(shown - 1) * page_size..min(shown * page_size, in_order.size)]
  Plan {
    tally: planner.tally(),
    in_sheet: RerunSheet(register, planner, in_order).row_count,
    reruns: on_page.map(number => planner.rerun(number)),
    page: shown,
    page_count,
  }
}

// `needs` and `rounds` cover the whole collaboration's reruns, so a round is the same for everyone.
pub type Planner {
  register: read Register,
  needs: Needs,
  rounds: Rounds,
  newest_clear: List<ResultNumber?>,
}
  claim every number: ResultNumber { @needs.has(number) == @register.needs_rerun(number) }
  claim every number, inputs in @needs { are_its_needs(@register, number, inputs) }
  claim every number, _ in @needs { is_after_its_inputs(@rounds, @needs, number) }
  claim has_each_newest_clear(@newest_clear, @register)

// These are just the inputs of this rerun that have to be rerun too.
spec fn are_its_needs(register: Register, number: ResultNumber, inputs: [ResultNumber]) -> Bool {
  every other: ResultNumber {
    inputs.has(other) == (register.rerun_wants(number, other) and register.needs_rerun(other))
  }
}

pub fn Planner.new(register: Register) -> Planner {
  claim identical(result.register, register)

  to_rerun = register.numbers_where(saved => status_of(register, saved.number) is :suspect)
  prove every number: ResultNumber { to_rerun.has(number) == register.needs_rerun(number) }
  var needs = Needs()
  for number in to_rerun {
    needs[number] =
      register.wanted_inputs(number).filter(input => status_of(register, input) is :suspect)
  }

  rounds = rounds_for(needs)
  Planner { register, needs, rounds, newest_clear: newest_clear_of_each(register) }
}

fn Planner.round(self, number: ResultNumber) -> Int {
  @rounds.get(number) else panic("each rerun has a round")
}

// The rerun of `number` takes `input`, which an earlier round reruns.
spec fn Planner.awaits(self, number: ResultNumber, input: ResultNumber) -> Bool {
  @needs.get(number) is some(inputs) and inputs.has(input) and comes_before(@rounds, input, number)
}

fn Planner.waits_for(self, number: ResultNumber) -> List<ResultNumber> {
  claim every input: ResultNumber { result.has(input) == @awaits(number, input) }
  claim never panics

  inputs = @needs.get(number) else return []
  round = @round(number)
  inputs.filter(input => @round(input) < round)
}

// The rerun wants this input, but it's suspect, and no earlier round reruns it.
spec fn Planner.is_unusable(self, number: ResultNumber, input: ResultNumber) -> Bool {
  @register.rerun_wants(number, input)
    and @register.suspicion.is_suspect(input)
    and not @awaits(number, input)
}

fn Planner.unusable(self, number: ResultNumber) -> Set<ResultNumber> {
  require @needs.has(number)
  claim every input: ResultNumber { result.has(input) == @is_unusable(number, input) }

  // A plan asks this of every rerun, so only the few inputs that are unusable go in a Set.
  round = @round(number)
  wanted = @register.at(number).recipe.inputs.map(used => @register.wanted_input(number, used))
  Set.of(
    wanted.filter(
      input => @register.is_suspect(input)
        and not (@register.at(input).fate is :in_use and @round(input) < round)
    )
  )
}

// A result that needs no rerun gets no stand-ins.
spec fn Planner.taken_for(self, number: ResultNumber, used: ResultNumber) -> ResultNumber {
  wanted = @register.wanted_for(number, used)
  if not @register.needs_rerun(number) or not @is_unusable(number, wanted) { return wanted }
  newest_clear_from(@register, used) else wanted
}

pub spec fn Planner.takes(self, number: ResultNumber, input: ResultNumber) -> Bool {
  @register.ledger.get(Int(number) - 1) is some(saved)
    and any used in saved.recipe.inputs { input == @taken_for(number, used) }
}

pub fn Planner.choices(self, number: ResultNumber) -> List<Choice> {
  claim @register.ledger.get(Int(number) - 1) is some(saved)
    and result.size == saved.recipe.inputs.size
    and every i, used in saved.recipe.inputs {
      result[i] == Choice {
        used,
        wanted: @register.wanted_for(number, used),
        taken: @taken_for(number, used),
      }
    }

  unusable = if @needs.has(number) { @unusable(number) } else { Set() }
  @register.at(number).recipe.inputs.map(used => {
    wanted = @register.wanted_input(number, used)
    stand_in = if unusable.has(wanted) { @newest_clear[Int(used) - 1] } else { none }
    Choice { used, wanted, taken: stand_in else wanted }
  })
}

spec fn Planner.takes_suspect(self, number: ResultNumber, input: ResultNumber) -> Bool {
  @takes(number, input) and @register.suspicion.is_suspect(input)
}

spec fn Planner.is_dead_end(self, number: ResultNumber, input: ResultNumber) -> Bool {
  @takes_suspect(number, input) and not @awaits(number, input)
}

fn Planner.dead_ends(self, number: ResultNumber) -> List<ResultNumber> {
  claim every input: ResultNumber { result.has(input) == @is_dead_end(number, input) }

  // A stand-in is clear, so any suspect input that it takes is one that it wanted.
  prove every input: ResultNumber {
    @is_dead_end(number, input) == (@takes(number, input) and @is_unusable(number, input))
  }

  unusable = @unusable(number)
  if unusable.is_empty() { return [] }
  taken = inputs_taken(@choices(number))
  prove every input: ResultNumber { taken.has(input) == @takes(number, input) }
  taken.filter(input => unusable.has(input))
}

spec fn Planner.has_safe_version(self, number: ResultNumber) -> Bool {
  @register.ledger.get(Int(number) - 1) is some(saved) and any version: Version {
    saved.recipe.version <= version and is_safe(@register, saved.recipe, version)
  }
}

// By the suspect rule, a rerun comes out clear just if its version is safe and its inputs are
// clear.
spec fn Planner.is_its_readiness(self, number: ResultNumber, readiness: Readiness) -> Bool {
  (readiness is :ready)
      == (@has_safe_version(number)
        and every input: ResultNumber { not @takes_suspect(number, input) })
    and (readiness is :blocked)
      == (not @has_safe_version(number) or any input: ResultNumber { @is_dead_end(number, input) })
}

fn Planner.readiness(self, number: ResultNumber) -> Readiness {
  claim @is_its_readiness(number, result)

  // Nothing stands in for an input that it waits for.
  prove every input: ResultNumber {
    if @awaits(number, input) { @takes_suspect(number, input) }
  }

  version = first_safe_version(@register, @register.at(number).recipe)
  prove if @dead_ends(number).first() is some(input) { @is_dead_end(number, input) }
  prove if @waits_for(number).first() is some(input) { @takes_suspect(number, input) }
  if version is none or not @dead_ends(number).is_empty() { return :blocked }
  if @waits_for(number).is_empty() { :ready } else { :waiting }
}

spec fn Planner.is_own_rerun(self, number: ResultNumber) -> Bool {
  @register.needs_rerun(number)
    and @register.ledger.get(Int(number) - 1)?.author_id == @register.viewer_id
}

fn Planner.own_reruns(self) -> List<ResultNumber> {
  claim every number: ResultNumber { result.has(number) == @is_own_rerun(number) }

  @needs.keys().filter(number => @register.is_mine(number))
}

// These are her own reruns, and all that those wait for, directly or not, and each is here once.
spec fn Planner.are_all_she_needs(self, numbers: [ResultNumber]) -> Bool {
  numbers.all_distinct(number => number)
    and (every number: ResultNumber {
      if @is_own_rerun(number) { numbers.has(number) }
    })
    and (every number in numbers {
      every input: ResultNumber {
        if @awaits(number, input) { numbers.has(input) }
      }
    })
    and (every number in numbers {
      @is_own_rerun(number) or any user in numbers { @awaits(user, number) }
    })
}

fn Planner.needed(self) -> List<ResultNumber> {
  claim @are_all_she_needs(result)

  found = graph.reachable(@own_reruns(), number => @waits_for(number))
  prove every number in found.keys() { @needs.has(number) }
  prove every number in found.keys() {
    every input: ResultNumber {
      if @awaits(number, input) { found.has(input) }
    }
  } by {
    prove @waits_for(number).has(input)
  }

  found.keys()
}

// Within a round, her own come first, beginning with those that she can do now.
fn Planner.by_round(self, numbers: [ResultNumber]) -> List<ResultNumber> {
  claim is_permutation(result, numbers)
  claim every j in 0..result.size {
    every i in 0..j { not comes_before(@rounds, result[j], result[i]) }
  }

  ranked = numbers.map(
    number => (@round(number), not @register.is_mine(number), Int(@readiness(number)), number)
  )
  prove ranked.map(rank => rank.3) == numbers
  prove every rank in ranked { @rounds.get(rank.3) == rank.0 }
  proof permutation_map(ranked.sorted(), ranked, rank => rank.3)
  ranked.sorted().map(rank => rank.3)
}

pub fn Planner.in_order(self) -> List<ResultNumber> {
  claim @are_all_she_needs(result)
  claim every number in result { @register.needs_rerun(number) }

  // Inputs come first. Only a newer one that's in a loop with this rerun needn't.
  claim every at, number in result {
    every input: ResultNumber {
      if @register.rerun_wants(number, input) and @register.needs_rerun(input) {
        result[..at].has(input) or (input > number and share_a_loop(@needs, input, number))
      }
    }
  }

  ordered = @by_round(@needed())
  prove @are_all_she_needs(ordered)
  prove every number in ordered { @needs.has(number) }
  prove every number in ordered { not @register.rerun_wants(number, number) }
  prove every at, number in ordered {
    every input: ResultNumber {
      if @awaits(number, input) { ordered[..at].has(input) }
    }
  }

  prove every number in ordered {
    every input: ResultNumber {
      if @register.rerun_wants(number, input) and @register.needs_rerun(input) {
        @awaits(number, input) or (input > number and share_a_loop(@needs, input, number))
      }
    }
  }

  ordered
}

// It's her own, it isn't blocked, and it waits for none but these.
spec fn Planner.can_follow(self, number: ResultNumber, earlier: [ResultNumber]) -> Bool {
  @is_own_rerun(number) and @has_safe_version(number) and every input: ResultNumber {
    if @takes_suspect(number, input) { @awaits(number, input) and earlier.has(input) }
  }
}

pub spec fn Planner.are_doable_alone(self, numbers: [ResultNumber]) -> Bool {
  every at, number in numbers { @can_follow(number, numbers[..at]) }
}

// The reruns that she can do by herself, as far as a sheet has rows.
pub fn Planner.doable_alone(self, in_order: [ResultNumber]) -> List<ResultNumber> {
  claim @are_doable_alone(result)

  var doable = List<ResultNumber>(), done = Set<ResultNumber>()
  for number in in_order {
    invariant @are_doable_alone(doable)
    invariant every other: ResultNumber { done.has(other) == doable.has(other) }

    if doable.size < max_sheet_rows
        and @needs.has(number)
        and @register.is_mine(number)
        and @waits_for(number).all(input => done.has(input))
        and @readiness(number) is not :blocked {
      doable.push(number)
      done.add(number)
    }
  }

  doable
}

// An input is a result that's in the register, or else the one that an earlier rerun will make.
pub type Source = saved(ResultNumber) | rerun_of(ResultNumber)

pub fn Planner.sources(self, number: ResultNumber) -> List<Source> {
  claim every input: ResultNumber {
    result.has(:saved(input)) == (@takes(number, input) and not @awaits(number, input))
      and result.has(:rerun_of(input)) == (@takes(number, input) and @awaits(number, input))
  }

  awaited = Set.of(@waits_for(number))
  taken = inputs_taken(@choices(number))
  prove every input: ResultNumber { taken.has(input) == @takes(number, input) }
  taken.map(input => if awaited.has(input) { Source.rerun_of(input) } else { Source.saved(input) })
}

fn Planner.tally(self) -> Tally {
  states = @own_reruns().map(number => @readiness(number))
  Tally {
    ready: states.count(it => it is :ready),
    waiting: states.count(it => it is :waiting),
    blocked: states.count(it => it is :blocked),
    clear: @register.ledger.count(
      saved => @register.is_mine(saved.number) and status_of(@register, saved.number) is :clear
    ),
  }
}

fn Planner.awaited_by(self, number: ResultNumber) -> List<Text> {
  var author_ids = Set<Text>()
  for other, inputs in @needs {
    if inputs.has(number) and @round(number) < @round(other) {
      author_ids.add(@register.at(other).author_id)
    }
  }

  author_ids.keys().filter(id => id != @register.viewer_id).map(id => @register.name_of(id))
}

fn first_few<T>(items: [T]) -> [T] { items[..min(items.size, max_named)] }

spec fn names_and_counts(named: [ResultSummary], count: Int, numbers: [ResultNumber]) -> Bool {
  count == numbers.size and named.map(it => it.number) == numbers[..min(count, 5)]
}

fn Planner.rerun(self, number: ResultNumber) -> Rerun {
  claim result.summary.number == number and result.round == @rounds.get(number)
  claim @is_its_readiness(number, result.readiness)
  claim if result.version.safe is some(version) {
    @register.ledger.get(Int(number) - 1) is some(saved)
      and is_safe(@register, saved.recipe, version)
  }

  claim if result.readiness is :ready { result.version.safe is not none }

  // The harm: she's never left to rerun from a suspect input without being told of it.
  claim every input: ResultNumber {
    if @takes_suspect(number, input) {
      @waits_for(number).has(input) or @dead_ends(number).has(input)
    }
  }

  claim names_and_counts(result.waits_for, result.wait_count, @waits_for(number))
  claim names_and_counts(result.dead_ends, result.dead_end_count, @dead_ends(number))

  (awaited, dead_ends, choices) = (@waits_for(number), @dead_ends(number), @choices(number))
  chains = chains_to(@register, number, max_chain_length)
  stand_ins = stand_ins_among(choices)
  replaced = choices.filter(it => it.wanted != it.used and not @register.is_suspect(it.wanted))
  Rerun {
    summary: ResultSummary(@register, number),
    round: @round(number),
    readiness: @readiness(number),
    chains: chains[..min(chains.size, max_chains)],
    chain_count: chains.size,
    version: VersionAdvice(@register, @register.at(number).recipe),
    waits_for: summarize(@register, first_few(awaited)),
    wait_count: awaited.size,
    dead_ends: summarize(@register, first_few(dead_ends)),
    dead_end_count: dead_ends.size,
    stand_ins: first_few(stand_ins).map(it => StandIn(@register, it)),
    stand_in_count: stand_ins.size,
    replaced_inputs: first_few(replaced).map(it => Input(@register, number, it.used)),
    replaced_count: replaced.size,
    awaited_by: @awaited_by(number),
  }
}

// The harm: she's told that a rerun is ready, makes it as she's told, and it's suspect again.
pub proof fn a_ready_rerun_comes_out_clear(
  planner: Planner,
  number: ResultNumber,
  after: Register,
) {
  spec before = planner.register
  spec count = before.ledger.size

  require after.defects == before.defects and after.ledger.size == count + 1
  require every i in 0..count { after.ledger[i].recipe == before.ledger[i].recipe }
  require planner.rerun(number).readiness is :ready
  require planner.rerun(number).version.safe == after.ledger[count].recipe.version
  require before.ledger.get(Int(number) - 1)?.recipe.steps == after.ledger[count].recipe.steps
  require every input in after.ledger[count].recipe.inputs { planner.takes(number, input) }

  claim not after.is_suspect(after.ledger[count].number)

  adding_keeps_suspicion(before, after)
  made = after.ledger[count].recipe
  prove is_safe(before, made, made.version)
  prove every _, defect in after.defects {
    defect.is_withdrawn or not used_faulty_step(made, defect.report.fault)
  }

  prove every input in made.inputs { not after.is_suspect(input) } by {
    prove not planner.takes_suspect(number, input)
    prove before.ledger[Int(input) - 1].number == input
  }
}

// This is made as the sheet's row for `number` advises. Any input that's newer than the register is
// another of its rows.
spec fn Planner.is_as_advised(self, number: ResultNumber, made: Recipe) -> Bool {
  @register.ledger.get(Int(number) - 1) is some(saved)
    and made.steps == saved.recipe.steps
    and first_safe_version(@register, saved.recipe) == made.version
    and every input in made.inputs {
      Int(input) > @register.ledger.size or @sources(number).has(:saved(input))
    }
}

// The harm: she does a whole sheet of reruns as she's told, and some are suspect again.
pub proof fn a_sheet_comes_out_clear(
  planner: Planner,
  rows: [ResultNumber],
  after: Register,
  done: Size,
) {
  spec before = planner.register
  spec count = before.ledger.size

  require planner.are_doable_alone(rows) and done <= rows.size
  require after.defects == before.defects and after.ledger.size == count + rows.size
  require every i in 0..count { after.ledger[i].recipe == before.ledger[i].recipe }
  require every at, number in rows {
    planner.is_as_advised(number, after.ledger[count + at].recipe)
  }

  claim every i in count..count + done { not after.is_suspect(after.ledger[i].number) }

  if done == 0 { return }
  a_sheet_comes_out_clear(planner, rows, after, done - 1)
  adding_keeps_suspicion(before, after)
  (number, made) = (rows[done - 1], after.ledger[count + done - 1].recipe)
  prove is_safe(before, made, made.version)
  prove every _, defect in after.defects {
    defect.is_withdrawn or not used_faulty_step(made, defect.report.fault)
  }

  prove every input in made.inputs { not after.is_suspect(input) } by {
    prove after.ledger[Int(input) - 1].number == input
    if Int(input) <= count {
      prove not planner.takes_suspect(number, input)
      prove before.ledger[Int(input) - 1].number == input
    }
  }
}
