// Works out the whole collaboration's reruns: what each takes as inputs, whether it's ready, and
// which of them a member needs, in what order.
import graph
import ../share/versions { Version }
import ./advice { first_safe_version, is_safe }
import ./ordering { Needs, Rounds, comes_before, is_after_its_inputs, rounds_for, share_a_loop }
import ./records { ResultNumber }
import ./register { Register }
import ./stand_ins {
  Choice, has_each_newest_clear, inputs_taken, newest_clear_from, newest_clear_of_each,
}
import ./summaries { status_of }

// A rerun that's `ready` would come out clear. One that's `waiting` will be ready after earlier
// reruns, and one that's `blocked` needs a fix or another input.
pub type Readiness = ready | waiting | blocked

// `needs` and `rounds` cover the whole collaboration's reruns, so a round is the same for everyone.
pub type Planner {
  pub readonly register: read Register,
  pub readonly needs: Needs,
  pub readonly rounds: Rounds,
  newest_clear: List<ResultNumber?>,
}
  claim every number: ResultNumber { @needs.has(number) == @register.needs_rerun(number) }
  claim every number, inputs in @needs { are_its_needs(@register, number, inputs) }
  claim every number, _ in @needs { is_after_its_inputs(@rounds, @needs, number) }
  claim has_each_newest_clear(@newest_clear, @register)

// These are just the inputs of this rerun that have to be rerun too.
spec fn are_its_needs(register: Register, number: ResultNumber, inputs: [ResultNumber]) -> Bool {
  every other: ResultNumber {
    inputs.has(other) == (register.rerun_wants(number, other) and register.needs_rerun(other))
  }
}

pub fn Planner.new(register: Register) -> Planner {
  claim identical(result.register, register)

  to_rerun = register.numbers_where(saved => status_of(register, saved.number) is :suspect)
  prove every number: ResultNumber { to_rerun.has(number) == register.needs_rerun(number) }
  var needs = Needs()
  for number in to_rerun {
    needs[number] =
      register.wanted_inputs(number).filter(input => status_of(register, input) is :suspect)
  }

  rounds = rounds_for(needs)
  Planner { register, needs, rounds, newest_clear: newest_clear_of_each(register) }
}

pub fn Planner.round(self, number: ResultNumber) -> Int {
  @rounds.get(number) else panic("each rerun has a round")
}

// The rerun of `number` takes `input`, which an earlier round reruns.
pub spec fn Planner.awaits(self, number: ResultNumber, input: ResultNumber) -> Bool {
  @needs.get(number) is some(inputs) and inputs.has(input) and comes_before(@rounds, input, number)
}

pub fn Planner.waits_for(self, number: ResultNumber) -> List<ResultNumber> {
  claim every input: ResultNumber { result.has(input) == @awaits(number, input) }
  claim never panics

  inputs = @needs.get(number) else return []
  round = @round(number)
  inputs.filter(input => @round(input) < round)
}

// The rerun wants this input, but it's suspect, and no earlier round reruns it.
spec fn Planner.is_unusable(self, number: ResultNumber, input: ResultNumber) -> Bool {
  @register.rerun_wants(number, input)
    and @register.suspicion.is_suspect(input)
    and not @awaits(number, input)
}

fn Planner.unusable(self, number: ResultNumber) -> Set<ResultNumber> {
  require @needs.has(number)
  claim every input: ResultNumber { result.has(input) == @is_unusable(number, input) }

  // A plan asks this of every rerun, so only the few inputs that are unusable go in a Set.
  round = @round(number)
  wanted = @register.at(number).recipe.inputs.map(used => @register.wanted_input(number, used))
  Set.of(
    wanted.filter(
      input => @register.is_suspect(input)
        and not (@register.at(input).fate is :in_use and @round(input) < round)
    )
  )
}

// A result that needs no rerun gets no stand-ins.
spec fn Planner.taken_for(self, number: ResultNumber, used: ResultNumber) -> ResultNumber {
  wanted = @register.wanted_for(number, used)
  if not @register.needs_rerun(number) or not @is_unusable(number, wanted) { return wanted }
  newest_clear_from(@register, used) else wanted
}

pub spec fn Planner.takes(self, number: ResultNumber, input: ResultNumber) -> Bool {
  @register.ledger.get(Int(number) - 1) is some(saved)
    and any used in saved.recipe.inputs { input == @taken_for(number, used) }
}

pub fn Planner.choices(self, number: ResultNumber) -> List<Choice> {
  claim @register.ledger.get(Int(number) - 1) is some(saved)
    and result.size == saved.recipe.inputs.size
    and every i, used in saved.recipe.inputs {
      result[i] == Choice {
        used,
        wanted: @register.wanted_for(number, used),
        taken: @taken_for(number, used),
      }
    }

  unusable = if @needs.has(number) { @unusable(number) } else { Set() }
  @register.at(number).recipe.inputs.map(used => {
    wanted = @register.wanted_input(number, used)
    stand_in = if unusable.has(wanted) { @newest_clear[Int(used) - 1] } else { none }
    Choice { used, wanted, taken: stand_in else wanted }
  })
}

pub spec fn Planner.takes_suspect(self, number: ResultNumber, input: ResultNumber) -> Bool {
  @takes(number, input) and @register.suspicion.is_suspect(input)
}

spec fn Planner.is_dead_end(self, number: ResultNumber, input: ResultNumber) -> Bool {
  @takes_suspect(number, input) and not @awaits(number, input)
}

pub fn Planner.dead_ends(self, number: ResultNumber) -> List<ResultNumber> {
  claim every input: ResultNumber { result.has(input) == @is_dead_end(number, input) }

  // A stand-in is clear, so any suspect input that it takes is one that it wanted.
  prove every input: ResultNumber {
    @is_dead_end(number, input) == (@takes(number, input) and @is_unusable(number, input))
  }

  unusable = @unusable(number)
  if unusable.is_empty() { return [] }
  taken = inputs_taken(@choices(number))
  prove every input: ResultNumber { taken.has(input) == @takes(number, input) }
  taken.filter(input => unusable.has(input))
}

pub spec fn Planner.has_safe_version(self, number: ResultNumber) -> Bool {
  @register.ledger.get(Int(number) - 1) is some(saved) and any version: Version {
    saved.recipe.version <= version and is_safe(@register, saved.recipe, version)
  }
}

// By the suspect rule, a rerun comes out clear just if its version is safe and its inputs are
// clear.
pub spec fn Planner.is_its_readiness(self, number: ResultNumber, readiness: Readiness) -> Bool {
  (readiness is :ready)
      == (@has_safe_version(number)
        and every input: ResultNumber { not @takes_suspect(number, input) })
    and (readiness is :blocked)
      == (not @has_safe_version(number) or any input: ResultNumber { @is_dead_end(number, input) })
}

pub fn Planner.readiness(self, number: ResultNumber) -> Readiness {
  claim @is_its_readiness(number, result)

  // Nothing stands in for an input that it waits for.
  prove every input: ResultNumber {
    if @awaits(number, input) { @takes_suspect(number, input) }
  }

  version = first_safe_version(@register, @register.at(number).recipe)
  prove if @dead_ends(number).first() is some(input) { @is_dead_end(number, input) }
  prove if @waits_for(number).first() is some(input) { @takes_suspect(number, input) }
  if version is none or not @dead_ends(number).is_empty() { return :blocked }
  if @waits_for(number).is_empty() { :ready } else { :waiting }
}

pub spec fn Planner.is_own_rerun(self, number: ResultNumber) -> Bool {
  @register.needs_rerun(number)
    and @register.ledger.get(Int(number) - 1)?.author_id == @register.viewer_id
}

pub fn Planner.own_reruns(self) -> List<ResultNumber> {
  claim every number: ResultNumber { result.has(number) == @is_own_rerun(number) }

  @needs.keys().filter(number => @register.is_mine(number))
}

// These are her own reruns, and all that those wait for, directly or not, and each is here once.
spec fn Planner.are_all_she_needs(self, numbers: [ResultNumber]) -> Bool {
  numbers.all_distinct(number => number)
    and (every number: ResultNumber {
      if @is_own_rerun(number) { numbers.has(number) }
    })
    and (every number in numbers {
      every input: ResultNumber {
        if @awaits(number, input) { numbers.has(input) }
      }
    })
    and (every number in numbers {
      @is_own_rerun(number) or any user in numbers { @awaits(user, number) }
    })
}

fn Planner.needed(self) -> List<ResultNumber> {
  claim @are_all_she_needs(result)

  found = graph.reachable(@own_reruns(), number => @waits_for(number))
  prove every number in found.keys() { @needs.has(number) }
  prove every number in found.keys() {
    every input: ResultNumber {
      if @awaits(number, input) { found.has(input) }
    }
  } by {
    prove @waits_for(number).has(input)
  }

  found.keys()
}

// Within a round, her own come first, beginning with those that she can do now.
fn Planner.by_round(self, numbers: [ResultNumber]) -> List<ResultNumber> {
  claim is_permutation(result, numbers)
  claim every j in 0..result.size {
    every i in 0..j { not comes_before(@rounds, result[j], result[i]) }
  }

  ranked = numbers.map(
    number => (@round(number), not @register.is_mine(number), Int(@readiness(number)), number)
  )
  prove ranked.map(rank => rank.3) == numbers
  prove every rank in ranked { @rounds.get(rank.3) == rank.0 }

  // Sorting the ranks loses no rerun.
  proof permutation_map(ranked.sorted(), ranked, rank => rank.3)
  ranked.sorted().map(rank => rank.3)
}

pub fn Planner.in_order(self) -> List<ResultNumber> {
  claim @are_all_she_needs(result)
  claim every number in result { @register.needs_rerun(number) }

  // Inputs come first. Only a newer one that's in a loop with this rerun needn't.
  claim every at, number in result {
    every input: ResultNumber {
      if @register.rerun_wants(number, input) and @register.needs_rerun(input) {
        result[..at].has(input) or (input > number and share_a_loop(@needs, input, number))
      }
    }
  }

  ordered = @by_round(@needed())
  prove @are_all_she_needs(ordered)
  prove every number in ordered { @needs.has(number) }
  prove every number in ordered { not @register.rerun_wants(number, number) }

  // What a rerun waits for is in an earlier round, and so is earlier in the list.
  prove every at, number in ordered {
    every input: ResultNumber {
      if @awaits(number, input) { ordered[..at].has(input) }
    }
  }

  prove every number in ordered {
    every input: ResultNumber {
      if @register.rerun_wants(number, input) and @register.needs_rerun(input) {
        @awaits(number, input) or (input > number and share_a_loop(@needs, input, number))
      }
    }
  }

  ordered
}

pub fn Planner.awaited_by(self, number: ResultNumber) -> List<Text> {
  var author_ids = Set<Text>()
  for other, inputs in @needs {
    if inputs.has(number) and @round(number) < @round(other) {
      author_ids.add(@register.at(other).author_id)
    }
  }

  author_ids.keys().filter(id => id != @register.viewer_id).map(id => @register.name_of(id))
}
