// Which results are suspect, and through what chain. None of this is saved. It's worked out from
// the recipes and the defects at each read, so it can't go stale.
import ./records { Defect, DefectNumber, Fault, Recipe, Result, ResultNumber }

// Every result in the order of its number, which puts each after its inputs, and before its
// replacement.
pub type Ledger = List<Result>
  where every i in 0..it.size {
    Int(it[i].number) == i + 1 and (it[i].fate is not :replaced(by) or i + 1 < Int(by) <= it.size)
  }

// How a fault reaches a result, by the shortest chain. That starts at `source`, which used the
// faulty step, and arrives `through` an input, unless this result is the source.
pub data Link { source: ResultNumber, through: ResultNumber?, distance: Size }

// The results that one fault reaches.
pub type Trace = Map<ResultNumber, Link>

pub fn is_hit(recipe: Recipe, fault: Fault) -> Bool {
  fault.versions.has(recipe.version) and recipe.steps.has(fault.step)
}

// The brief's words, written apart from `is_hit` so that a slip there can't pass unnoticed.
pub spec fn used_faulty_step(recipe: Recipe, fault: Fault) -> Bool {
  (any step in recipe.steps { step == fault.step })
    and fault.versions.first <= recipe.version
    and (fault.versions.fixed_in is not some(fix) or recipe.version < fix)
}

spec fn is_traced_right(reached: Trace, entry: Result, fault: Fault) -> Bool {
  reached.has(entry.number)
    == (used_faulty_step(entry.recipe, fault)
      or any input in entry.recipe.inputs { reached.has(input) })
}

// A link leads to a real input that's nearer to the same source, so every chain ends at a result
// that used the faulty step.
spec fn is_linked_right(reached: Trace, entry: Result, fault: Fault) -> Bool {
  link = reached.get(entry.number) else return true
  if link.through is not none { return extends_a_chain(link, entry.recipe.inputs, reached) }
  link.source == entry.number and used_faulty_step(entry.recipe, fault)
}

spec fn extends_a_chain(link: Link, inputs: [ResultNumber], reached: Trace) -> Bool {
  link.through is some(input)
    and inputs.has(input)
    and reached.get(input) is some(earlier)
    and earlier.source == link.source
    and earlier.distance + 1 == link.distance
}

// No input offers a shorter chain than this link's.
spec fn is_nearest(link: Link, inputs: [ResultNumber], reached: Trace) -> Bool {
  every input in inputs {
    if reached.get(input) is some(earlier) { link.distance <= earlier.distance + 1 }
  }
}

spec fn is_shortest(reached: Trace, entry: Result, fault: Fault) -> Bool {
  link = reached.get(entry.number) else return true
  if used_faulty_step(entry.recipe, fault) { return link.distance == 0 }
  is_nearest(link, entry.recipe.inputs, reached)
}

// Each link's distance is how many links lead back from it.
pub spec fn counts_links(reached: Trace) -> Bool {
  every _, link in reached {
    match link.through {
      some(input) => reached.get(input) is some(earlier) and earlier.distance + 1 == link.distance
      none => link.distance == 0
    }
  }
}

pub spec fn is_trace_of(reached: Trace, ledger: Ledger, fault: Fault) -> Bool {
  (every number, _ in reached { 1 <= Int(number) <= ledger.size })
    and (every entry in ledger { is_traced_right(reached, entry, fault) })
    and (every entry in ledger { is_linked_right(reached, entry, fault) })
    and (every entry in ledger { is_shortest(reached, entry, fault) })
    and counts_links(reached)
}

pub fn trace(ledger: Ledger, fault: Fault) -> Trace {
  claim is_trace_of(result, ledger, fault)

  var reached = Trace()

  // A survey has millions of inputs, and this is far quicker to look each up in than `reached`.
  var distances = List<Size?>.filled(ledger.size, none)
  for at, entry in ledger {
    invariant distances.size == ledger.size and has_its_distances(distances, reached)
    invariant every number, _ in reached { 1 <= Int(number) <= at }
    invariant every i in 0..at { is_traced_right(reached, ledger[i], fault) }
    invariant every i in 0..at { is_linked_right(reached, ledger[i], fault) }
    invariant every i in 0..at { is_shortest(reached, ledger[i], fault) }
    invariant counts_links(reached)

    if is_hit(entry.recipe, fault) {
      reached[entry.number] = Link { source: entry.number, through: none, distance: 0 }
      distances[at] = 0
    } else if link_through(entry.recipe.inputs, reached, distances) is some(link) {
      reached[entry.number] = link
      distances[at] = link.distance
    }
  }

  reached
}

spec fn has_its_distances(distances: [Size?], reached: Trace) -> Bool {
  every i in 0..distances.size { distances[i] == reached.get(ResultNumber(i + 1))?.distance }
}

// Extends the shortest chain that reaches one of these inputs, if any does.
fn link_through(inputs: [ResultNumber], reached: Trace, distances: [Size?]) -> Link? {
  proved require has_its_distances(distances, reached)
  proved require every input in inputs { 1 <= Int(input) <= distances.size }
  claim (result is none) == (every input in inputs { not reached.has(input) })
  claim if result is some(link) { extends_a_chain(link, inputs, reached) }
  claim if result is some(link) { is_nearest(link, inputs, reached) }

  var nearest: (ResultNumber, Size)? = none
  for input in inputs {
    distance = distances[Int(input) - 1] else continue
    if nearest is some((_, least)) and least <= distance { continue }
    nearest = (input, distance)
  }

  (through, distance) = try nearest
  Link { source: reached[through].source, through, distance: distance + 1 }
}

// Each of these results has the one before it as an input.
pub spec fn is_chain(ledger: Ledger, chain: [ResultNumber]) -> Bool {
  (every number in chain { 1 <= Int(number) <= ledger.size })
    and every i in 1..chain.size { ledger[Int(chain[i]) - 1].recipe.inputs.has(chain[i - 1]) }
}

// Take any chain at all from a result that used the faulty step. The trace reaches its end, and by
// no more links.
pub proof fn no_chain_is_shorter(
  ledger: Ledger,
  fault: Fault,
  reached: Trace,
  chain: [ResultNumber],
) {
  require is_trace_of(reached, ledger, fault)
  require chain.size > 0 and is_chain(ledger, chain)
  require used_faulty_step(ledger[Int(chain[0]) - 1].recipe, fault)
  claim reached.get(chain[chain.size - 1]) is some(link) and link.distance <= chain.size - 1

  if chain.size > 1 {
    no_chain_is_shorter(ledger, fault, reached, chain[..chain.size - 1])
  }
}

// The trace of each defect that hasn't been withdrawn.
pub type Suspicion { pub readonly traces: Map<DefectNumber, Trace>, suspects: Set<ResultNumber> }
  claim are_all_reached(@suspects, @traces)

spec fn are_all_reached(numbers: Set<ResultNumber>, traces: Map<DefectNumber, Trace>) -> Bool {
  every number: ResultNumber {
    numbers.has(number) == (any _, reached in traces { reached.has(number) })
  }
}

// A plan asks about each input of each rerun, which mustn't take a look at every trace.
fn reached_by_any(traces: Map<DefectNumber, Trace>) -> Set<ResultNumber> {
  claim are_all_reached(result, traces)

  var numbers = Set<ResultNumber>()
  for _, reached in traces {
    for number, _ in reached { numbers.add(number) }
  }

  numbers
}

pub fn Suspicion.is_suspect(self, number: ResultNumber) -> Bool { @suspects.has(number) }

// A result is suspect just if it used a faulty step in an affected version, or has a suspect input.
pub spec fn Suspicion.follows_the_rule(
  self,
  ledger: Ledger,
  defects: Map<DefectNumber, Defect>,
) -> Bool {
  every entry in ledger {
    @is_suspect(entry.number)
      == ((any _, defect in defects {
        not defect.is_withdrawn and used_faulty_step(entry.recipe, defect.report.fault)
      }) or any input in entry.recipe.inputs { @is_suspect(input) })
  }
}

// Each standing defect has the trace of its own fault, and no other defect has one.
pub spec fn Suspicion.traces_each(
  self,
  ledger: Ledger,
  defects: Map<DefectNumber, Defect>,
) -> Bool {
  (every number, defect in defects { defect.is_withdrawn or @traces.has(number) })
    and every number, reached in @traces {
      defects.get(number) is some(defect)
        and not defect.is_withdrawn
        and is_trace_of(reached, ledger, defect.report.fault)
    }
}

pub fn Suspicion.new(ledger: Ledger, defects: Map<DefectNumber, Defect>) -> Suspicion {
  claim result.follows_the_rule(ledger, defects)
  claim result.traces_each(ledger, defects)

  var traces = Map<DefectNumber, Trace>()
  for number, defect in defects {
    invariant every done, posted in defects {
      if not _rest.has(done) and not posted.is_withdrawn { traces.has(done) }
    }

    invariant every done, reached in traces {
      defects.get(done) is some(posted)
        and not posted.is_withdrawn
        and is_trace_of(reached, ledger, posted.report.fault)
    }

    if not defect.is_withdrawn { traces[number] = trace(ledger, defect.report.fault) }
  }

  Suspicion { suspects: reached_by_any(traces), traces }
}

// Replacing a result never clears the ones that were built on it. Recording and replacing add a
// result and leave the older recipes alone, and that changes no older result's suspicion.
pub proof fn recording_clears_nothing(
  before: Ledger,
  after: Ledger,
  defects: Map<DefectNumber, Defect>,
  earlier: Suspicion,
  later: Suspicion,
  count: Size,
) {
  require count <= before.size <= after.size
  require every i in 0..before.size { after[i].recipe == before[i].recipe }
  require earlier.follows_the_rule(before, defects) and later.follows_the_rule(after, defects)
  claim every i in 0..count {
    earlier.is_suspect(before[i].number) == later.is_suspect(before[i].number)
  }

  if count == 0 { return }
  recording_clears_nothing(before, after, defects, earlier, later, count - 1)
  prove every input in before[count - 1].recipe.inputs { before[Int(input) - 1].number == input }
}

// If a fault still reaches each result whose recipe has changed, it still reaches all that it did.
pub proof fn correcting_loses_nothing(
  before: Ledger,
  after: Ledger,
  fault: Fault,
  earlier: Trace,
  later: Trace,
  count: Size,
) {
  require count <= before.size == after.size
  require is_trace_of(earlier, before, fault) and is_trace_of(later, after, fault)
  require every i in 0..before.size {
    if after[i].recipe != before[i].recipe and earlier.has(before[i].number) {
      later.has(before[i].number)
    }
  }

  claim every i in 0..count {
    if earlier.has(before[i].number) { later.has(before[i].number) }
  }

  if count == 0 { return }
  correcting_loses_nothing(before, after, fault, earlier, later, count - 1)
  prove every input in before[count - 1].recipe.inputs { before[Int(input) - 1].number == input }
}
