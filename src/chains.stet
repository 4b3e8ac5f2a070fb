// Why a result is suspect: the chain that leads to it from each defect.
import ./records { DefectNumber, ResultNumber }
import ./register { Register }
import ./summaries { DefectSummary, ResultSummary, summarize }
import ./tracing { Trace }

// `source` used the faulty step. Each of `derived` has the one before it as an input, and the last
// is the result that was asked about. A long chain has `skipped` that many just after its source.
pub data Chain {
  defect: DefectSummary,
  source: ResultSummary,
  skipped: Int,
  derived: List<ResultSummary>,
}

// Returns one chain for each defect that reaches this result, and so none if it's clear.
pub fn chains_to(register: Register, number: ResultNumber, max_derived: Int) -> List<Chain> {
  var chains = List<Chain>()
  for defect, reached in register.suspicion.traces {
    link = reached.get(number) else continue
    derived = last_links(reached, number, max_derived)
    chains.push(Chain {
      defect: DefectSummary(register, defect),
      source: ResultSummary(register, link.source),
      skipped: link.distance - derived.size,
      derived: summarize(register, derived),
    })
  }

  chains
}

fn last_links(reached: Trace, end: ResultNumber, count: Int) -> List<ResultNumber> {
  var links = List<ResultNumber>(), number = end
  while links.size < count and reached.get(number)?.through is some(input) {
    links.push(number)
    number = input
  }

  links.reversed()
}
