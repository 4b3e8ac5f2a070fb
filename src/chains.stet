// Why a result is suspect: the chain that leads to it from each defect.
import ./records { DefectNumber, ResultNumber }
import ./register { Register }
import ./summaries { DefectSummary, ResultSummary, summarize }
import ./tracing { Trace, counts_links }

// `source` used the faulty step. Each of `derived` has the one before it as an input, and the last
// is the result that was asked about. A long chain has `skipped` that many just after its source.
pub data Chain {
  defect: DefectSummary,
  source: ResultSummary,
  skipped: Int,
  derived: List<ResultSummary>,
}

// These are the last results on the trace's way to `end`.
spec fn follows_links(reached: Trace, links: [ResultNumber], end: ResultNumber) -> Bool {
  (links.is_empty() or links.last() == end)
    and every i in 1..links.size { reached.get(links[i])?.through == links[i - 1] }
}

// The chain is the one that this trace found, which `tracing.no_chain_is_shorter` is about.
spec fn Chain.shows(self, reached: Trace, end: ResultNumber, max_derived: Size) -> Bool {
  reached.get(end) is some(link)
    and @source.number == link.source
    and @derived.size == min(link.distance, max_derived)
    and @skipped + @derived.size == link.distance
    and follows_links(reached, @derived.map(shown => shown.number), end)
}

// Returns one chain for each defect that reaches this result, and so none if it's clear.
pub fn chains_to(register: Register, number: ResultNumber, max_derived: Size) -> List<Chain> {
  claim every defect, reached in register.suspicion.traces {
    if reached.has(number) { result.count(chain => chain.defect.number == defect) == 1 }
  }

  claim every chain in result {
    register.suspicion.traces.get(chain.defect.number) is some(reached)
      and chain.shows(reached, number, max_derived)
  }

  var chains = List<Chain>()
  for defect, reached in register.suspicion.traces {
    invariant every chain in chains { not _rest.has(chain.defect.number) }
    invariant every done, its_trace in register.suspicion.traces {
      if not _rest.has(done) and its_trace.has(number) {
        chains.count(chain => chain.defect.number == done) == 1
      }
    }

    link = reached.get(number) else continue
    derived = last_links(reached, number, max_derived)
    chains.push(Chain {
      defect: DefectSummary(register, defect),
      source: ResultSummary(register, link.source),
      skipped: link.distance - derived.size,
      derived: summarize(register, derived),
    })
  }

  chains
}

fn last_links(reached: Trace, end: ResultNumber, count: Size) -> List<ResultNumber> {
  proved require reached.has(end) and counts_links(reached)
  claim result.size == min(reached[end].distance, count)
  claim follows_links(reached, result, end)

  var links = List<ResultNumber>(), number = end
  while links.size < count and reached.get(number)?.through is some(input) {
    invariant reached.has(number) and links.size + reached[number].distance == reached[end].distance
    invariant if links.last() is some(last) {
      links[0] == end and reached.get(last)?.through == number
    } else {
      number == end
    }

    invariant every i in 1..links.size { reached.get(links[i - 1])?.through == links[i] }

    links.push(number)
    number = input
  }

  links.reversed()
}
