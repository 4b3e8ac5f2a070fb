import graph
import ../share/versions { Version, VersionRange, range }
import ./helpers { astrometry, flat_fielding, recipe, report, saved_defect, saved_result, stacking }
import ./records { Report, StepNumber }

pub fn ledger_of(recipes: [Recipe]) -> List<Result> {
  List.filled_by(recipes.size, i => saved_result(i + 1, recipes[i]))
}

pub fn defects_of(reports: [Report]) -> Map<DefectNumber, Defect> {
  var defects = Map<DefectNumber, Defect>()
  for i, posted in reports { defects[DefectNumber(i + 1)] = saved_defect(posted) }

  defects
}

test "a fault reaches what used it, and all that's derived from that with fixed software" {
  ledger = ledger_of([
    recipe("2.0", flat_fielding),
    recipe("2.0", stacking),
    recipe("2.5", flat_fielding),
    recipe("3.0", stacking, [2, 1]),
    recipe("3.0", astrometry, [4]),
    recipe("3.0", astrometry, [2, 3]),
    recipe("3.0", astrometry, [5, 1, 4]),
  ])
  reached = trace(ledger, Fault { step: flat_fielding, versions: range("2.0", "2.5") })
  through = reached.map((number, link) => (Int(number), link.through.map(input => Int(input))))
  expect through == [(1, none), (4, some(1)), (5, some(4)), (7, some(1))]
}

// ## Generated registers
// Their versions and steps come from just a few, so that defects often hit.

pub type Few = u8 where it <= 3

pub data DrawnResult { version: Few, steps: (Few, Few), inputs: (u8?, u8?) }
pub data DrawnDefect { step: Few, first: Few, length: Few?, is_withdrawn: Bool }

pub fn drawn_ledger(drawn: [DrawnResult]) -> List<Result> {
  ledger_of(List.filled_by(drawn.size, i => {
    DrawnResult { version, steps, inputs } = drawn[i]
    picks = if i == 0 { [] } else { [inputs.0, inputs.1].filter_map(pick => pick) }
    Recipe {
      version: Version { major: version },
      steps: [StepNumber(Int(steps.0)), StepNumber(Int(steps.1))],
      inputs: picks.map(pick => ResultNumber(Int(pick) % i + 1)),
    }
  }))
}

pub fn drawn_defects(drawn: [DrawnDefect]) -> Map<DefectNumber, Defect> {
  var defects = defects_of(drawn.map(it => {
    fixed_in = it.length.map(length => "{it.first + length + 1}") else ""
    report("Bug", StepNumber(Int(it.step)), "{it.first}", fixed_in)
  }))

  for number, edit defect in defects { defect.is_withdrawn = drawn[Int(number) - 1].is_withdrawn }
  defects
}

// This searches each result's ancestors, where the real code makes one pass from the oldest.
test "a result is suspect just if it or an ancestor hit a defect" (
  results: List<DrawnResult>,
  defects: (DrawnDefect, DrawnDefect),
) {
  ledger = drawn_ledger(results)
  suspicion = Suspicion(ledger, drawn_defects([defects.0, defects.1]))
  for entry in ledger {
    ancestry = graph.reachable([entry.number], number => ledger[Int(number) - 1].recipe.inputs)
    expect suspicion.is_suspect(entry.number) == ancestry.any(number => {
      hits(defects.0, results[Int(number) - 1]) or hits(defects.1, results[Int(number) - 1])
    })
  }
}

fn hits(defect: DrawnDefect, made: DrawnResult) -> Bool {
  not defect.is_withdrawn
    and (made.steps.0 == defect.step or made.steps.1 == defect.step)
    and defect.first <= made.version <= defect.first + (defect.length else 3)
}
