// Which version of the software a rerun should use.
import ../share/versions { Version, first_outside }
import ./records { Recipe }
import ./register { Register }
import ./summaries { DefectSummary }

// `safe` is the first version, from the one that was used, in which none of the steps has a defect.
// `ahead` has the defects in later versions than that. If no version is safe, it has those that are
// waiting for a fix.
pub data VersionAdvice { safe: Version?, ahead: List<DefectSummary> }

pub fn VersionAdvice.new(register: Register, recipe: Recipe) -> VersionAdvice {
  in_steps = register.defects
    .filter((_, defect) => not defect.is_withdrawn and recipe.steps.has(defect.report.fault.step))
    .map((number, _) => DefectSummary(register, number))
  safe = first_outside(in_steps.map(defect => defect.versions), recipe.version)
  ahead = in_steps.filter(defect => match safe {
    some(version) => defect.versions.first > version
    none => defect.versions.fixed_in is none
  })

  VersionAdvice { safe, ahead }
}
