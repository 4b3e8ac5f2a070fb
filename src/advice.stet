// Which version of the software a rerun should use.
import ../share/versions { Version, first_outside }
import ./records { Defect, Recipe }
import ./register { Register }
import ./summaries { DefectSummary }
import ./tracing { used_faulty_step }

// `safe` is the first version, from the one that was used, in which none of the steps has a defect.
// `ahead` has the defects in later versions than that. If no version is safe, it has those that are
// waiting for a fix.
pub data VersionAdvice { safe: Version?, ahead: List<DefectSummary> }

// No standing defect is in one of the recipe's steps at this version.
pub spec fn is_safe(register: Register, recipe: Recipe, version: Version) -> Bool {
  every _, defect in register.defects {
    defect.is_withdrawn
      or not recipe.steps.has(defect.report.fault.step)
      or not defect.report.fault.versions.has(version)
  }
}

// By the suspect rule, nothing else could make it suspect.
pub proof fn safe_with_clear_inputs_is_clear(before: Register, after: Register, at: Size) {
  require after.defects == before.defects and at < after.ledger.size
  require is_safe(before, after.ledger[at].recipe, after.ledger[at].recipe.version)
  require every input in after.ledger[at].recipe.inputs { not after.is_suspect(input) }
  claim not after.is_suspect(after.ledger[at].number)

  prove every _, defect in after.defects {
    defect.is_withdrawn or not used_faulty_step(after.ledger[at].recipe, defect.report.fault)
  }
}

pub fn first_safe_version(register: Register, recipe: Recipe) -> Version? {
  claim if result is some(advised) {
    recipe.version <= advised and is_safe(register, recipe, advised)
  }

  claim every other: Version {
    if recipe.version <= other and is_safe(register, recipe, other) {
      result is some(advised) and advised <= other
    }
  }

  ranges = register.standing_faults.filter_map(fault => if recipe.steps.has(fault.step) {
    some(fault.versions)
  } else {
    none
  })

  first_outside(ranges, recipe.version)
}

pub fn VersionAdvice.new(register: Register, recipe: Recipe) -> VersionAdvice {
  claim result.safe == first_safe_version(register, recipe)

  safe = first_safe_version(register, recipe)
  in_steps = register.defects.filter((_, defect) => stands_in_steps(defect, recipe))
  ahead = in_steps.map((number, _) => DefectSummary(register, number)).filter(defect => match safe {
    some(version) => defect.versions.first > version
    none => defect.versions.fixed_in is none
  })

  VersionAdvice { safe, ahead }
}

fn stands_in_steps(defect: Defect, recipe: Recipe) -> Bool {
  not defect.is_withdrawn and recipe.steps.has(defect.report.fault.step)
}
