// What the scenes share. Results, steps and defects go by their numbers, which count from 1.
import calls { ExportCall }
import server/scenarios { TestClient }
import ../share/versions { range, version }
import ./account { joined, signed_in }
import ./people { invited }
import ./recording { Entry }
import ./records { Details, Fault, Recipe, Report, ResultNumber, StepNumber }
import ./steps { Wording }

pub const flat_fielding = StepNumber(1)
pub const stacking = StepNumber(2)
pub const photometry = StepNumber(3)

// Lists the three steps, and returns two astronomers, Ann and Bo, and a maintainer, Mo.
pub fn collaboration() -> (TestClient, TestClient, TestClient) {
  (mo, _) = invited("mo", :maintainer)
  for name in ["Flat-fielding", "Stacking", "Photometry"] {
    _ = mo.send(Server.steps.add(Wording { name, purpose: "" }))
  }

  (joined("ann"), joined("bo"), mo)
}

pub fn titled(title: Str) -> Details {
  Details { title, kind: :catalog, location: "", description: "" }
}

pub fn recipe(software: Str, step: StepNumber, inputs: [Int] = []) -> Recipe {
  Recipe {
    version: version(software),
    steps: [step],
    inputs: inputs.map(input => ResultNumber(input)),
  }
}

pub fn entry(title: Str, made_by: Recipe) -> Entry {
  Entry { details: titled(title), recipe: made_by }
}

pub fn record(author: TestClient, title: Str, made_by: Recipe) {
  _ = author.send(Server.recording.record(entry(title, made_by)))
}

pub fn replacing(number: Int, title: Str, made_by: Recipe) -> ExportCall<ResultNumber> {
  Server.recording.replace(ResultNumber(number), entry(title, made_by))
}

// `fixed_in` is "" if there's no fix.
pub fn report(title: Str, step: StepNumber, first: Str, fixed_in: Str) -> Report {
  Report { title, description: "", fault: Fault { step, versions: range(first, fixed_in) } }
}
