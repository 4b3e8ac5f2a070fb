// The list of processing steps. Results and defects both pick from it, so that a difference in
// spelling can't hide a suspect result.
import calls { Edit }
import fields
import unicode
import server/backend { User }
import ./access
import ./records { Step, StepName, StepNumber, StepPurpose }
import ./state { State }

pub data Wording { name: StepName, purpose: StepPurpose }
pub data ListedStep { key number: StepNumber, wording: Wording, result_count: Int }

pub ListedStep is fields.Fields

// The steps are in the order that they were added, which is usually the pipeline's.
export query list(user: User, db: State) -> List<ListedStep> {
  access.steps(db, user).map((number, step) => ListedStep {
    number,
    wording: Wording(step),
    result_count: access.count_results_using(db, user, number),
  })
}

fn Wording.new(step: Step) -> Wording { Wording { name: step.name, purpose: step.purpose } }

export mutation add(user: User, edit db: State, wording: Wording) -> StepNumber {
  access.check_maintainer(user, "add a step")
  number = StepNumber(db.steps.size() + 1)
  check_name_is_free(access.steps(db, user), number, wording.name)
  db.steps.insert(number, Step { name: wording.name, purpose: wording.purpose })
  number
}

// Results and defects know a step by its number, so they follow a new name.
export mutation reword(
  user: User,
  edit db: State,
  number: StepNumber,
  edited: Edit<Wording>,
) -> Wording {
  access.check_maintainer(user, "edit a step")
  steps = access.steps(db, user)
  saved = steps.get(number) else fail calls.not_found("That step isn't on the list.")
  wording = edited.over(Wording(saved))
  check_name_is_free(steps, number, wording.name)
  db.steps.put(number, Step { name: wording.name, purpose: wording.purpose })
  wording
}

fn check_name_is_free(steps: Map<StepNumber, Step>, own_number: StepNumber, name: Str) {
  wanted = unicode.name_key(name)
  if steps.any((number, step) => number != own_number and unicode.name_key(step.name) == wanted) {
    fail calls.invalid("There's already a step with that name.", field: "name")
  }
}
