// Who may see and do what. Queries and mutations get their rows from these functions, and don't
// test the user themselves. Every member may read the whole register, so those that only read just
// ask for a User, which a visitor doesn't have.
import calls
import server/backend { User }
import ./records { Step, StepNumber }
import ./roles { Role }
import ./state { State }

pub fn is_maintainer(user: User) -> Bool { user.role >= Role.maintainer.rank() }

// `task` finishes the sentence "Only a maintainer can …".
pub fn check_maintainer(user: User, task: Str) {
  if not is_maintainer(user) { fail calls.forbidden("Only a maintainer can {task}.") }
}

pub fn steps(db: State, _member: User) -> Map<StepNumber, Step> { db.steps.all().to_map() }
