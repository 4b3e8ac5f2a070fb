// Who may see and do what. Queries and mutations get their rows from these functions, and don't
// test the user themselves. Every member may read the whole register, so those that only read just
// ask for a User, which a visitor doesn't have.
import calls
import server/backend { User }
import server/private_rows { Private }
import ./records { Defect, DefectNumber, Remarks, Result, ResultNumber, Step, StepNumber }
import ./register { Register }
import ./roles { Role }
import ./state { State, UserName }

pub fn is_maintainer(user: User) -> Bool { user.role >= Role.maintainer.rank() }
pub fn is_admin(user: User) -> Bool { user.role >= Role.admin.rank() }

// `task` finishes the sentence "Only a maintainer can …".
pub fn check_maintainer(user: User, task: Str) {
  if not is_maintainer(user) { fail calls.forbidden("Only a maintainer can {task}.") }
}

pub fn own_name(db: State, user: User) -> UserName {
  db.names.get(user.id) else panic("every member has a name")
}

pub fn register(db: State, member: User) -> Register { Register(db, member.id) }

pub fn steps(db: State, _member: User) -> Map<StepNumber, Step> { db.steps.all().to_map() }

pub fn count_results(db: State, _member: User) -> Int { db.results.size() }

pub fn count_results_using(db: State, _member: User, step: StepNumber) -> Int {
  db.results.count_by(it => it.step, step)
}

pub fn count_reach_changes(db: State, _member: User) -> Int {
  db.defects.all().values().sum(saved => 1 + saved.amendments.size)
    + db.results.all_by(it => it.correction).count()
}

pub fn defect(db: State, _member: User, number: DefectNumber) -> Defect {
  db.defects.get(number) else fail calls.not_found("There's no defect D{number}.")
}

pub fn has_result(db: State, _member: User, number: ResultNumber) -> Bool { db.results.has(number) }

pub fn any_result(db: State, _member: User, number: ResultNumber) -> Result {
  db.results.get(number) else fail calls.not_found("There's no result R{number}.")
}

// `verb` finishes the sentence "Only its author can …". No role lets anyone else.
pub fn own_result(db: State, user: User, number: ResultNumber, verb: Str) -> Result {
  claim succeeds == (db.results.get(number)?.author_id == user.id)

  saved = any_result(db, user, number)
  if saved.author_id != user.id {
    fail calls.forbidden("Only its author can {verb} R{number}.")
  }

  saved
}

// Returns "" if she has no note on this result.
pub fn own_note(db: State, user: User, number: ResultNumber) -> Remarks {
  _ = any_result(db, user, number)
  stored = db.notes.get((user.id, number)) else return ""
  open_note(user, stored) else panic("a note is kept under its owner's id")
}

pub fn open_note(user: User, stored: Private<Remarks>) -> Remarks? {
  claim if result is not none { stored.owner == user.id }

  stored.read(private_rows.read_as(user.id))
}
