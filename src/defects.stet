// What maintainers do to defects.
import calls
import server/backend { Tx, User }
import ./access
import ./records { Defect, DefectNumber, Report }
import ./state { State }

export mutation post(user: User, edit db: State, edit tx: Tx, report: Report) -> DefectNumber {
  access.check_maintainer(user, "post a defect")
  check_step(db, report)
  number = DefectNumber(db.defects.size() + 1)
  db.defects.insert(number, Defect { report, posted_by: user.id, posted_at: tx.now })
  number
}

fn check_step(db: State, report: Report) {
  if not db.steps.has(report.fault.step) { fail calls.invalid("That step isn't on the list.") }
}
