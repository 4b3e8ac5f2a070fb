// What maintainers do to defects.
import calls { Edit, Seen }
import server/backend { Tx, User }
import ./access
import ./alerts
import ./records { Amendment, Change, Defect, DefectNumber, Reason, Report }
import ./state { State }
import ./tracing { Trace }

export mutation post(user: User, edit db: State, edit tx: Tx, report: Report) -> DefectNumber {
  claim if succeeds {
    db.defects.row(result) is some(saved) and saved.report == report and not saved.is_withdrawn
  }

  access.check_maintainer(user, "post a defect")
  check_step(db, report)
  number = DefectNumber(db.defects.size() + 1)
  db.defects.insert(number, Defect { report, posted_by: user.id, posted_at: tx.now })
  alerts.queue(edit tx, access.register(db, user), number, Trace())
  number
}

export mutation revise(
  user: User,
  edit db: State,
  edit tx: Tx,
  number: DefectNumber,
  edited: Edit<Report>,
) -> Report {
  claim if succeeds {
    (old db).defects.row(number) is some(was)
      and edited.over(was.report) returns sent
      and db.defects.row(number) is some(now)
      and now.report == sent
      and now.is_withdrawn == was.is_withdrawn
  }

  access.check_maintainer(user, "revise a defect")
  saved = access.defect(db, user, number)
  report = edited.over(saved.report)
  check_step(db, report)
  if report.fault == saved.report.fault {
    db.defects.put(number, Defect { ..saved, report })
  } else {
    amend(edit db, edit tx, user, number, Defect { ..saved, report }, :revised(saved.report.fault))
  }

  report
}

spec fn has_new_standing(
  before: State,
  after: State,
  number: DefectNumber,
  is_withdrawn: Bool,
) -> Bool {
  after.defects.row(number) is some(saved)
    and saved.is_withdrawn == is_withdrawn
    and saved.report == before.defects.row(number)?.report
}

// `revision` is how many amendments the maintainer had seen, so a late call can't undo a newer one.
export mutation withdraw(
  user: User,
  edit db: State,
  edit tx: Tx,
  number: DefectNumber,
  revision: Seen<Int>,
  reason: Reason,
) {
  claim if succeeds { has_new_standing(old db, db, number, is_withdrawn: true) }

  access.check_maintainer(user, "withdraw a defect")
  saved = access.defect(db, user, number)
  if saved.is_withdrawn { fail calls.invalid("D{number} has already been withdrawn.") }
  revision.check_unchanged(saved.amendments.size)

  // This alerts nobody, so it traces nothing, and works however large the register is.
  line = Amendment { change: :withdrawn(reason), made_by: user.id, made_at: tx.now }
  db.defects.put(number, Defect {
    ..saved,
    is_withdrawn: true,
    amendments: saved.amendments + [line],
  })
}

export mutation reinstate(
  user: User,
  edit db: State,
  edit tx: Tx,
  number: DefectNumber,
  revision: Seen<Int>,
) {
  claim if succeeds { has_new_standing(old db, db, number, is_withdrawn: false) }

  access.check_maintainer(user, "reinstate a defect")
  saved = access.defect(db, user, number)
  if not saved.is_withdrawn { fail calls.invalid("D{number} isn't withdrawn.") }
  revision.check_unchanged(saved.amendments.size)
  amend(edit db, edit tx, user, number, Defect { ..saved, is_withdrawn: false }, :reinstated)
}

fn amend(
  edit db: State,
  edit tx: Tx,
  user: User,
  number: DefectNumber,
  take amended: Defect,
  change: Change,
) {
  reached_before = access.register(db, user).reached_by(number)
  amended.amendments.push(Amendment { change, made_by: user.id, made_at: tx.now })
  db.defects.put(number, amended)
  alerts.queue(edit tx, access.register(db, user), number, reached_before)
}

fn check_step(db: State, report: Report) {
  if not db.steps.has(report.fault.step) { fail calls.invalid("That step isn't on the list.") }
}
