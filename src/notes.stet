// A member's private note on a result, such as a job's id, or a doubt that she isn't ready to
// share.
import calls { Edit }
import server/backend { User }
import server/private_rows { Private }
import ./access
import ./records { Remarks, ResultNumber }
import ./state { State }

export query mine(user: User, db: State, number: ResultNumber) -> Remarks {
  access.own_note(db, user, number)
}

export mutation save(
  user: User,
  edit db: State,
  number: ResultNumber,
  edited: Edit<Remarks>,
) -> Remarks {
  note = edited.over(access.own_note(db, user, number))
  if note.is_empty() {
    db.notes.remove((user.id, number))
  } else {
    db.notes.put((user.id, number), Private(user.id, note))
  }

  note
}
