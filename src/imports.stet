// Recording a whole sheet of results at once.
import calls
import server/backend { Tx, User }
import ./recording { add_replacement, add_result }
import ./records { ResultNumber }
import ./sheet_cells { Mistakes }
import ./sheet_rows { Row, read_rows }
import ./state { State }

pub data Imported { row: Int, number: ResultNumber }

// This is one change to the store, so it saves every row or none.
export mutation confirm(user: User, edit db: State, edit tx: Tx, sheet: Text) -> List<Imported> {
  rows = read_rows(db, user, sheet) catch mistakes { fail calls.invalid(refusal_for(mistakes)) }
  add_rows(edit db, user, tx.now, rows)
}

fn refusal_for(mistakes: Mistakes) -> Text {
  "Nothing was saved, since the sheet has {mistakes.count.with_noun("mistake", "mistakes")}."
}

// Each row goes through just what its own form would, checks and all.
fn add_rows(edit db: State, user: User, now: Moment, rows: [Row]) -> List<Imported> {
  var imported = List<Imported>()
  for row in rows {
    number = match row.replaces {
      some(previous) => add_replacement(edit db, user, now, previous, row.entry)
      none => add_result(edit db, user, now, row.entry)
    }

    imported.push(Imported { row: row.row, number })
  }

  imported
}
