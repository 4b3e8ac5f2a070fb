// Recording a whole sheet of results at once.
import calls
import fields
import server/backend { Now, Tx, User }
import ../share/sheet_format { max_sheet_rows }
import ../share/versions { Version }
import ./access
import ./recording { add_replacement, add_result }
import ./records { DefectNumber, Details, Recipe, ResultNumber }
import ./sheet_cells { Mistakes }
import ./sheet_rows { Row, read_rows }
import ./state { State }
import ./summaries { DefectSummary, ResultSummary }

// `defects` would make the row suspect, and it `matches` a result that she already has.
pub data PreviewRow {
  key row: Int,
  title: Text,
  version: Version,
  replaces: ResultNumber?,
  is_suspect: Bool,
  defects: List<DefectNumber>,
  matches: ResultNumber?,
}

pub PreviewRow is fields.Fields

// `defects` has each one that the rows name.
pub type Preview =
  | refused(Mistakes)
  | accepted(rows: List<PreviewRow>, defects: List<DefectSummary>)

// This imports the sheet into a copy of the store, so that it can't disagree with confirming.
export query preview(user: User, db: State, now: Now, sheet: Text) -> Preview {
  rows = read_rows(db, user, sheet) catch mistakes { return :refused(mistakes) }
  var trial = copy db

  // allow(lost-edit): a preview saves nothing.
  imported = add_rows(edit trial, user, now, rows)
  register = access.register(trial, user)

  hers = register.ledger[..access.count_results(db, user)].filter(it => register.is_mine(it.number))
  newest_alike = Map.of(hers, saved => (likeness(saved.details, saved.recipe), saved.number))
  var shown = List<PreviewRow>()
  for at, row in rows {
    shown.push(PreviewRow {
      row: row.row,
      title: row.entry.details.title,
      version: row.entry.recipe.version,
      replaces: row.replaces,
      is_suspect: register.is_suspect(imported[at].number),
      defects: register.defects_reaching(imported[at].number),
      matches: newest_alike.get(likeness(row.entry.details, row.entry.recipe)),
    })
  }

  defects = Set.of(shown.flat_map(row => row.defects)).keys().sorted()
  :accepted(shown, defects.map(number => DefectSummary(register, number)))
}

fn likeness(details: Details, recipe: Recipe) -> (Text, Version, Text) {
  (details.title, recipe.version, details.location)
}

pub data Imported { row: Int, number: ResultNumber }

// This is one change to the store, so it saves every row or none.
export mutation confirm(user: User, edit db: State, edit tx: Tx, sheet: Text) -> List<Imported> {
  rows = read_rows(db, user, sheet) catch mistakes { fail calls.invalid(refusal_for(mistakes)) }
  add_rows(edit db, user, tx.now, rows)
}

fn refusal_for(mistakes: Mistakes) -> Text {
  "Nothing was saved, since the sheet has {mistakes.count.with_noun("mistake", "mistakes")}."
}

// Each row goes through just what its own form would, checks and all.
fn add_rows(edit db: State, user: User, now: Moment, rows: [Row]) -> List<Imported> {
  var imported = List<Imported>()
  for row in rows {
    number = match row.replaces {
      some(previous) => add_replacement(edit db, user, now, previous, row.entry)
      none => add_result(edit db, user, now, row.entry)
    }

    imported.push(Imported { row: row.row, number })
  }

  imported
}

pub data SavedRow { key row: Int, summary: ResultSummary }

pub SavedRow is fields.Fields

// How the rows of an import stand now.
export query outcome(user: User, db: State, imported: List<Imported>) -> List<SavedRow> {
  if imported.size > max_sheet_rows { fail calls.invalid("No sheet has that many rows.") }

  register = access.register(db, user)
  imported.map(it => SavedRow {
    row: it.row,
    summary: ResultSummary(register, register.find(it.number).number),
  })
}
