// Recording a whole sheet of results at once.
import calls
import fields
import server/backend { Now, Tx, User }
import ../share/sheet_format { max_sheet_rows }
import ../share/versions { Version }
import ./access
import ./capacity
import ./recording { add_replacement, add_result }
import ./records { DefectNumber, Details, Recipe, Result, ResultNumber }
import ./register { Register, adding_keeps_suspicion, keeps_suspicion }
import ./sheet_cells { Mistakes, one_mistake }
import ./sheet_rows { Row, read_rows }
import ./state { State }
import ./summaries { DefectSummary, ResultSummary }

// `defects` would make the row suspect, and it `matches` a result that she already has. A row that
// replaces a result matches none, since it can't be imported twice.
pub data PreviewRow {
  key row: Int,
  title: Text,
  version: Version,
  replaces: ResultNumber?,
  is_suspect: Bool,
  defects: List<DefectNumber>,
  matches: ResultNumber?,
}

pub PreviewRow is fields.Fields

// `defects` has each one that the rows name.
pub type Preview =
  | refused(Mistakes)
  | accepted(rows: List<PreviewRow>, defects: List<DefectSummary>)

// This imports the sheet into a copy of the store, so that it can't disagree with confirming.
export query preview(user: User, db: State, now: Now, sheet: Text) -> Preview {
  rows = read_rows(db, user, sheet) catch mistakes { return :refused(mistakes) }
  var trial = copy db

  // allow(lost-edit): a preview saves nothing.
  imported = add_rows(edit trial, user, now, rows)
  if capacity.overfilled(db, trial) is some(full) {
    return :refused(one_mistake(none, full.refusal))
  }

  register = access.register(trial, user)

  hers = register.ledger[..access.count_results(db, user)].filter(it => register.is_mine(it.number))
  newest_alike = Map.of(hers, saved => (likeness(saved.details, saved.recipe), saved.number))
  var shown = List<PreviewRow>()
  for at, row in rows {
    alike = newest_alike.get(likeness(row.entry.details, row.entry.recipe))
    shown.push(PreviewRow {
      row: row.row,
      title: row.entry.details.title,
      version: row.entry.recipe.version,
      replaces: row.replaces,
      is_suspect: register.is_suspect(imported[at].number),
      defects: register.defects_reaching(imported[at].number),
      matches: if row.replaces is none { alike } else { none },
    })
  }

  defects = Set.of(shown.flat_map(row => row.defects)).keys().sorted()
  :accepted(shown, defects.map(number => DefectSummary(register, number)))
}

fn likeness(details: Details, recipe: Recipe) -> (Text, Version, Text) {
  (details.title, recipe.version, details.location)
}

pub data Imported { row: Int, number: ResultNumber }

// This is one change to the store, so it saves every row or none.
export mutation confirm(user: User, edit db: State, edit tx: Tx, sheet: Text) -> List<Imported> {
  claim if succeeds {
    read_rows(old db, user, sheet) returns sent and has_recorded(old db, db, user.id, tx.now, sent)
  }

  // The harm: a sheet of replacements clears something that was built on the old results.
  claim if succeeds
      and Register(old db, user.id) returns earlier
      and Register(db, user.id) returns later {
    keeps_suspicion(earlier, later)
  }

  rows = read_rows(db, user, sheet) catch mistakes { fail calls.invalid(refusal_for(mistakes)) }
  spec before = Register(db, user.id)
  imported = add_rows(edit db, user, tx.now, rows)
  spec after = Register(db, user.id)
  proof adding_keeps_suspicion(before, after)
  imported
}

fn refusal_for(mistakes: Mistakes) -> Text {
  "Nothing was saved, since the sheet has {mistakes.count.with_noun("mistake", "mistakes")}."
}

// These rows are her next results, in their order, and each has replaced just the one that it
// names.
spec fn has_recorded(
  before: State,
  after: State,
  author_id: Str,
  now: Moment,
  rows: [Row],
) -> Bool {
  count = before.results.size()
  after.results.size() == count + rows.size
    and (every at, row in rows {
      number = ResultNumber(count + at + 1)
      before.results.row(number) is none
        and after.results.row(number) == Result {
          number,
          author_id,
          recorded_at: now,
          details: row.entry.details,
          recipe: row.entry.recipe,
        }
        and row.entry.recipe.steps.all(step => before.steps.has(step))
    })
    and (every at, row in rows {
      if row.replaces is some(number) {
        before.results.row(number) is some(was)
          and was.author_id == author_id
          and was.fate is not :replaced(_)
          and after.results.row(number)
            == Result { ..was, fate: :replaced(ResultNumber(count + at + 1)) }
      }
    })
    and (every number: ResultNumber {
      after.results.row(number) == before.results.row(number)
        or count < Int(number) <= count + rows.size
        or any row in rows { row.replaces == number }
    })
    and identical(after, State { ..before, results: after.results })
}

// Each row goes through just what its own form would, checks and all.
fn add_rows(edit db: State, user: User, now: Moment, rows: [Row]) -> List<Imported> {
  claim if succeeds { has_recorded(old db, db, user.id, now, rows) }
  claim if succeeds {
    result.size == rows.size and every at, row in rows {
      result[at]
        == Imported { row: row.row, number: ResultNumber((old db).results.size() + at + 1) }
    }
  }

  count = access.count_results(db, user)
  var imported = List<Imported>()
  for at, row in rows {
    invariant has_recorded(old db, db, user.id, now, rows[..at])
    invariant imported.size == at and every i in 0..at {
      imported[i] == Imported { row: rows[i].row, number: ResultNumber(count + i + 1) }
    }

    number = match row.replaces {
      some(previous) if Int(previous) > count => panic("a row can't replace another row")
      some(previous) => add_replacement(edit db, user, now, previous, row.entry)
      none => add_result(edit db, user, now, row.entry)
    }

    imported.push(Imported { row: row.row, number })
  }

  imported
}

pub data SavedRow { key row: Int, summary: ResultSummary }

pub SavedRow is fields.Fields

// How the rows of an import stand now.
export query outcome(user: User, db: State, imported: List<Imported>) -> List<SavedRow> {
  if imported.size > max_sheet_rows { fail calls.invalid("No sheet has that many rows.") }

  register = access.register(db, user)
  imported.map(it => SavedRow {
    row: it.row,
    summary: ResultSummary(register, register.find(it.number).number),
  })
}
