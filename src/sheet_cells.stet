// Splits a sheet's text into rows and named cells. What the cells mean is in sheet_rows.stet.
import csv
import unicode
import ../share/sheet_format { Column, max_sheet_bytes, max_sheet_rows, too_large }

// `row` is the number that a spreadsheet shows. A mistake may be about a whole row, or the sheet.
pub data Mistake { row: Int?, column: Column?, message: Text }

pub data Mistakes { first: List<Mistake> = [], count: Int = 0 }

const max_mistakes_listed = 50

pub fn Mistakes.add(edit self, row: Int?, column: Column?, message: Str) {
  @count += 1
  if @first.size < max_mistakes_listed { @first.push(Mistake { row, column, message }) }
}

pub fn one_mistake(row: Int?, message: Str) -> Mistakes {
  Mistakes { first: [Mistake { row, column: none, message }], count: 1 }
}

// A cell may be most of a megabyte, so a message has only its start.
pub fn quoted(text: Str) -> Text {
  whole = unicode.trim(text)
  start = whole.first_bytes(80)
  if start.size < whole.size { "“{start}…”" } else { "“{whole}”" }
}

// A row that `is_too_long` has more cells than there are columns.
pub data Cells { row: Int, texts: Map<Column, Text>, is_too_long: Bool }

// A column that the sheet leaves out is blank in every row.
pub fn Cells.text(self, column: Column) -> Str { @texts.get(column) else "" }

// Returns the rows under the column names, or fails with Mistakes.
pub fn read_cells(sheet: Str) -> List<Cells> {
  if sheet.size > max_sheet_bytes { fail one_mistake(none, too_large) }

  // A spreadsheet on a Mac may end its lines in a lone CR.
  repaired = csv.repair(sheet, ',')
  var reader = csv.reader(repaired, ','), rows = List<Cells>()
  if not next_row(edit reader) { fail one_mistake(none, "The sheet is empty.") }

  columns = columns_named(reader.row, reader.row_number)
  while next_row(edit reader) {
    if rows.size == max_sheet_rows {
      fail one_mistake(
        reader.row_number,
        "A sheet can have up to 1,000 results. Import it in parts.",
      )
    }

    var texts = Map<Column, Text>()
    for at in 0..min(columns.size, reader.row.size) { texts[columns[at]] = reader.row[at] }
    rows.push(Cells { row: reader.row_number, texts, is_too_long: reader.row.size > columns.size })
  }

  if rows.is_empty() {
    fail one_mistake(none, "The sheet has no results under its column names.")
  }

  rows
}

// Moves to the next row that isn't blank, if there is one.
fn next_row(edit reader: csv.Reader) -> Bool {
  loop {
    has_row = reader.next() catch e {
      fail one_mistake(reader.row_number, "This isn't valid CSV, since {e.kind.message()}.")
    }

    if not has_row { return false }
    if not reader.row.all(cell => cell.is_blank()) { return true }
  }
}

fn columns_named(names: [Text], row: Int) -> List<Column> {
  var columns = List<Column>(), mistakes = Mistakes {}
  for at, name in names {
    match Column.from_name(unicode.name_key(name)) {
      some(column) if columns.has(column) => mistakes.add(row, column, "This column is here twice.")
      some(column) => columns.push(column)
      none if name.is_blank() => mistakes.add(row, none, "Column {at + 1} has no name.")
      none => mistakes.add(row, none, "{quoted(name)} isn't a column that a sheet can have.")
    }
  }

  for column in Column.all {
    if column.is_required and not columns.has(column) {
      mistakes.add(row, column, "This column is missing.")
    }
  }

  if mistakes.count > 0 { fail mistakes }
  columns
}
