// What each row of a sheet says to record, or else the mistakes in the sheet.
import calls { CallError }
import csv
import unicode
import server/backend { User }
import ../share/kinds { Kind }
import ../share/sheet_format { Column }
import ../share/versions { Version }
import ./access
import ./recording { Entry, check_not_replaced }
import ./records {
  Details, Location, Recipe, Remarks, Result, ResultNumber, StepNumber, StepsUsed, Title,
}
import ./sheet_cells { Cells, Mistakes, quoted, read_cells }
import ./state { State }

// Among the entry's inputs, a label has become the number that its row will get. So a Row is only
// good for the register that it was read against.
pub data Row { row: Int, replaces: ResultNumber?, entry: Entry }

// Returns every row, or fails with Mistakes.
pub fn read_rows(db: State, user: User, sheet: Str) -> List<Row> {
  all_cells = read_cells(sheet)
  names = Names(db, user, all_cells)
  var rows = List<Row>(), mistakes = Mistakes {}
  for cells in all_cells {
    if read_row(db, user, names, cells, edit mistakes) is some(row) { rows.push(row) }
  }

  if mistakes.count > 0 { fail mistakes }
  if rows.size < all_cells.size { panic("a row is only left out for a mistake") }
  rows
}

// Every cell is read before any is needed, so that one mistake doesn't hide the next.
fn read_row(db: State, user: User, names: Names, cells: Cells, edit mistakes: Mistakes) -> Row? {
  row = cells.row
  if cells.is_too_long {
    mistakes.add(
      row,
      none,
      "It has more cells than there are columns. Put quotes around any text that has a comma.",
    )
    return none
  }

  _ = read_cell(cells, :label, edit mistakes, text => names.check_label(text, row))
  is_new = cells.text(:replaces).is_blank()
  previous = if is_new {
    none
  } else {
    read_cell(cells, :replaces, edit mistakes, text => {
      saved = access.own_result(db, user, names.replaced(text, row), "replace")
      check_not_replaced(saved)
      saved
    })
  }

  keeps_title = not is_new and cells.text(:title).is_blank()
  title = if keeps_title {
    previous?.details.title
  } else {
    read_cell(cells, :title, edit mistakes, read_title)
  }

  version = read_cell(cells, :version, edit mistakes, read_version)
  steps = read_cell(cells, :steps, edit mistakes, text => names.steps_in(text))
  inputs = read_cell(cells, :inputs, edit mistakes, text => names.inputs_in(text, row))
  kind = read_cell(cells, :kind, edit mistakes, text => {
    if text.is_blank() { previous?.details.kind else Kind.other } else { read_kind(text) }
  })

  location = read_cell(cells, :location, edit mistakes, read_location)
  description = read_cell(cells, :description, edit mistakes, text => {
    if text.is_blank() and previous is some(kept) {
      kept.details.description
    } else {
      read_description(text)
    }
  })

  details = Details {
    title: try title,
    kind: try kind,
    location: try location,
    description: try description,
  }

  recipe = Recipe { version: try version, steps: try steps, inputs: try inputs }
  Row { row, replaces: previous?.number, entry: Entry { details, recipe } }
}

// A refusal becomes this cell's mistake.
fn read_cell<T>(
  cells: Cells,
  column: Column,
  edit mistakes: Mistakes,
  read_text: fn(Str) -> T fails CallError,
) -> T? {
  value = read_text(cells.text(column)) catch refusal {
    mistakes.add(cells.row, column, refusal.message)
    return none
  }

  some(value)
}

// ## Cells that stand by themselves

fn read_title(text: Str) -> Title {
  Title.of(csv.unescape_formula(text))
    else fail calls.invalid("Enter a title of up to 120 characters.")
}

fn read_version(text: Str) -> Version {
  if text.split('.').list().size == 3 and Version.read(text) is some(version) { return version }
  fail calls.invalid("Give a version with all three numbers, such as 2.10.0.")
}

fn read_kind(text: Str) -> Kind {
  wanted = unicode.name_key(text)
  Kind.all.first_where(kind => unicode.name_key(kind.label) == wanted)
    else fail calls.invalid("{quoted(text)} isn't a kind of result.")
}

fn read_location(text: Str) -> Location {
  Location.of(text) else fail calls.invalid("Keep the location to 300 characters.")
}

fn read_description(text: Str) -> Remarks {
  Remarks.of(text) else fail calls.invalid("Keep the description to 2,000 characters.")
}

// ## Cells that name something

data Labeled { row: Int, number: ResultNumber }

// Steps and labels go by their `name_key`. A label, or a result to replace, has its first row.
type Names {
  result_count: Int,
  steps: Map<Text, StepNumber> = Map(),
  labels: Map<Text, Labeled> = Map(),
  replacing_rows: Map<ResultNumber, Int> = Map(),
}

fn Names.new(db: State, user: User, all_cells: [Cells]) -> Names {
  var names = Names { result_count: access.count_results(db, user) }
  for number, step in access.steps(db, user) { names.steps[unicode.name_key(step.name)] = number }
  for at, cells in reverse all_cells {
    if not cells.text(:label).is_blank() {
      names.labels[unicode.name_key(cells.text(:label))] = Labeled {
        row: cells.row,
        number: ResultNumber(names.result_count + at + 1),
      }
    }

    if result_number(cells.text(:replaces)) is some(number) {
      names.replacing_rows[number] = cells.row
    }
  }

  names
}

fn Names.check_label(self, label: Str, row: Int) {
  if label.is_blank() { return }
  if label.has(';') { fail calls.invalid("A label can't have a semicolon.") }
  if looks_like_a_number(label) { fail calls.invalid("A label can't look like R12 or 12.") }
  if @labels.get(unicode.name_key(label)) is some(first) and first.row < row {
    fail calls.invalid("Row {first.row} already has the label {quoted(label)}.")
  }
}

fn Names.replaced(self, text: Str, row: Int) -> ResultNumber {
  number = result_number(text) else fail calls.invalid("{quoted(text)} isn't a result such as R12.")
  if @replacing_rows.get(number) is some(first) and first < row {
    fail calls.invalid("Row {first} already replaces R{number}.")
  }

  number
}

fn Names.steps_in(self, text: Str) -> StepsUsed {
  steps = split_names(csv.unescape_formula(text)).map(name => {
    @steps.get(unicode.name_key(name))
      else fail calls.invalid("{quoted(name)} isn't on the maintainers' list of steps.")
  })

  if Set.of(steps).size < steps.size { fail calls.invalid("List each step just once.") }
  StepsUsed.of(steps) else fail calls.invalid("Name each step that you used.")
}

fn Names.inputs_in(self, text: Str, row: Int) -> List<ResultNumber> {
  inputs = text.split(';').list().filter(name => not name.is_blank()).map(name => @input(name, row))
  if Set.of(inputs).size < inputs.size { fail calls.invalid("List each input just once.") }
  inputs
}

fn Names.input(self, name: Str, row: Int) -> ResultNumber {
  if result_number(name) is some(number) {
    if 1 <= Int(number) <= @result_count { return number }
    fail calls.invalid(
      "There's no result R{number} in the register. For a row of this sheet, use its label."
    )
  }

  labeled = @labels.get(unicode.name_key(name))
    else fail calls.invalid("{quoted(name)} isn't a row's label, or a result such as R12.")
  if labeled.row == row {
    fail calls.invalid("{quoted(name)} is this row's own label.")
  }

  if labeled.row > row {
    fail calls.invalid("{quoted(name)} is the label of row {labeled.row}. Put that above this row.")
  }

  labeled.number
}

// The R is needed, since a bare number may be meant as a row.
fn result_number(text: Str) -> ResultNumber? {
  name = unicode.name_key(text)
  ResultNumber(try (try name.strip_prefix("r")).parse_digits(10))
}

fn looks_like_a_number(label: Str) -> Bool {
  name = unicode.name_key(label)
  digits = name.strip_prefix("r") else name
  not digits.is_empty() and digits.bytes.all(byte => byte.is_digit())
}

// A step's name may have a semicolon of its own, which is written twice.
pub fn join_names(names: [Text]) -> Text { names.map(name => name.replace(";", ";;")).join("; ") }

fn split_names(text: Str) -> List<Text> {
  var names = List<Text>(), name = "", rest: Str = text
  while rest.cut(';') is (before, some(after)) {
    name.add(before)
    if after.strip_prefix(";") is some(more) {
      name.add(";")
      rest = more
    } else {
      names.push(replace(edit name, ""))
      rest = after
    }
  }

  names.push(name + rest)
  names.filter(it => not it.is_blank())
}
