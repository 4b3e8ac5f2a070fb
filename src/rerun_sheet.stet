// The reruns that a member can do by herself, as a sheet for her to fill in and import.
import csv
import server/backend { User }
import ../share/sheet_format { Column, max_sheet_bytes }
import ./access
import ./advice { first_safe_version }
import ./doable_reruns { Source, doable_alone, sources }
import ./planner { Planner }
import ./records { ResultNumber }
import ./sheet_rows { join_names }
import ./state { State }

export query download(user: User, db: State) -> Text {
  register = access.register(db, user)
  planner = Planner(register)
  RerunSheet(planner, planner.in_order()).text
}

pub data RerunSheet { text: Text, row_count: Int }

const columns: List<Column> = [
  :label, :replaces, :title, :version, :advised, :steps, :inputs, :location,
]

// Without this, Excel doesn't read the file as UTF-8.
const byte_order_mark = "\u{feff}"

pub fn RerunSheet.new(planner: Planner, in_order: [ResultNumber]) -> RerunSheet {
  register = planner.register
  formats =
    columns.map(column => if column is :title | :steps { csv.ColumnFormat.words } else { :general })
  var writer = csv.Writer.for_people(',', formats)
  writer.write_row(columns.map(column => column.name))
  var sheet = RerunSheet { text: byte_order_mark + writer.take_text(), row_count: 0 }
  var room = max_sheet_bytes - sheet.text.size
  for number in doable_alone(planner, in_order) {
    saved = register.at(number)
    advised = first_safe_version(register, saved.recipe) else panic("it isn't blocked")
    writer.write_row(columns.map(column => match column {
      :label => name_of(:rerun_of(number))
      :replaces => name_of(:saved(number))
      :title => saved.details.title
      :advised => "{advised}"
      :steps => join_names(saved.recipe.steps.map(step => register.step_name(step)))
      :inputs => sources(planner, number).map(name_of).join("; ")
      else => ""
    }))

    // It has to be small enough to import with its versions. No row waits for one that's cut off.
    line = writer.take_text()
    room -= line.size + "{advised}".size
    if room < 0 { break }

    sheet.text.add(line)
    sheet.row_count += 1
  }

  sheet
}

fn name_of(source: Source) -> Text {
  match source {
    :saved(number) => "R{number}"
    :rerun_of(number) => "new-R{number}"
  }
}
