import test_tabs { css }
import unicode
import server/backend { fake_user }
import server/saved_state { fake_tx }
import server/scenarios { wait }
import ./helpers {
  astrometry, collaboration, flat_fielding, imported_field, made_with, post, put_next, recipe,
  record, replacing, report, saved_defect, stacking, titled, two_fields,
}
import ./import_screen { cells_of, choose_file }
import ./imports { import_sheet, outline_of, preview_of }
import ./main { play }
import ./records { Defect, DefectNumber, Recipe, Result, Step, StepName, StepNumber, Title }
import ./reruns { outline }

// Gives each row under the column names, with bars between its cells.
pub fn rows_of(sheet: Str) -> List<Text> { csv.rows(sheet, ',')[1..].map(row => row.join("|")) }

// Copies each advised version into the blank before it.
pub fn as_advised(sheet: Str) -> Text {
  var writer = csv.Writer.for_programs(','), rows = csv.rows(sheet, ',')
  for at in 1..rows.size { rows[at][3] = rows[at][4] }
  for row in rows { writer.write_row(row) }
  writer.take_text()
}

test "her sheet fills up once a colleague has done his part, and imports as clear results"
    with scenarios {
  play(() => {
    (ann, bo, _) = imported_field()
    expect ann.send(Server.rerun_sheet.download())
      == "\u{feff}label,replaces,title,version,advised,steps,inputs,location\r\n"

    _ = bo.send(replacing(1, "Flats", recipe("2.5", flat_fielding)))
    sheet = ann.send(Server.rerun_sheet.download())
    expect rows_of(sheet) == [
      "new-R2|R2|Field 1 stack||2.4.0|Stack|R5|",
      "new-R3|R3|Field 1, stars||2.10.0|Astrometry; Stack|new-R2|",
    ]
    expect preview_of(ann, sheet)
      == [2, 3].map(row => "{row} version: Give a version with all three numbers, such as 2.10.0.")

    expect import_sheet(ann, as_advised(sheet)) == [(2, 6), (3, 7)]
    expect outline_of(ann, 6) == "Field 1 stack: clear R5"
    expect outline_of(ann, 7) == "Field 1, stars: clear R6"
    expect outline(ann) == []

    expect import_sheet(ann, as_advised(sheet)) fails e and e.kind is :invalid
    expect preview_of(ann, as_advised(sheet)) == [
      "2 replaces: R2 has already been replaced, by R6.",
      "3 replaces: R3 has already been replaced, by R7.",
    ]
  })
}

test "reruns in the same version and place aren't taken for duplicates, but a new row is"
    with scenarios, test_tabs {
  play(() => {
    (ann, bo, _) = two_fields()
    _ = bo.send(replacing(1, "Sky flats", recipe("2.5", flat_fielding)))
    sheet = as_advised(ann.send(Server.rerun_sheet.download()))
    expect csv.rows(sheet, ',')[1..].map(row => row[3]) == ["2.4.0", "2.4.0", "2.4.0", "2.4.0"]

    tab = ann.open_tab("/import")
    choose_file(tab, sheet)
    tab.click("Preview")
    expect cells_of(tab, 4) == ["R2", "R5", "R3", "R4"] and cells_of(tab, 6) == ["", "", "", ""]
    expect tab.count(css(".alike")) == 0

    choose_file(tab, sheet + ",,South stack,2.4.0,,Stack,,")
    tab.click("Preview")
    expect cells_of(tab, 6) == ["", "", "", "", "R5"]
    expect tab.has_text(css(".alike"), "1 row has the same title, version and location")
  })
}

test "a sheet has stand-ins, leaves out what's blocked, and runs no formula"
    with scenarios, test_tabs {
  play(() => {
    (ann, _, mo) = collaboration()
    record(ann, "Flats", recipe("2.4", flat_fielding))
    record(ann, `=1+1, "deep"`, recipe("2.4", stacking, [1]))
    _ = ann.send(replacing(1, "Sky flats", recipe("2.5", flat_fielding, [2])))
    record(ann, "Frame", recipe("2.4", astrometry))
    record(ann, "Dome flats", recipe("2.6", flat_fielding, [4]))
    post(mo, "Bad weights", stacking, "2.4", "2.6")
    post(mo, "Bad epoch", astrometry, "2.0", "")
    expect outline(ann) == ["1 R2 ready", "1 R4 blocked", "2 R3 waiting", "2 R5 waiting"]
    expect ann.open_tab("/").has_text(css(".sheet-offer"), "2 of yours are left out.")

    sheet = ann.send(Server.rerun_sheet.download())
    expect rows_of(sheet)
      == [`new-R2|R2|'=1+1, "deep"||2.6.0|Stack|R1|`, "new-R3|R3|Sky flats||2.5.0|Flat|new-R2|"]
    expect import_sheet(ann, as_advised(sheet)) == [(2, 6), (3, 7)]
    expect outline_of(ann, 6) == `=1+1, "deep": clear R1`
    expect outline_of(ann, 7) == "Sky flats: clear R6"
  })
}

test "her screen counts the sheet and what's left out, and she downloads it and imports it"
    with scenarios, test_tabs {
  play(() => {
    (ann, bo, _) = imported_field()
    tab = ann.open_tab("/")
    expect tab.texts(css(".sheet-offer p"))
      == ["You have no rerun to download. 2 of yours are left out."]
    expect tab.is_disabled("Download as a sheet")

    _ = bo.send(replacing(1, "Flats", recipe("2.5", flat_fielding)))
    record(bo, "Sky", recipe("2.4", flat_fielding))
    record(ann, "Mosaic", recipe("2.4", stacking, [6]))
    record(ann, "Süd\r\nfield", recipe("2.4", flat_fielding))
    wait(2s)
    expect tab.has_text(css(".sheet-offer"), "It has 3 reruns that you can do by yourself.")
    expect tab.has_text(css(".sheet-offer"), "1 of yours is left out.")

    tab.click("Download as a sheet")
    [file] = tab.downloads() else panic("there's one download")
    expect file.name == "reruns.csv" and file.body.starts_with("\u{feff}label,")
    tab.click("Import a sheet")
    choose_file(tab, as_advised(file.body.utf8_lossy()))
    tab.click("Preview")
    tab.click("Confirm import")
    expect cells_of(tab, 3) == ["Clear", "Clear", "Clear"]
    expect outline_of(ann, 10) == "Süd\r\nfield: clear"
  })
}

// ## With no server

// A register with these steps, of which the first is faulty from 1.0 until 2.0.
fn with_steps(names: [Text]) -> State {
  var db = State {}
  db.names.put("ann", "ann")
  for at, name in names { db.steps.put(StepNumber(at + 1), Step { name, purpose: "" }) }
  db.defects.put(DefectNumber(1), saved_defect(report("Bug", StepNumber(1), "1", "2")))
  db
}

fn import_as_ann(edit db: State, sheet: Str) -> List<Result> {
  var tx = fake_tx("ann", Moment.epoch(), 0)
  imports.confirm(fake_user("ann"), edit db, edit tx, sheet)
    .filter_map(it => db.results.get(it.number))
}

fn check_round_trip(title: Str, names: [Text]) {
  var db = with_steps(names)
  steps = List.filled_by(names.size, at => StepNumber(names.size - at))
  put_next(edit db, made_with("1", steps), details: titled(title))
  sheet = download(fake_user("ann"), db)
  for cell in csv.rows(sheet, ',')[1] {
    expect not ["=", "@", "\t", "\r", "+A", "-A"].any(start => cell.starts_with(start))
  }

  // A blank title would be kept anyway, so the old one is changed to show that this one was read.
  _ = db.results.update(ResultNumber(1), saved => { saved.details.title = "Renamed" })
  made = import_as_ann(edit db, as_advised(sheet))
  expect made.map(it => (it.details.title, it.recipe)) == [(title, made_with("2", steps))]
}

test "a step with a semicolon isn't taken for two, and an awkward name comes back unchanged" {
  name: Text = each(
    "A; B",
    "A;B",
    ";",
    "A;",
    ";B",
    "=A",
    " -A ",
    "'=A",
    "'007",
    "\"A\"",
    "A\r\nB",
    "\u{feff}C",
  )
  check_round_trip(name, ["B", name, "A"])
}

const awkward: List<Text> = [
  "A",
  "1",
  ".",
  " ",
  ";",
  ",",
  "\"",
  "'",
  "=",
  "+",
  "-",
  "@",
  "\t",
  "\r",
  "\n",
  "é",
  "\u{a0}",
  "true",
]

fn spelled(picks: [u8]) -> Text {
  picks[..min(picks.size, 12)].map(it => awkward[Int(it) % awkward.size]).join("")
}

test "every title and step comes back unchanged" (
  title: List<u8>,
  first: List<u8>,
  second: List<u8>,
) {
  names = [spelled(first), spelled(second)]
  if spelled(title).is_blank() or names.any(it => it.is_blank()) { return }
  if unicode.name_key(names[0]) == unicode.name_key(names[1]) { return }
  check_round_trip(spelled(title), names)
}

test "a sheet has the first 1,000 reruns, in the plan's order" {
  var db = with_steps(["Flat"])
  put_next(edit db, recipe("1", StepNumber(1)))
  put_next(edit db, recipe("1", StepNumber(1), [1]))  // This is in the second round.
  for _ in 0..each(998, 999, 1_000) { put_next(edit db, recipe("1", StepNumber(1))) }

  rows = rows_of(download(fake_user("ann"), db))
  expect reruns.plan(fake_user("ann"), db).in_sheet == 1_000
  expect rows.size == 1_000 and rows[1].starts_with("new-R3|")
  expect rows[999].starts_with(if db.results.size() == 1_000 { "new-R2|" } else { "new-R1001|" })
}

test "a sheet ends at the last row that could be imported" {
  set_time_limit(2m)
  names = List.filled_by(5, at => "{at}{"🔭".repeat(59)}")
  var db = with_steps(names)
  for _ in 0..1_000 {
    put_next(edit db, made_with("1", List.filled_by(5, at => StepNumber(at + 1))))
  }

  filled = download(fake_user("ann"), db)
    .replace(`"","2.0.0"`, `"2.0.0","2.0.0"`)
    .replace(",,2.0.0", ",2.0.0,2.0.0")
  last_row = filled.lines().last() else ""
  expect filled.size <= 1_000_000 < filled.size + last_row.size + 2
  expect reruns.plan(fake_user("ann"), db).in_sheet == rows_of(filled).size
  expect import_as_ann(edit db, filled).size == rows_of(filled).size
}
