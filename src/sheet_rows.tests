import server/backend { fake_user }
import ./helpers { flat_fielding, made_with, put_next, recipe, stacking }
import ./records { Fate, Step }
import ./sheet_cells { lines_of }

const old_details = Details {
  title: "Old",
  kind: :image,
  location: "/old",
  description: "Poor seeing",
}

// R1 is Bo's. Ann has R2 and the retired R3, and has replaced R4 by R5.
fn sample() -> State {
  var db = State {}
  for at, name in ["Flat", "Stack", "Flat; Stack", " Étalonnage "] {
    db.steps.put(StepNumber(at + 1), Step { name, purpose: "" })
  }

  fates: List<Fate> = [:in_use, :in_use, :retired, :replaced(ResultNumber(5)), :in_use]
  for at, fate in fates {
    put_next(
      edit db,
      recipe("2.4", stacking),
      if at == 0 { "bo" } else { "ann" },
      old_details,
      fate,
    )
  }

  db
}

fn rows_in(lines: [Str]) -> List<Row> { read_rows(sample(), fake_user("ann"), lines.join("\n")) }

fn mistakes_in(lines: [Str]) -> List<Text> {
  _ = rows_in(lines) catch mistakes { return lines_of(mistakes) }
  []
}

test "each cell goes to its own field, and a label becomes its row's number" {
  rows = rows_in([
    "label,title,version,steps,inputs,kind,location,description,advised",
    " Süd , A ,2.10.0,STACK ; flat;,r1; R4 ;,light CURVE,/a, Deep,9.9.9",
    "",
    "r,B,v0.0.1,étalonnage,SÜD;R2",
    ",C,2.4.0,Flat;; Stack;Flat,R; süd",
  ])
  expect rows[0].entry.details
    == Details { title: " A ", kind: :light_curve, location: "/a", description: " Deep" }
  expect rows[1].entry.details
    == Details { title: "B", kind: :other, location: "", description: "" }
  expect rows.map(it => (it.row, it.replaces, it.entry.recipe)) == [
    (2, none, made_with("2.10", [stacking, flat_fielding], [1, 4])),
    (4, none, made_with("0.0.1", [StepNumber(4)], [6, 2])),
    (5, none, made_with("2.4", [StepNumber(3), flat_fielding], [7, 6])),
  ]
}

test "a replacement keeps the old title, kind and description where its own are blank" {
  rows = rows_in([
    "replaces,version,steps,inputs,title,kind,description",
    "R2,2.5.0,Stack,, , , ",
    " r3 ,2.5.0,Stack,R2,New,Model,Better",
  ])
  expect rows.map(it => (it.replaces, it.entry.details)) == [
    (some(ResultNumber(2)), Details { ..old_details, location: "" }),
    (
      some(ResultNumber(3)),
      Details { title: "New", kind: :model, location: "", description: "Better" },
    ),
  ]
  expect rows[1].entry.recipe.inputs == [ResultNumber(2)]
}

test "a row has the checks on recording, and each of its cells' mistakes is listed" {
  expect mistakes_in([
    "title,version,steps,inputs,kind,location,description",
    "{"é".repeat(120)},2.4.0,Stack,,,{"é".repeat(300)},{"é".repeat(2_000)}",
    "{"é".repeat(121)},2.4,Stack;stack,R1;r01,Table,{"é".repeat(301)},{"é".repeat(2_001)}",
    " ,2.4.0-rc1,;,R0",
    "Field 1, stars,2.4.0,Stack,,,,",
  ])
    == [
      "3 title: Enter a title of up to 120 characters.",
      "3 version: Give a version with all three numbers, such as 2.10.0.",
      "3 steps: List each step just once.",
      "3 inputs: List each input just once.",
      "3 kind: “Table” isn't a kind of result.",
      "3 location: Keep the location to 300 characters.",
      "3 description: Keep the description to 2,000 characters.",
      "4 title: Enter a title of up to 120 characters.",
      "4 version: Give a version with all three numbers, such as 2.10.0.",
      "4 steps: Name each step that you used.",
      "4 inputs: There's no result R0 in the register. For a row of this sheet, use its label.",
      "5 -: It has more cells than there are columns. Put quotes around any text that has a comma.",
    ]
}

test "labels are unique, and can't be taken for a list or a number" {
  rows = ["a", " A ", "a;b", "r9", "12", "R{"9".repeat(30)}", "R2b", "", ""].map(
    it => "{it},T,2.4.0,Stack"
  )
  expect mistakes_in(["label,title,version,steps", rows.join("\n")]) == [
    "3 label: Row 2 already has the label “A”.",
    "4 label: A label can't have a semicolon.",
    "5 label: A label can't look like R12 or 12.",
    "6 label: A label can't look like R12 or 12.",
    "7 label: A label can't look like R12 or 12.",
  ]
}

test "an input can't be a bare number, or the number that a row will get" {
  expect mistakes_in([
    "label,title,version,steps,inputs",
    "a,T,2.4,Stack,R5",
    ",T,2.4.0,Stack,a",
    ",T,2.4.0,Stack,R6",
    ",T,2.4.0,Stack,2",
  ])
    == [
      "2 version: Give a version with all three numbers, such as 2.10.0.",
      "4 inputs: There's no result R6 in the register. For a row of this sheet, use its label.",
      "5 inputs: “2” isn't a row's label, or a result such as R12.",
    ]
}

test "a row replaces just one of her own results, which nothing else has replaced" {
  rows = ["R1", "R2", "r02", "R4", "R6", "a", "R3;R5"].map(it => "{it},,2.5.0,Stack")
  expect mistakes_in(["replaces,title,version,steps,label", ",T,2.5.0,Stack,a", rows.join("\n")])
    == [
      "3 replaces: Only its author can replace R1.",
      "5 replaces: Row 4 already replaces R2.",
      "6 replaces: R4 has already been replaced, by R5.",
      "7 replaces: There's no result R6.",
      "8 replaces: “a” isn't a result such as R12.",
      "9 replaces: “R3;R5” isn't a result such as R12.",
    ]
}
