pub fn lines_of(mistakes: Mistakes) -> List<Text> {
  mistakes.first.map(it => "{it.row else 0} {it.column?.name else "-"}: {it.message}")
}

fn mistakes_in(sheet: Str) -> List<Text> {
  _ = read_cells(sheet) catch mistakes { return lines_of(mistakes) }
  []
}

fn titles_in(sheet: Str) -> List<Text> { read_cells(sheet).map(it => "{it.row} {it.text(:title)}") }

test "columns come in any order and case, with any line ending and a byte order mark" {
  (mark, end) = (each("", "\u{feff}"), each("\n", "\r\n", "\r"))
  rows = read_cells("{mark}\"Steps\", VERSION ,title,label{end}Stack,2.4.0,\"A, \"\"b\"\"\"{end}")
  expect rows.size == 1 and not rows[0].is_too_long
  expect Column.all.map(column => "{rows[0].text(column)}").join("|") == `A, "b"|2.4.0|Stack|||||||`
}

test "blank rows are skipped, and the rest have the numbers that a spreadsheet shows" {
  expect titles_in("title,version,steps\n\nA\n , ,\n\"B\nC\"\nD\n,,,,\n")
    == ["3 A", "5 B\nC", "6 D"]
  expect titles_in(",,\ntitle,version,steps\nA") == ["3 A"]
}

test "a column that's unknown, repeated, unnamed or missing is refused" {
  expect mistakes_in("title,version,input,Title,\nA,2.4.0,R1,A,") == [
    "1 -: “input” isn't a column that a sheet can have.",
    "1 title: This column is here twice.",
    "1 -: Column 5 has no name.",
    "1 steps: This column is missing.",
  ]
}

test "a sheet with no results, or with an unclosed quote, is refused" {
  expect mistakes_in(each("", " \n,\n")) == ["0 -: The sheet is empty."]
  expect mistakes_in("title,version,steps\n,,\n")
    == ["0 -: The sheet has no results under its column names."]
  expect mistakes_in("title,version,steps\n\"A\nB\"\n\"C,2.4.0,Stack\nD,2.4.0,Stack")
    == ["3 -: This isn't valid CSV, since a quote isn't closed."]
}

test "a sheet has up to 1,000 results and 1 MB" {
  full = "title,version,steps\n" + "A\n\n".repeat(1_000)
  expect read_cells(full).size == 1_000
  expect mistakes_in(full + "B")
    == ["2002 -: A sheet can have up to 1,000 results. Import it in parts."]

  padded = full + " ".repeat(1_000_000 - full.size)
  expect read_cells(padded).size == 1_000
  expect mistakes_in(padded + " ") == ["0 -: The sheet is over 1 MB. Import it in parts."]
}

test "the first 50 mistakes are listed, with only the start of a long text, and all are counted" {
  expect read_cells("title,version,steps" + ",{"é".repeat(100)}".repeat(70)) fails mistakes
    and (mistakes.first.size, mistakes.count) == (50, 70)
    and mistakes.first[0].message.starts_with("“{"é".repeat(40)}…” isn't")
}
