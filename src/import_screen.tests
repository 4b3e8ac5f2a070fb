import test_tabs { BrowserTab, css }
import server/scenarios { TestClient, wait }
import ./helpers {
  astrometry, bad_flats, collaboration, field_sheet, flat_fielding, imported_field, post, recipe,
  record, replacing, stacking,
}
import ./imports { count_results, outline_of }
import ./main { play }

with scenarios, test_tabs

fn previewing(author: TestClient, sheet: Str) -> BrowserTab {
  tab = author.open_tab("/import")
  tab.type("Your sheet", sheet)
  tab.click("Preview")
  tab
}

pub fn choose_file(tab: BrowserTab, contents: [u8]) {
  tab.add_file("sheet.csv", "text/csv", contents)
  tab.type(css("input[type=file]"), "sheet.csv")
}

pub fn cells_of(tab: BrowserTab, column: Int) -> List<Text> {
  tab.texts(css("tbody td:nth-child({column})"))
}

test "she pastes a sheet, previews it and confirms it, and a double click saves it once" {
  play(() => {
    (ann, _, _) = bad_flats()
    tab = ann.open_tab("/results")
    tab.click("Import a sheet")
    tab.type("Your sheet", field_sheet)
    expect not tab.is_visible("Confirm import")
    tab.click("Preview")
    expect tab.texts(css(".stats dd")) == ["3", "0", "2"]
    expect cells_of(tab, 1) == ["2", "3", "4"]
    expect cells_of(tab, 5) == ["Suspect by D1", "Suspect by D1", "Clear"]
    expect tab.texts(css(".reached a")) == ["D1 Bad gain"] and tab.count(css(".alike")) == 0
    expect count_results(ann) == 1

    tab.double_click("Confirm import")
    expect tab.is_visible("Saved 3 results.") and count_results(ann) == 4
    expect cells_of(tab, 2) == ["R2 Field 1 stack", "R3 Field 1, stars", "R4 Standards"]
    expect cells_of(tab, 3) == ["Suspect", "Suspect", "Clear"]

    wait(1s)
    tab.click("Import another sheet")
    expect tab.value("Your sheet") == ""
  })
}

test "a file with a byte order mark and Windows line endings is read, and its duplicates are shown" {
  play(() => {
    (ann, _, _) = imported_field()
    tab = ann.open_tab("/import")
    choose_file(tab, "\u{feff}{field_sheet.replace("\n", "\r\n")}\r\n")
    tab.click("Preview")
    expect tab.has_text(css(".alike"), "3 rows have the same title, version and location")
    expect cells_of(tab, 6) == ["R2", "R3", "R4"]
    tab.click("Confirm import")
    expect cells_of(tab, 2) == ["R5 Field 1 stack", "R6 Field 1, stars", "R7 Standards"]
    expect outline_of(ann, 6) == "Field 1, stars: suspect R5"
  })
}

test "confirming checks again, a refusal keeps her sheet, and a lost reply saves it once" {
  play(() => {
    (ann, bo, mo) = imported_field()
    shorter = "title,version,steps,replaces\nMosaic,2.6.0,Stack,"
    sheet = "{shorter}\n,2.7.0,Astrometry,R4"
    tab = previewing(ann, sheet)
    expect tab.texts(css(".stats dd")) == ["1", "1", "0"] and cells_of(tab, 4) == ["", "R4"]

    _ = ann.send(replacing(4, "Standards", recipe("2.7", astrometry)))
    tab.click("Confirm import")
    expect tab.is_visible("Nothing was saved, since the sheet has 1 mistake.")
    expect tab.texts(css("#mistakes li"))
      == ["Row 3, replaces: R4 has already been replaced, by R5."]
    expect tab.value("Your sheet") == sheet and count_results(ann) == 5

    tab.type("Your sheet", shorter)
    tab.click("Preview")
    expect cells_of(tab, 5) == ["Clear"]
    record(bo, "Sky", recipe("2.4", stacking))
    post(mo, "Bad weights", stacking, "2.6", "")
    tab.set_network(each(:lost_reply(1), :lost_request(1)))
    tab.click("Confirm import")
    wait(45s)
    expect (cells_of(tab, 1), cells_of(tab, 2), cells_of(tab, 3))
      == (["2"], ["R7 Mosaic"], ["Suspect"])
    expect count_results(ann) == 7
  })
}

test "a replacing row keeps the old title, but has only the inputs that it names" {
  play(() => {
    (ann, bo, mo) = collaboration()
    record(bo, "Flats", recipe("1.0", flat_fielding))
    record(ann, "Deep stack", recipe("2.0", stacking, [1]))
    post(mo, "Bad gain", flat_fielding, "1.0", "1.1")
    tab = previewing(ann, "title,version,steps,replaces\n,2.1.0,Stack,R2")
    expect tab.texts(css(".stats dd")) == ["0", "1", "0"]
    tab.click("Confirm import")
    expect outline_of(ann, 3) == "Deep stack: clear"
  })
}

test "the statuses are those of now, even if a defect came while the reply was lost" {
  play(() => {
    (ann, _, mo) = bad_flats()
    tab = previewing(ann, "title,version,steps\n\nMosaic,2.6.0,Stack")
    tab.set_network(:lost_reply(1))
    tab.click("Confirm import")
    expect count_results(ann) == 2 and not tab.is_visible("Saved 1 result.")
    post(mo, "Bad weights", stacking, "2.6", "")
    wait(45s)
    expect (cells_of(tab, 1), cells_of(tab, 3)) == (["3"], ["Suspect"])
  })
}

test "a sheet outlasts a reload, and has to be previewed again once it's changed" {
  play(() => {
    tab = previewing(bad_flats().0, field_sheet)
    wait(2s)
    tab.reload()
    expect tab.value("Your sheet") == field_sheet
    tab.click("Preview")
    expect tab.is_visible("Confirm import")
    tab.type("Your sheet", "{field_sheet}\n,More,2.6.0,Stack,")
    expect not tab.is_visible("Confirm import") and tab.count(css("#preview")) == 0
  })
}

test "a long preview can be paged and sorted, which confirms nothing" {
  play(() => {
    (ann, _, _) = imported_field()
    rows = "\nSky,2.6.0,Stack".repeat(30) + "\nStandards,2.6.0,Stack\nFlats,2.4.0,Flat"
    tab = previewing(ann, "title,version,steps{rows}")
    tab.click("Next page")
    expect cells_of(tab, 1).last() == "33"
    tab.click("Would be")
    tab.click("Would be")
    expect cells_of(tab, 1).first() == "33"
    tab.click("Looks like")
    expect cells_of(tab, 1).first() == "32"
    expect count_results(ann) == 4
  })
}

test "the first 50 mistakes are listed, and the rest are counted" {
  play(() => {
    tab = previewing(bad_flats().0, "title,version,steps" + "\nA,2.4,Flats".repeat(30))
    listed = tab.texts(css("#mistakes li"))
    expect listed.size == 50
    expect listed[49] == "Row 26, steps: “Flats” isn't on the maintainers' list of steps."
    expect tab.is_visible("60 mistakes to put right") and tab.is_visible("And 10 more.")
    expect not tab.is_visible("Confirm import")

    tab.type("Your sheet", "")
    expect tab.count(css("#mistakes li")) == 50
    tab.click("Preview")
    expect tab.texts(css("#mistakes li")) == ["Whole sheet: The sheet is empty."]
  })
}

test "a file that's too large, or isn't UTF-8, is refused, and leaves her text alone" {
  play(() => {
    tab = previewing(bad_flats().0, field_sheet)
    (contents, message) = each(
      (List.filled(1_000_001, u8('a')), "The sheet is over 1 MB."),
      (concat(["title\nCaf", [0xe9]]), "That file isn't UTF-8 text."),
    )
    choose_file(tab, contents)
    expect tab.has_text(css(".alert.danger"), message) and not tab.is_visible("Confirm import")
    expect tab.value("Your sheet") == field_sheet
  })
}

test "a sheet of a full megabyte gets through, however much JSON makes of it" {
  set_time_limit(2m)
  play(() => {
    (ann, _, _) = bad_flats()
    start = "title,version,steps,advised\nMosaic,2.6.0,Stack,"
    tab = ann.open_tab("/import")
    choose_file(tab, start + "\u{1}".repeat(1_000_000 - start.size))
    tab.click("Preview")
    tab.click("Confirm import")
    expect cells_of(tab, 2) == ["R2 Mosaic"]
  })
}
