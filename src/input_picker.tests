// The forms' inputs field. A wrong input is easy to miss among many, and once a defect comes by it,
// it can't be taken out.
import test_tabs { BrowserTab, css }
import extra/data_table { Query }
import server/scenarios { TestClient, wait }
import ./helpers {
  all_clear, collaboration, inputs_field, one_suspect, page_of, recipe, record, stacking, survey,
  warning, warns_of_old_flats,
}
import ./main { play }
import ./search

with scenarios, test_tabs

// ## Suggestions

// Ann has R1 to R19.
fn nineteen_results(title: Str) -> TestClient {
  (ann, _, _) = collaboration()
  for _ in 0..19 { record(ann, title, recipe("2.0", stacking)) }
  ann
}

fn inputs(tab: BrowserTab) -> List<Text> { tab.texts(css(".chip")).map(chip => chip.cut(' ').0) }

fn enter(tab: BrowserTab, typed: Str) {
  tab.type(inputs_field, typed)
  wait(1s)
  tab.press("enter")
}

test "Enter on an input that's already there adds nothing, and she can still choose another" {
  play(() => {
    tab = nineteen_results("Stack").open_tab("/results/1")
    tab.click("Build on this")
    for typed in ["R1", "r1"] {
      enter(tab, typed)
      expect inputs(tab) == ["R1"] and tab.value(inputs_field) == ""
    }

    tab.type(inputs_field, "R1")
    tab.click(css("[role=option]", showing: "R19"))
    expect inputs(tab) == ["R1", "R19"]

    tab.type(inputs_field, "R1")
    tab.press("down")
    tab.press("enter")
    expect inputs(tab) == ["R1", "R19", "R18"]

    tab.click("Cancel")
    tab.click("Record a result")
    enter(tab, "R1")
    expect inputs(tab) == ["R1"]
  })
}

// Every title mentions these numbers, so there's always another result that Enter could take. R7 is
// too late for the correction of R5, and there's no R44.
test "Enter on a whole number adds that very result or nothing, whatever is suggested" {
  set_time_limit(2m)
  play(() => {
    ann = nineteen_results("Like R1, R01, R7 and R44")
    tab = ann.open_tab(each("/record", "/record?input=1", "/results/5/correct"))
    for (typed, meant) in [
      ("R1", "R1"),
      ("R7", "R7"),
      (" r44 ", "R44"),
      ("R01", "R1"),
      ("R7\u{a0}", "R7"),
    ] {
      expected = Set.of(inputs(tab) + [Text(meant)]).keys()
      enter(tab, typed)
      expect inputs(tab) == expected
    }
  })
}

test "Enter on a whole number doesn't take a suggestion that's left from an earlier search" {
  play(() => {
    tab = nineteen_results("Stack").open_tab("/record")
    tab.type(inputs_field, "R1")
    tab.press("down")
    tab.set_network(:late_reply(each(500ms, 5s)), only: "/_calls/search/inputs")
    enter(tab, "R12")
    wait(10s)
    expect inputs(tab) == ["R12"]
  })
}

test "Enter on other words takes the first suggestion" {
  play(() => {
    tab = nineteen_results("Stack").open_tab("/record")
    enter(tab, "stack")
    expect inputs(tab) == ["R19"]
  })
}

test "she's offered only earlier results as inputs, and what she enters outlasts a reload" {
  play(() => {
    tab = survey().0.open_tab("/results/3/correct")
    tab.type(inputs_field, "s")
    expect tab.texts(css("[role=option] > span:first-of-type")).has("R1 Flats")
    expect not tab.screen().contains("R4 Standards")

    tab.type(inputs_field, "darks")
    tab.type("Reason", "Left out the flats")
    wait(2s)
    tab.reload()
    tab.click("Save correction")
    expect tab.has_text(css("form"), "“darks” isn't a result.")

    tab.click(css(".chip:has(.danger) .chip-remove"))
    tab.type(inputs_field, "R1")
    tab.click("Save correction")
    expect tab.texts(css("#inputs a")) == ["R2 Stack", "R1 Flats"]
  })
}

test "a correction's suggestions mark an input that's already there, and one that came too late" {
  play(() => {
    (ann, _, _) = collaboration()
    record(ann, "North", recipe("2.0", stacking))
    record(ann, "Mosaic", recipe("2.0", stacking, [1]))
    record(ann, "South", recipe("2.0", stacking))
    tab = ann.open_tab("/results/2/correct")
    tab.type("Reason", "Left one out")
    for (typed, label, mark) in [
      ("R1", "R1 North", "Already an input"),
      ("R3", "R3", "No earlier result has this number"),
    ] {
      tab.type(inputs_field, typed)
      expect tab.texts(css("[role=option] > span:first-of-type")) == [label]
      expect tab.texts(css("[role=option] > small")) == [mark]
    }

    tab.click("Save correction")
    expect tab.is_visible("R3 can't be an input, since it wasn't recorded before R2.")
    expect tab.value("Reason") == "Left one out" and page_of(ann, 2).corrections.is_empty()
  })
}

// ## What's typed but not picked
// Saving a form takes that in, so its warning and its draft have to as well.

test "an input that was typed but not picked isn't silently left out" {
  play(() => {
    tab = survey().0.open_tab("/record")
    tab.type("Title", "Mosaic")
    tab.type("Software version", "2.2")
    tab.click("Stack")
    tab.type(inputs_field, "flats")
    tab.click("Record result")
    expect tab.address() == "/record"
    expect tab.has_text(css("form"), "“flats” isn't a result.")

    tab.click(css(".chip-remove"))
    tab.paste(inputs_field, "R1, r4, R1")
    tab.type(inputs_field, "R2")
    tab.click("Record result")
    expect tab.texts(css("#inputs a")) == ["R1 Flats", "R4 Standards", "R2 Stack"]
  })
}

test "an input that was typed but not picked is still there after a reload" {
  play(() => {
    tab = survey().0.open_tab("/record")
    tab.type(inputs_field, "flats")
    tab.type("Title", "Mosaic")
    tab.type("Software version", "2.2")
    tab.click("Stack")
    wait(2s)
    tab.reload()
    tab.click("Record result")
    expect tab.address() == "/record"
    expect tab.has_text(css("form"), "“flats” isn't a result.")
  })
}

test "either form has just the same inputs when she comes back to it" {
  set_time_limit(2m)
  play(() => {
    tab = survey().0.open_tab(each("/record", "/results/3/replace"))
    tab.paste(inputs_field, each("R1, R4,", "R1, dark frames, R99,"))
    tab.type("Software version", "2.2")
    wait(2s)
    entered = tab.texts(css(".chip"))
    expect entered.size >= 2
    if each(true, false) {
      tab.reload()
    } else {
      tab.click("Defects")
      tab.back()
    }

    expect tab.texts(css(".chip")) == entered
  })
}

test "a suspect input that's typed but not picked is warned of, and saved" {
  set_time_limit(2m)
  play(() => {
    (ann, _, _) = one_suspect()
    tab = ann.open_tab(each("/record", "/results/2/replace"))
    tab.type("Title", "Stack")
    tab.type("Software version", "2.0")
    tab.click("Stack")
    for typed in ["R1", "R2, R1"] {
      tab.type(inputs_field, typed)
      expect warns_of_old_flats(tab) and not tab.is_visible(all_clear)
      tab.type(inputs_field, "")
      expect tab.is_visible(all_clear)
    }

    tab.click("Remove: R2 New flats")
    tab.type(inputs_field, "R1")
    tab.click(css("footer .primary"))
    saved = page_of(ann, 3)
    expect saved.summary.status is :suspect and saved.inputs.map(it => Int(it.used.number)) == [1]
  })
}

// There's no R3 at first. Bo may record it from his old flats while her form is open.
test "whatever is typed, the all-clear means a clear result, and a suspect one was warned of" {
  set_time_limit(5m)
  play(() => {
    (ann, bo, _) = one_suspect()
    (address, typed) = each(
      ("/record", "R2"),
      ("/record", " r1 "),
      ("/record", "R01"),
      ("/record", "R1; R2"),
      ("/record", "R3"),
      ("/record", "R3,"),
      ("/record", "flats"),
      ("/record", "R1 R2,"),
      ("/results/2/replace", "R2;R1"),
      ("/results/2/replace", "R2, R2"),
    )
    tab = ann.open_tab(address)
    tab.type("Title", "Hers")
    tab.type("Software version", "2.0")
    tab.click("Stack")
    tab.type(inputs_field, typed)
    wait(2s)
    match each(0..3) {
      1 => record(bo, "His", recipe("2.0", stacking, [1]))
      2 => tab.reload()
      else => {}
    }

    wait(10s)
    told = [all_clear, warning].filter(it => tab.is_visible(it))
    tab.press_in("Title", "enter")
    match ann.send(Server.search.results(Query { search: "Hers" })).rows.first() {
      some(saved) => expect told == [if saved.is_suspect { warning } else { all_clear }]
      none => expect not told.has(all_clear)
    }
  })
}
