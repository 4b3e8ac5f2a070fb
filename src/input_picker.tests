// A wrong input is easy to miss among many, and once a defect comes by it, it can't be taken out.
import test_tabs { BrowserTab, css }
import server/scenarios { TestClient, wait }
import ./helpers { collaboration, inputs_field, recipe, record, stacking }
import ./main { play }

with scenarios, test_tabs

// Ann has R1 to R19.
fn nineteen_results(title: Str) -> TestClient {
  (ann, _, _) = collaboration()
  for _ in 0..19 { record(ann, title, recipe("2.0", stacking)) }
  ann
}

fn inputs(tab: BrowserTab) -> List<Text> { tab.texts(css(".chip")).map(chip => chip.cut(' ').0) }

fn enter(tab: BrowserTab, typed: Str) {
  tab.type(inputs_field, typed)
  wait(1s)
  tab.press("enter")
}

test "Enter on an input that's already there adds nothing, and she can still choose another" {
  play(() => {
    tab = nineteen_results("Stack").open_tab("/results/1")
    tab.click("Build on this")
    for typed in ["R1", "r1"] {
      enter(tab, typed)
      expect inputs(tab) == ["R1"] and tab.value(inputs_field) == ""
    }

    tab.type(inputs_field, "R1")
    tab.click(css("[role=option]", showing: "R19"))
    expect inputs(tab) == ["R1", "R19"]

    tab.type(inputs_field, "R1")
    tab.press("down")
    tab.press("enter")
    expect inputs(tab) == ["R1", "R19", "R18"]

    tab.click("Cancel")
    tab.click("Record a result")
    enter(tab, "R1")
    expect inputs(tab) == ["R1"]
  })
}

// Every title mentions these numbers, so there's always another result that Enter could take. R7 is
// too late for the correction of R5, and there's no R44.
test "Enter on a whole number adds that very result or nothing, whatever is suggested" {
  set_time_limit(2m)
  play(() => {
    ann = nineteen_results("Like R1, R01, R7 and R44")
    tab = ann.open_tab(each("/record", "/record?input=1", "/results/5/correct"))
    for (typed, meant) in [
      ("R1", "R1"),
      ("R7", "R7"),
      (" r44 ", "R44"),
      ("R01", "R1"),
      ("R7\u{a0}", "R7"),
    ] {
      expected = Set.of(inputs(tab) + [Text(meant)]).keys()
      enter(tab, typed)
      expect inputs(tab) == expected
    }
  })
}

test "Enter on a whole number doesn't take a suggestion that's left from an earlier search" {
  play(() => {
    tab = nineteen_results("Stack").open_tab("/record")
    tab.type(inputs_field, "R1")
    tab.press("down")
    tab.set_network(:late_reply(each(500ms, 5s)), only: "/_calls/search/inputs")
    enter(tab, "R12")
    wait(10s)
    expect inputs(tab) == ["R12"]
  })
}

test "Enter on other words takes the first suggestion" {
  play(() => {
    tab = nineteen_results("Stack").open_tab("/record")
    enter(tab, "stack")
    expect inputs(tab) == ["R19"]
  })
}
