// The form for a new result. Its inputs field and its forecast have files of their own.
import test_tabs { BrowserTab, css }
import server/scenarios { wait }
import ./helpers { collaboration, flat_fielding, inputs_field, recipe, record, survey }
import ./main { play }

with scenarios, test_tabs

fn pick_input(tab: BrowserTab, typed: Str) {
  tab.type(inputs_field, typed)
  tab.press("down")
  tab.press("enter")
}

test "an astronomer records a result, and her mistakes are explained" {
  play(() => {
    (ann, bo, _) = collaboration()
    record(bo, "Flats", recipe("2.0", flat_fielding))
    tab = ann.open_tab("/results")
    tab.click("Record a result")
    tab.type("Title", "Deep stack")
    tab.type("Software version", "latest")
    tab.click("Record result")
    expect tab.is_visible("This must be a version such as 2.4 or 2.4.1.")
    expect tab.is_visible("Tick each step that you used.")

    tab.type("Software version", "v2.10")
    tab.click("Stack")
    pick_input(tab, "flat")
    tab.click("Record result")
    expect tab.address() == "/results/2"
    expect tab.texts(css(".facts dd")) == ["2.10.0", "Stack"]
    expect tab.texts(css("#inputs a")) == ["R1 Flats"]
  })
}

test "a half-filled form keeps its inputs through a reload, and is blank once it's saved" {
  play(() => {
    tab = survey().0.open_tab("/record")
    tab.type("Title", "Mosaic")
    tab.type("Software version", "2.2")
    tab.click("Stack")
    pick_input(tab, "R2")
    wait(2s)
    tab.reload()
    tab.click("Record result")
    expect tab.texts(css("#inputs a")) == ["R2 Stack"]
    tab.visit("/record")
    expect tab.value("Title") == "" and tab.count(css(".chip")) == 0
  })
}
