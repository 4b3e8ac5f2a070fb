import test_tabs { BrowserTab, css }
import server/scenarios { wait }
import ./account { signed_in }
import ./main { play }

with scenarios, test_tabs

// She reads the screen first, so this is never taken for a double click.
fn click_next(tab: BrowserTab, label: Str) {
  wait(2s)
  tab.click(label)
}

test "the example in README.md goes as it says" {
  play(() => {
    tab = signed_in("admin").open_tab("/")
    tab.click("Steps")
    for name in ["Flat", "Stack"] {
      click_next(tab, "Add a step")
      tab.type("Name", name)
      tab.click("Add")
    }

    click_next(tab, "My reruns")
    for (opener, title, software, step) in [
      ("Record a result", "Flats", "1.0", "Flat"),
      ("Build on this", "Deep stack", "2.0", "Stack"),
    ] {
      click_next(tab, opener)
      tab.type("Title", title)
      tab.type("Software version", software)
      tab.click(step)
      tab.click("Record result")
    }

    click_next(tab, "Defects")
    tab.click("Post a defect")
    tab.type("What goes wrong", "Bad gain")
    tab.type("Faulty step", "Flat")
    tab.type("First version affected", "1.0")
    tab.type("First version with the fix", "1.1")
    tab.click("Post")

    click_next(tab, "My reruns")
    expect tab.texts(css("#round-1 :is(h3, .badge)")) == ["R1 Flats", "Ready"]
    expect tab.texts(css("#round-2 :is(h3, .badge)")) == ["R2 Deep stack", "Waiting"]
    expect tab.texts(css("#rerun-2 .chain .tag")) == ["D1", "R1", "R2"]
    expect tab.texts(css("#rerun-1 .advice li")) == ["Use version 1.1.0 or later."]

    click_next(tab, "Record a replacement for R1")
    tab.type("Software version", "1.1")
    tab.click("Record replacement")
    expect tab.texts(css("#rerun-2 .badge")) == ["Ready"]
    expect tab.texts(css("#rerun-2 .advice li"))[0] == "Use R3 Flats in place of R1."

    click_next(tab, "Record a replacement for R2")
    expect tab.texts(css(".chip")) == ["R3 Flats ×"]
    tab.type("Software version", "2.0")
    tab.click("Record replacement")
    expect tab.is_visible("Clear skies")
  })
}
