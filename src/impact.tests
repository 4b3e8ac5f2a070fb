import test_tabs { css }
import server/scenarios { TestClient, wait }
import ./helpers { astrometry, flat_fielding, post, recipe, record, replacing, survey }
import ./main { play }

with scenarios, test_tabs

// Returns the maintainer. A defect in the flat-fielding of 2.0 would hit R1 and R5, and reach R2,
// R3 and R6 through them. R1 has been replaced, and of the others only R2 is Bo's.
fn half_rerun() -> TestClient {
  (ann, _, mo) = survey()
  record(ann, "Sky flats", recipe("2.0.3", flat_fielding))
  record(ann, "Figure", recipe("2.2", astrometry, [3, 5]))
  _ = ann.send(replacing(1, "Flats", recipe("2.1", flat_fielding)))
  mo
}

test "a defect's page counts what it reaches, and says whose reruns are left" {
  play(() => {
    mo = half_rerun()
    post(mo, "Bad gain", flat_fielding, "2.0", "2.1")
    tab = mo.open_tab("/defects")
    expect tab.texts(css(".left")) == ["4 of 5"]
    tab.click("D1 Bad gain")
    expect tab.texts(css(".stats dd")) == ["2", "3", "1", "4"]
    expect tab.texts(css("tbody .tag")) == ["R2", "R3", "R5", "R6", "R1"]
    expect tab.texts(css(".reached"))
      == ["Through R1", "Through R2", "Made with 2.0.3", "Through R5", "Made with 2.0.0"]
    expect tab.texts(css("#shares li > div")) == ["ann", "bo"]
    expect tab.texts(css("#shares strong")) == ["3", "1"]
    tab.visit("/defects/2")
    expect tab.is_visible("There's no defect D2.")
  })
}

test "a maintainer sees what a defect would reach before she posts it" {
  play(() => {
    tab = half_rerun().open_tab("/defects")
    tab.click("Post a defect")
    tab.type("Faulty step", "Flat")
    tab.type("First version affected", "2.0")
    tab.type("First version with the fix", "2.1")
    expect tab.texts(css(".forecast")) == ["This reaches 4 results in use, by 2 people."]
    tab.type("First version affected", "2.0.4")
    expect tab.texts(css(".forecast")) == ["This doesn't reach any result that's in use."]
  })
}

test "the reach of one fault isn't shown for another, while its reply is on the way" {
  play(() => {
    harmless = "This doesn't reach any result that's in use."
    tab = half_rerun().open_tab("/defects")
    tab.click("Post a defect")
    tab.type("Faulty step", "Stack")
    tab.type("First version affected", "2")
    tab.type("First version with the fix", "2.1")
    expect tab.is_visible(harmless)

    tab.set_network(:late_reply(5s), only: "/_calls/impact/forecast")
    tab.type("Faulty step", "Flat")
    wait(1s)
    expect not tab.is_visible(harmless)
    wait(5s)
    expect tab.is_visible("This reaches 4 results in use, by 2 people.")
  })
}

test "a defect is found by its number, as a mail gives it" {
  play(() => {
    (ann, _, mo) = survey()
    post(mo, "Bad gain", flat_fielding, "2.0", "2.1")
    post(mo, "Bad epoch", astrometry, "2.1", "")
    tab = ann.open_tab("/defects")
    tab.type(css("input[type=search]"), each("D2", "d2"))
    wait(1s)
    expect tab.texts(css("tbody a")) == ["D2 Bad epoch"]
  })
}
