import test_tabs { css }
import server/scenarios
import ./helpers { astrometry, flat_fielding, post, recipe, record, replacing, stacking, survey }
import ./main { play }

with scenarios

test "a result is suspect through its inputs, and stays so when they're replaced" with test_tabs {
  play(() => {
    (ann, bo, mo) = survey()
    post(mo, "Bad gain", flat_fielding, "2.0", "2.1")
    tab = ann.open_tab("/results/3")
    expect tab.texts(css(".chain a")) == ["D1 Bad gain", "R1 Flats", "R2 Stack", "R3 Catalog"]

    _ = ann.send(replacing(1, "Flats", recipe("2.1", flat_fielding)))
    _ = bo.send(replacing(2, "Stack", recipe("2.1", stacking, [5])))
    tab.reload()
    expect tab.texts(css(".byline .badge")) == ["Suspect"]
    expect tab.texts(css(".chain small")) == [
      "Flat, from 2.0.0, fixed in 2.1.0",
      "You · 2.0.0 · replaced",
      "bo · 2.1.0 · replaced",
      "You · 2.2.0",
    ]
    tab.visit("/results/6")
    expect tab.texts(css(".byline .badge")) == ["Clear"] and tab.count(css(".chain")) == 0
  })
}

test "each defect has a chain of its own, and a long one leaves out its middle" with test_tabs {
  play(() => {
    (ann, _, mo) = survey()
    for night in 5..=29 {
      record(ann, "Night", recipe("3.{night}", stacking, [night - 1]))
    }

    post(mo, "Bad epoch", astrometry, "2.1", "2.2")
    post(mo, "Bad weights", stacking, "3.29", "")
    tab = ann.open_tab("/results/29")
    links = tab.texts(css(".chain a"))
    expect links[..3] == ["D1 Bad epoch", "R4 Standards", "R10 Night"]
    expect tab.texts(css(".skipped")) == ["5 more"]
    expect links[21..] == ["R29 Night", "D2 Bad weights", "R29 Night"]
  })
}
