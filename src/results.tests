import test_tabs { css }
import server/scenarios
import ./helpers {
  astrometry, collaboration, flat_fielding, page_of, recipe, record, replacing, stacking,
}
import ./main { play }
import ./records { Recipe }

with scenarios

test "a result's page has its recipe, its inputs and what was built on it" with test_tabs {
  play(() => {
    (ann, bo, _) = collaboration()
    record(ann, "Flats", recipe("2.0", flat_fielding))
    record(bo, "Catalog", Recipe { ..recipe("2.1", stacking, [1]), steps: [astrometry, stacking] })
    _ = ann.send(replacing(1, "Sky flats", recipe("2.2", flat_fielding)))
    _ = ann.send(replacing(3, "Dome flats", recipe("2.2", flat_fielding)))

    tab = ann.open_tab("/results/2")
    expect tab.texts(css(".facts dd")) == ["2.1.0", "Stack, Astrometry"]
    expect tab.texts(css("#inputs a")) == ["R1 Flats", "R4 Dome flats"]
    expect tab.is_visible("Nothing has been built on this.")

    tab.visit("/results/1")
    expect tab.texts(css("#uses a")) == ["R2 Catalog"]
    expect tab.is_visible("This was replaced by R3 Sky flats.")
    tab.visit("/results/4")
    expect tab.texts(css(".facts a")) == ["R3 Sky flats"]
  })
}

test "a result that doesn't exist isn't found" {
  play(() => {
    number = each(0, 1, Int.min_value())
    expect page_of(collaboration().0, number) fails e and e.kind is :not_found
  })
}

test "a much used result lists fifty of its users, and counts the rest" with test_tabs {
  play(() => {
    (ann, _, _) = collaboration()
    record(ann, "Flats", recipe("2.0", flat_fielding))
    for _ in 0..53 { record(ann, "Stack", recipe("2.0", stacking, [1])) }
    tab = ann.open_tab("/results/1")
    expect tab.count(css("#uses li")) == 50 and tab.is_visible("And 3 more.")
  })
}
