import test_tabs { css }
import server/scenarios
import ./helpers { collaboration, recipe, record, stacking }
import ./main { play }
import ./sample { busy_season }

with scenarios

test "the drawing has a result's ancestors and descendants, and marks what's suspect"
    with test_tabs {
  play(() => {
    tab = busy_season().0.open_tab("/results/5")
    expect tab.texts(css(".relative .id")) == ["R1", "R2", "R3", "R4", "R5", "R6", "R7"]
    expect tab.texts(css(".relative:not(.tainted) .id")) == ["R2"]
    expect tab.texts(css(".relative.gone .id")) == ["R1"]
    expect tab.texts(css(".relative[aria-current] b")) == ["D2"]
    expect tab.count(css(".wire")) == 8 and tab.count(css(".wire.tainted")) == 7
    tab.click(css(".relative.gone"))
    expect tab.address() == "/results/1"
  })
}

test "a long lineage keeps the nearest results, and counts the rest" {
  play(() => {
    (ann, _, _) = collaboration()
    record(ann, "Night", recipe("2.0", stacking))
    for night in 2..=26 { record(ann, "Night", recipe("2.0", stacking, [night - 1])) }
    found = ann.send(Server.lineage.around(ResultNumber(13)))
    expect found.relatives.map(it => Int(it.summary.number)) == List.filled_by(21, i => i + 3)
    expect found.relatives[0].inputs.is_empty() and found.left_out == 5
  })
}
