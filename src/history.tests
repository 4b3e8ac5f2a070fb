import test_tabs { css }
import server/scenarios { kill, start, wait }
import ./helpers {
  astrometry, correcting, flat_fielding, flats_and_stack, made_with, recipe, stacking, survey,
}
import ./main { play }

with scenarios, test_tabs

test "a colleague sees each correction: what changed, from what, when and why" {
  play(() => {
    (ann, bo, _) = flats_and_stack("2.4", "2.6")
    wait(2h)
    steps = [flat_fielding, astrometry]
    ann.send(correcting(1, made_with("2.4", steps), reason: "Left out a step"))
    wait(24h)
    ann.send(correcting(1, made_with("2.3", steps.reversed()), revision: 1))
    kill()
    start([])

    tab = bo.open_tab("/results/2")
    expect not tab.is_visible("Corrections")
    tab.visit("/results/1")
    expect tab.texts(css(".facts dd")) == ["2.3.0", "Flat, Astrometry"]
    expect tab.texts(css("#corrections .change"))
      == ["Steps: added Astrometry (was Flat)", "Version: 2.3.0 (was 2.4.0)"]
    expect tab.texts(css("#corrections .reason")) == ["Reason: Left out a step", "Reason: A typo"]
    expect tab.texts(css("#corrections small"))
      == ["Mar 1, 2027, 11:00 AM", "Mar 2, 2027, 11:00 AM"]
  })
}

test "a correction that's corrected back leaves both in the history" {
  play(() => {
    (ann, bo, _) = survey()
    ann.send(correcting(4, made_with("2.0", [stacking, flat_fielding], [3, 1])))
    ann.send(correcting(4, made_with("2.0", [stacking, flat_fielding], [2, 3]), revision: 1))
    ann.send(correcting(4, recipe("2.1", astrometry), revision: 2))
    expect bo.open_tab("/results/4").texts(css("#corrections .change")) == [
      "Version: 2.0.0 (was 2.1.0)",
      "Steps: added Flat, Stack; removed Astrometry (was Astrometry)",
      "Inputs: added R1, R3 (was none)",
      "Inputs: added R2; removed R1 (was R1, R3)",
      "Version: 2.1.0 (was 2.0.0)",
      "Steps: added Astrometry; removed Flat, Stack (was Flat, Stack)",
      "Inputs: removed R2, R3 (was R2, R3)",
    ]
  })
}
