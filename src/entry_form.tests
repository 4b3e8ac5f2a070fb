// A recipe can't be corrected once it's saved, so the form has to keep all that she has entered,
// and what it tells her has to be true, whatever happens while it's open.
import test_tabs { css }
import server/scenarios { wait }
import ./helpers { flat_fielding, recipe, replacing, survey }
import ./main { play }

with scenarios, test_tabs

// ## Inputs that have been replaced

test "the form doesn't claim to have filled in a replacement that came after she began" {
  play(() => {
    (ann, bo, _) = survey()
    tab = bo.open_tab("/results/2/replace")
    tab.type("Software version", "2.1")
    _ = ann.send(replacing(1, "Sky flats", recipe("2.1", flat_fielding)))
    wait(2s)
    expect tab.texts(css(".chip")) == ["R1 Flats ×"]
    expect tab.texts(css(".swap")) == [
      "R1 has been replaced by R5, which isn't among these inputs. Pick it if your rerun used it.",
    ]
  })
}
