// Saving a form takes in what's still typed among its inputs, so its warning has to as well.
import test_tabs { BrowserTab, css }
import server/scenarios { TestClient, wait }
import ./helpers { flat_fielding, post, recipe, record, stacking, with_short_names }
import ./main { play }
import ./records { ResultNumber }
import ./results
import ./summaries { Status }

with scenarios, test_tabs

const field = "Earlier results that fed it"
const all_clear = "No known defect reaches this result."
const for_good = "With this record it's suspect, and no later correction can clear it."

// D1 has hit Bo's R1. Ann's R2 is clear.
fn one_suspect() -> (TestClient, TestClient) {
  (ann, bo, mo) = with_short_names()
  record(bo, "Old flats", recipe("1.0", flat_fielding))
  record(ann, "New flats", recipe("2.0", flat_fielding))
  post(mo, "Bad gain", flat_fielding, "1.0", "1.1")
  (ann, mo)
}

fn status(member: TestClient, number: Int) -> Status {
  member.send(Server.results.page(ResultNumber(number))).summary.status
}

fn warns_of_old_flats(tab: BrowserTab) -> Bool {
  tab.screen().contains("This input is suspect")
    and tab.texts(css(".forecast a")) == ["R1 Old flats"]
}

test "a suspect input that's typed but not picked is warned of, and saved" {
  play(() => {
    (ann, _) = one_suspect()
    tab = ann.open_tab(each("/record", "/results/2/replace"))
    tab.type("Title", "Stack")
    tab.type("Software version", "2.0")
    tab.click("Stack")
    for typed in ["R1", "R2, R1"] {
      tab.type(field, typed)
      expect warns_of_old_flats(tab) and not tab.is_visible(all_clear)
      tab.type(field, "")
      expect tab.is_visible(all_clear)
    }

    tab.click("Remove: R2 New flats")
    tab.type(field, "R1")
    tab.click(css("footer .primary"))
    saved = ann.send(Server.results.page(ResultNumber(3)))
    expect saved.summary.status is :suspect and saved.inputs.map(it => Int(it.used.number)) == [1]
  })
}

test "a correction isn't saved by a click that comes before its warning" {
  play(() => {
    (ann, _) = one_suspect()
    record(ann, "Stack", recipe("2.0", stacking, [2]))
    tab = ann.open_tab("/results/2/correct")
    tab.type("Reason", "Left out the flats")
    tab.set_network(:late_reply(5s), only: "/_calls/results/forecast")
    tab.type(field, "R1")
    tab.click("Save correction")
    wait(10s)
    expect [2, 3].map(number => status(ann, number)) == [:clear, :clear]
    expect tab.is_visible(for_good) and warns_of_old_flats(tab)

    tab.click("Save correction")
    expect [2, 3].map(number => status(ann, number)) == [:suspect, :suspect]
  })
}
