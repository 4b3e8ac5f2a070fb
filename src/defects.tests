import test_tabs { css }
import server/scenarios
import ./helpers { collaboration, report, stacking, survey }
import ./main { play }
import ./records { StepNumber }

with scenarios

test "a maintainer posts a defect, once its range makes sense" with test_tabs {
  play(() => {
    tab = survey().2.open_tab("/defects")
    expect tab.is_visible("No defects have been posted.")
    tab.click("Post a defect")
    tab.type("What goes wrong", "Bad gain")
    tab.type("Faulty step", "Flat-fielding")
    tab.type("First version affected", "2.0")
    tab.type("First version with the fix", "2")
    tab.click("Post")
    expect tab.has_text(css("dialog"), "The fix has to be in a later version")

    tab.type("First version with the fix", "2.1")
    tab.click("Post")
    tab.visit("/defects")
    expect tab.texts(css("tbody td"))[..5]
      == ["D1 Bad gain", "Flat-fielding", "2.0.0", "Fixed in 2.1.0", "3 of 3"]
  })
}

test "a defect needs a maintainer, a listed step and a range that isn't empty" with test_tabs {
  play(() => {
    (ann, _, mo) = collaboration()
    expect not ann.open_tab("/defects").is_visible("Post a defect")
    expect ann.send(Server.defects.post(report("Bug", stacking, "2.0", ""))) fails e
      and e.message == "Only a maintainer can post a defect."
    expect mo.send(Server.defects.post(report("Bug", StepNumber(9), "2.0", ""))) fails e
      and e.message == "That step isn't on the list."

    posting = `{"report":{"title":"Bug","description":"","fault":{"step":1,"versions":{"first":"3","fixed_in":"FIX"}}}}`
    expect mo.post("/_calls/defects/post", posting.replace("FIX", "2"))
      .contains("The fix has to be in a later version")
  })
}
