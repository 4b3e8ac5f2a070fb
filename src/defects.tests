import test_tabs { css }
import server/scenarios { wait }
import ./account { signed_in }
import ./helpers { collaboration, flat_fielding, report, stacking, survey }
import ./main { play }
import ./records { StepNumber }
import ./reruns { outline }
import ./results

with scenarios

test "a maintainer posts a defect, once its range makes sense" with test_tabs {
  play(() => {
    tab = survey().2.open_tab("/defects")
    expect tab.is_visible("No defects have been posted.")
    tab.click("Post a defect")
    tab.type("What goes wrong", "Bad gain")
    tab.type("Faulty step", "Flat")
    tab.type("First version affected", "2.0")
    tab.type("First version with the fix", "2")
    tab.click("Post")
    expect tab.has_text(css("dialog"), "The fix has to be in a later version")

    tab.type("First version with the fix", "2.1")
    tab.click("Post")
    tab.visit("/defects")
    expect tab.texts(css("tbody td"))[..5]
      == ["D1 Bad gain", "Flat", "2.0.0", "Fixed in 2.1.0", "3 of 3"]
  })
}

test "a defect needs a maintainer, a listed step and a range that isn't empty" with test_tabs {
  play(() => {
    (ann, _, mo) = collaboration()
    expect not ann.open_tab("/defects").is_visible("Post a defect")
    expect ann.send(Server.defects.post(report("Bug", stacking, "2.0", ""))) fails e
      and e.message == "Only a maintainer can post a defect."
    expect mo.send(Server.defects.post(report("Bug", StepNumber(9), "2.0", ""))) fails e
      and e.message == "That step isn't on the list."

    posting = `{"report":{"title":"Bug","description":"","fault":{"step":1,"versions":{"first":"3","fixed_in":"2"}}}}`
    expect mo.post("/_calls/defects/post", posting).contains("The fix has to be in a later version")
  })
}

test "revising, withdrawing and reinstating change what's suspect, and go on record"
    with test_tabs {
  play(() => {
    (ann, _, mo) = survey()
    helpers.post(mo, "Bad weights", stacking, "2.0", "")
    expect outline(ann) == ["1 R2 blocked", "2 R3 waiting"]

    tab = mo.open_tab("/defects/1")
    tab.click("Revise")
    tab.type("First version with the fix", "2.2")
    tab.click("Save")
    expect outline(ann) == ["1 R2 ready", "2 R3 waiting"]

    tab.click("Withdraw")
    tab.type("Reason", "It was a bad night.")
    tab.click("Withdraw it")
    expect outline(ann) == []
    expect ann.send(Server.results.forecast(helpers.recipe("2.1", stacking))).defects.is_empty()

    tab.click("Reinstate")
    expect outline(ann) == ["1 R2 ready", "2 R3 waiting"]
    expect tab.texts(css("#history span")) == [
      "Posted",
      "Revised. It had been in Stack, from 2.0.0, no fix yet.",
      "Withdrawn: It was a bad night.",
      "Reinstated",
    ]
  })
}

const first_defect = DefectNumber(1)

test "an astronomer can't clear her results by changing a defect" with test_tabs {
  play(() => {
    (ann, _, mo) = survey()
    posted = report("Bad gain", flat_fielding, "2.0", "")
    _ = mo.send(Server.defects.post(posted))
    expect ann.open_tab("/defects/1").count(css("main header button")) == 0

    narrowing = Edit.of(posted, report("Bad gain", flat_fielding, "9.0", ""))
    expect ann.send(Server.defects.revise(first_defect, narrowing)) fails e and e.kind is :forbidden
    expect ann.send(Server.defects.withdraw(first_defect, Seen.of(0), "No")) fails e
      and e.kind is :forbidden
    expect ann.send(Server.defects.reinstate(first_defect, Seen.of(0))) fails e
      and e.kind is :forbidden
  })
}

test "a maintainer can't overwrite or withdraw a revision that she hasn't seen" with test_tabs {
  play(() => {
    (ann, _, mo) = survey()
    posted = report("Bad gain", flat_fielding, "3.0", "")
    _ = mo.send(Server.defects.post(posted))
    tab = mo.open_tab("/defects/1")
    tab.click("Withdraw")
    tab.type("Reason", "Nobody used it.")

    widening = Edit.of(posted, report("Bad gain", flat_fielding, "2.0", ""))
    _ = signed_in("admin").send(Server.defects.revise(first_defect, widening))
    wait(2s)
    tab.click("Withdraw it")
    expect tab.has_text(css("dialog"), "has changed since")

    fixing = Edit.of(posted, report("Bad gain", flat_fielding, "3.0", "3.1"))
    expect mo.send(Server.defects.revise(first_defect, fixing)) fails e
      and e.code == "changed_elsewhere"
    expect mo.send(Server.defects.withdraw(first_defect, Seen.of(0), "No")) fails e
      and e.code == "changed_elsewhere"
    expect outline(ann).size == 3
  })
}

test "a slow forecast doesn't keep a defect from being posted" with test_tabs {
  play(() => {
    tab = survey().2.open_tab("/defects")
    tab.click("Post a defect")
    tab.type("What goes wrong", "Bad gain")
    tab.type("Faulty step", "Flat")
    tab.set_network(:late_request(2s), only: "/_calls/impact/forecast")
    tab.type("First version affected", "2.0")
    tab.click("Post")
    wait(20s)
    expect tab.address() == "/defects/1"
  })
}
