import test_tabs { css }
import server/scenarios
import ./account { joined, signed_in }
import ./helpers { astrometry, survey }
import ./main { play }

test "a maintainer lists a step, but not twice" with scenarios, test_tabs {
  play(() => {
    tab = signed_in("admin").open_tab("/steps")
    expect tab.is_visible("No steps have been listed yet.")
    for name in ["Flat", " FLAT"] {
      tab.click("Add a step")
      tab.type("Name", name)
      tab.click("Add")
    }

    expect tab.is_visible("There's already a step with that name.")
    tab.click("Cancel")
    expect tab.texts(css("tbody strong")) == ["Flat"]
  })
}

test "an astronomer can't add a step" with scenarios, test_tabs {
  play(() => {
    ann = joined("ann")
    expect not ann.open_tab("/steps").is_visible("Add a step")
    expect ann.send(Server.steps.add(Wording { name: "Stack", purpose: "" })) fails e
      and e.message == "Only a maintainer can add a step."
  })
}

test "a maintainer renames a step, and its results follow" with scenarios, test_tabs {
  play(() => {
    (ann, _, mo) = survey()
    was = Wording { name: "Astrometry", purpose: "" }
    clashing = Server.steps.reword(astrometry, Edit.of(was, Wording { ..was, name: "stack" }))
    expect ann.send(clashing) fails e and e.message == "Only a maintainer can edit a step."
    expect mo.send(clashing) fails e and e.message == "There's already a step with that name."

    tab = mo.open_tab("/steps")
    tab.click("Edit Astrometry")
    tab.type("Name", "Plate solving")
    tab.click("Save")
    expect tab.texts(css("tbody strong")) == ["Flat", "Stack", "Plate solving"]
    expect tab.texts(css("tbody a")) == ["1 result", "1 result", "2 results"]
    tab.click("2 results")
    expect tab.texts(css("tbody a")) == ["R4 Standards", "R3 Catalog"]
  })
}
