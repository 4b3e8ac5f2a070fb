import tasks
import test_tabs { BrowserTab, css }
import server/scenarios { anonymous, kill, start, wait }
import ./account { signed_in }
import ./helpers {
  collaboration, flat_fielding, inputs_field, page_of, recipe, replacing, stacking, survey, titled,
}
import ./main { play }
import ./records { StepNumber }
import ./reruns { outline }

with scenarios

test "a result's steps and inputs have to exist, and a visitor can't record one" {
  play(() => {
    (ann, _, _) = collaboration()
    expect helpers.record(ann, "Stack", recipe("2.0", StepNumber(9))) fails e
      and e.message == "One of those steps isn't on the maintainers' list."
    for input in [-1, 0, 1, 2] {
      expect helpers.record(ann, "Stack", recipe("2.0", stacking, [input])) fails e
        and e.message == "There's no result R{input} to use as an input."
    }

    helpers.record(ann, "Stack", recipe("2.0", stacking))
    expect helpers.record(ann, "Stack", recipe("2.0", stacking, [1, 1])) fails e
      and e.message == "List each step and each input just once."
    expect helpers.record(anonymous(), "Stack", recipe("2.0", stacking)) fails e
      and e.kind is :signed_out
  })
}

test "only its author can replace a result" {
  play(() => {
    (ann, bo, mo) = collaboration()
    helpers.record(ann, "Stack", recipe("2.0", stacking))
    rerun = replacing(1, "Stack", recipe("2.1", stacking))
    for other in [bo, mo, signed_in("admin")] {
      expect other.send(rerun) fails e and e.message == "Only its author can replace R1."
    }

    expect ann.send(rerun) == ResultNumber(2)
    expect ann.send(rerun) fails e and e.message == "R1 has already been replaced, by R2."
  })
}

test "of three replacements that are sent at once, just one is saved" {
  play(() => {
    (ann, _, _) = collaboration()
    helpers.record(ann, "Stack", recipe("2.0", stacking))
    simulate(only: [], () => {
      replies =
        tasks.map_index(3, _ => ann.post_call(replacing(1, "Stack", recipe("2.1", stacking))))
      expect replies.count(reply => reply.status() == 200) == 1
    })

    expect ann.send(Server.recording.record(helpers.entry("Next", recipe("2.1", stacking))))
      == ResultNumber(3)
  })
}

test "a replacement is saved once, even if the server crashes or its disk fails" {
  play(() => {
    (ann, _, _) = collaboration()
    helpers.record(ann, "Stack", recipe("2.0", stacking))
    (same_call, rerun) =
      (ann.with_header("idempotency-key", "rerun"), replacing(1, "Stack", recipe("2.1", stacking)))
    _ = simulate(() => same_call.post_call(rerun))
    expect same_call.send(rerun) == ResultNumber(2)
    kill()
    start([])
    expect ann.send(rerun) fails e and e.message == "R1 has already been replaced, by R2."
  })
}

test "only its author can edit or retire a result, and a replacement can't be undone" {
  play(() => {
    (ann, bo, mo) = survey()
    (flats, renaming) = (ResultNumber(1), Edit.of(titled("Flats"), titled("Mine")))
    for other in [bo, mo] {
      expect other.send(Server.recording.edit_details(flats, renaming)) fails e
        and e.message == "Only its author can edit R1."
      expect other.send(Server.recording.set_retired(flats, Seen.of(Status.clear), true)) fails e
        and e.message == "Only its author can retire R1."
    }

    _ = ann.send(replacing(1, "Flats", recipe("2.1", flat_fielding)))
    expect ann.send(Server.recording.set_retired(flats, Seen.of(Status.replaced), false)) fails e
      and e.message == "R1 has already been replaced, by R5."
  })
}

// ## Through the page

fn pick_input(tab: BrowserTab, typed: Str) {
  tab.type(inputs_field, typed)
  tab.press("down")
  tab.press("enter")
}

test "an astronomer records a result, and her mistakes are explained" with test_tabs {
  play(() => {
    (ann, bo, _) = collaboration()
    helpers.record(bo, "Flats", recipe("2.0", flat_fielding))
    tab = ann.open_tab("/results")
    tab.click("Record a result")
    tab.type("Title", "Deep stack")
    tab.type("Software version", "latest")
    tab.click("Record result")
    expect tab.is_visible("This must be a version such as 2.4 or 2.4.1.")
    expect tab.is_visible("Tick each step that you used.")

    tab.type("Software version", "v2.10")
    tab.click("Stack")
    pick_input(tab, "flat")
    tab.click("Record result")
    expect tab.address() == "/results/2"
    expect tab.texts(css(".facts dd")) == ["2.10.0", "Stack"]
    expect tab.texts(css("#inputs a")) == ["R1 Flats"]
  })
}

test "a replacement begins with the newest inputs, and is saved once on a bad network"
    with test_tabs {
  play(() => {
    (ann, bo, _) = collaboration()
    helpers.record(bo, "Flats", recipe("2.0", flat_fielding))
    helpers.record(ann, "Stack", recipe("2.0", stacking, [1]))
    _ = bo.send(replacing(1, "Sky flats", recipe("2.1", flat_fielding)))

    tab = ann.open_tab("/results/2")
    tab.click("Record a replacement")
    expect tab.has_text(css(".swap"), "R1 has been replaced, so R3 was filled in.")
    tab.type("Software version", "2.1")
    tab.set_network(each(:lost_request(1), :lost_reply(1)))
    tab.click("Record replacement")
    wait(45s)
    expect tab.address() == "/"
    tab.visit("/results/4")
    expect tab.texts(css(".facts dd")) == ["2.1.0", "Stack", "R2 Stack"]
    expect tab.texts(css("#inputs a")) == ["R3 Sky flats"]
    expect page_of(ann, 5) fails e and e.kind is :not_found
  })
}

test "a colleague isn't offered a replacement, and a form that's out of date is refused"
    with test_tabs {
  play(() => {
    (ann, bo, _) = collaboration()
    helpers.record(ann, "Stack", recipe("2.0", stacking))
    colleague = bo.open_tab("/results/1")
    expect not colleague.is_visible("Record a replacement")
    colleague.visit("/results/1/replace")
    expect colleague.is_visible("Only its author can replace R1.")

    tab = ann.open_tab("/results/1/replace")
    tab.type("Software version", "2.1")
    _ = ann.send(replacing(1, "Stack", recipe("2.2", stacking)))
    wait(2s)
    expect tab.is_visible("This result already has a replacement.")
    tab.click("Record replacement")
    expect tab.is_visible("R1 has already been replaced, by R2.")
  })
}

test "an author edits and retires a result, which clears nothing" with test_tabs {
  play(() => {
    (ann, bo, mo) = survey()
    helpers.post(mo, "Bad gain", flat_fielding, "2.0", "2.1")
    tab = ann.open_tab("/results/1")
    tab.click("More")
    tab.click("Edit details")
    tab.type("Title", "Dome flats")
    tab.click("Save")
    expect tab.texts(css("h1")) == ["R1 Dome flats"]

    tab.click("More")
    tab.click("Retire")
    tab.click("Retire it")
    expect tab.texts(css(".byline .badge")) == ["Suspect", "Retired"]
    expect outline(bo) == ["1 R2 blocked"]

    tab.click("More")
    tab.click("Put back in use")
    expect outline(bo) == ["1 R1 ready", "2 R2 waiting"]
  })
}

test "an input that was typed but not picked isn't silently left out" with test_tabs {
  play(() => {
    tab = survey().0.open_tab("/record")
    tab.type("Title", "Mosaic")
    tab.type("Software version", "2.2")
    tab.click("Stack")
    tab.type(inputs_field, "flats")
    tab.click("Record result")
    expect tab.address() == "/record"
    expect tab.has_text(css("form"), "“flats” isn't a result.")

    tab.click(css(".chip-remove"))
    tab.paste(inputs_field, "R1, r4, R1")
    tab.type(inputs_field, "R2")
    tab.click("Record result")
    expect tab.texts(css("#inputs a")) == ["R1 Flats", "R4 Standards", "R2 Stack"]
  })
}

test "a half-filled form keeps its inputs through a reload, and is blank once it's saved"
    with test_tabs {
  play(() => {
    tab = survey().0.open_tab("/record")
    tab.type("Title", "Mosaic")
    tab.type("Software version", "2.2")
    tab.click("Stack")
    pick_input(tab, "R2")
    wait(2s)
    tab.reload()
    tab.click("Record result")
    expect tab.texts(css("#inputs a")) == ["R2 Stack"]
    tab.visit("/record")
    expect tab.value("Title") == "" and tab.count(css(".chip")) == 0
  })
}

test "a slow forecast doesn't keep a result from being recorded" with test_tabs {
  play(() => {
    tab = survey().0.open_tab("/results/3/replace")
    tab.set_network(:late_request(2s), only: "/_calls/results/forecast")
    tab.type("Software version", "2.3")
    tab.click("Record replacement")
    wait(20s)
    expect tab.address() == "/"
  })
}
