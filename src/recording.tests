import calls { Seen }
import tasks
import test_tabs { BrowserTab, css }
import server/scenarios { anonymous, kill, start, wait }
import ./account { signed_in }
import ./helpers { collaboration, flat_fielding, recipe, replacing, stacking, survey, titled }
import ./main { play }
import ./records { StepNumber }
import ./reruns { outline }
import ./retiring
import ./summaries { Status }

with scenarios

test "a result's steps and inputs have to exist, and a visitor can't record one" {
  play(() => {
    (ann, _, _) = collaboration()
    expect helpers.record(ann, "Stack", recipe("2.0", StepNumber(9))) fails e
      and e.message == "One of those steps isn't on the maintainers' list."
    for input in [-1, 0, 1, 2] {
      expect helpers.record(ann, "Stack", recipe("2.0", stacking, [input])) fails e
        and e.message == "There's no result R{input} to use as an input."
    }

    helpers.record(ann, "Stack", recipe("2.0", stacking))
    expect helpers.record(ann, "Stack", recipe("2.0", stacking, [1, 1])) fails e
      and e.message == "List each step and each input just once."
    expect helpers.record(anonymous(), "Stack", recipe("2.0", stacking)) fails e
      and e.kind is :signed_out
  })
}

test "only its author can replace a result" {
  play(() => {
    (ann, bo, mo) = collaboration()
    helpers.record(ann, "Stack", recipe("2.0", stacking))
    rerun = replacing(1, "Stack", recipe("2.1", stacking))
    for other in [bo, mo, signed_in("admin")] {
      expect other.send(rerun) fails e and e.message == "Only its author can replace R1."
    }

    expect ann.send(rerun) == ResultNumber(2)
    expect ann.send(rerun) fails e and e.message == "R1 has already been replaced, by R2."
  })
}

test "of three replacements that are sent at once, just one is saved" {
  play(() => {
    (ann, _, _) = collaboration()
    helpers.record(ann, "Stack", recipe("2.0", stacking))
    simulate(only: [], () => {
      replies =
        tasks.map_index(3, _ => ann.post_call(replacing(1, "Stack", recipe("2.1", stacking))))
      expect replies.count(reply => reply.status() == 200) == 1
    })

    expect ann.send(Server.recording.record(helpers.entry("Next", recipe("2.1", stacking))))
      == ResultNumber(3)
  })
}

test "a replacement is saved once, even if the server crashes or its disk fails" {
  play(() => {
    (ann, _, _) = collaboration()
    helpers.record(ann, "Stack", recipe("2.0", stacking))
    (same_call, rerun) =
      (ann.with_header("idempotency-key", "rerun"), replacing(1, "Stack", recipe("2.1", stacking)))
    _ = simulate(() => same_call.post_call(rerun))
    expect same_call.send(rerun) == ResultNumber(2)
    kill()
    start([])
    expect ann.send(rerun) fails e and e.message == "R1 has already been replaced, by R2."
  })
}

test "only its author can edit or retire a result, and a replacement can't be undone" {
  play(() => {
    (ann, bo, mo) = survey()
    (flats, renaming) = (ResultNumber(1), Edit.of(titled("Flats"), titled("Mine")))
    for other in [bo, mo] {
      expect other.send(Server.recording.edit_details(flats, renaming)) fails e
        and e.message == "Only its author can edit R1."
      expect other.send(Server.retiring.confirm(flats, Seen.of(Status.clear), :retire)) fails e
        and e.message == "Only its author can retire R1."
    }

    _ = ann.send(replacing(1, "Flats", recipe("2.1", flat_fielding)))
    expect ann.send(Server.retiring.confirm(flats, Seen.of(Status.replaced), :put_back)) fails e
      and e.message == "R1 has already been replaced, by R5."
  })
}

test "an author edits and retires a result, which clears nothing" with test_tabs {
  play(() => {
    (ann, bo, mo) = survey()
    helpers.post(mo, "Bad gain", flat_fielding, "2.0", "2.1")
    tab = ann.open_tab("/results/1")
    tab.click("More")
    tab.click("Edit details")
    tab.type("Title", "Dome flats")
    tab.click("Save")
    expect tab.texts(css("h1")) == ["R1 Dome flats"]

    tab.click("More")
    tab.click("Retire")
    tab.click("Retire it")
    expect tab.texts(css(".byline .badge")) == ["Suspect", "Retired"]
    expect outline(bo) == ["1 R2 blocked"]

    tab.click("More")
    tab.click("Put back in use")
    expect outline(bo) == ["1 R1 ready", "2 R2 waiting"]
  })
}
