// A replacement's form begins with the old result's steps and inputs. Those may be replaced or
// corrected while she's filling it in. What it says of stand-ins is in stand_ins.tests.
import calls { Edit }
import test_tabs { BrowserTab, css }
import server/scenarios { TestClient, wait }
import ./helpers {
  all_clear, astrometry, collaboration, correcting, flat_fielding, hold_back_news, inputs_field,
  made_with, page_of, post, recipe, record, replacing, stacking, status, survey, titled, warning,
}
import ./main { play }
import ./records { ResultNumber, StepNumber }
import ./recording

with scenarios, test_tabs

test "a colleague isn't offered a replacement, and a form that's out of date is refused" {
  play(() => {
    (ann, bo, _) = collaboration()
    record(ann, "Stack", recipe("2.0", stacking))
    colleague = bo.open_tab("/results/1")
    expect not colleague.is_visible("Record a replacement")
    colleague.visit("/results/1/replace")
    expect colleague.is_visible("Only its author can replace R1.")

    tab = ann.open_tab("/results/1/replace")
    tab.type("Software version", "2.1")
    _ = ann.send(replacing(1, "Stack", recipe("2.2", stacking)))
    wait(2s)
    expect tab.is_visible("This result already has a replacement.")
    tab.click("Record replacement")
    expect tab.is_visible("R1 has already been replaced, by R2.")
  })
}

// ## Inputs that have been replaced

test "a replacement begins with the newest inputs, and is saved once on a bad network" {
  play(() => {
    (ann, bo, _) = collaboration()
    record(bo, "Flats", recipe("2.0", flat_fielding))
    record(ann, "Stack", recipe("2.0", stacking, [1]))
    _ = bo.send(replacing(1, "Sky flats", recipe("2.1", flat_fielding)))

    tab = ann.open_tab("/results/2")
    tab.click("Record a replacement")
    expect tab.has_text(css(".swap"), "R1 has been replaced, so R3 was filled in.")
    tab.type("Software version", "2.1")
    tab.set_network(each(:lost_request(1), :lost_reply(1)))
    tab.click("Record replacement")
    wait(45s)
    expect tab.address() == "/"
    tab.visit("/results/4")
    expect tab.texts(css(".facts dd")) == ["2.1.0", "Stack", "R2 Stack"]
    expect tab.texts(css("#inputs a")) == ["R3 Sky flats"]
    expect page_of(ann, 5) fails e and e.kind is :not_found
  })
}

test "the form doesn't claim to have filled in a replacement that came after she began" {
  play(() => {
    (ann, bo, _) = survey()
    tab = bo.open_tab("/results/2/replace")
    tab.type("Software version", "2.1")
    _ = ann.send(replacing(1, "Sky flats", recipe("2.1", flat_fielding)))
    wait(2s)
    expect tab.texts(css(".chip")) == ["R1 Flats ×"]
    expect tab.texts(css(".swap")) == [
      "R1 has been replaced by R5, which isn't among these inputs. Pick it if your rerun used it.",
    ]
  })
}

type Turn = typing | replacement | removal | reload

test "the form says that an input's newest replacement is filled in just if it will be saved" {
  set_time_limit(2m)
  play(() => {
    (ann, bo, _) = survey()
    var newest = ann.send(replacing(1, "Flats", recipe("2.1", flat_fielding)))
    tab = bo.open_tab("/results/2/replace")
    for turn in [Turn.all[each(0..4)], Turn.all[each(0..4)]] {
      match turn {
        :typing => tab.type("Title", "New stack")
        :replacement =>
          newest = ann.send(replacing(Int(newest), "Flats", recipe("2.1", flat_fielding)))
        :removal => tab.press_in(inputs_field, "backspace")
        :reload => tab.reload()
      }

      wait(2s)
    }

    tab.type("Software version", "2.1")
    expect tab.has_text(css(".swap"), "R{newest}")
    says_filled_in = tab.has_text(css(".swap"), "R{newest} was filled in")
    tab.click("Record replacement")
    saved = page_of(bo, Int(newest) + 1)
    expect saved.inputs.any(input => input.used.number == newest) == says_filled_in
  })
}

// ## A record that has been corrected

const outdated = "R3 has been corrected since you began, so this can't be saved as it is."

const filled_in =
  "R3 has been corrected since you began, and its corrected steps and inputs were filled in."

const refusal = "R3 has been corrected since you began this replacement."
const fill_in = "Fill in the corrected steps and inputs"

// Ann has begun to replace her stack (R3), whose record leaves out the suspect R1.
fn begun() -> (TestClient, BrowserTab) {
  (ann, _, mo) = collaboration()
  record(ann, "Old flats", recipe("1.0", flat_fielding))
  record(ann, "New flats", recipe("2.0", flat_fielding))
  record(ann, "Stack", recipe("2.0", stacking, [2]))
  post(mo, "Bad gain", flat_fielding, "1.0", "1.1")
  post(mo, "Bad weights", stacking, "2.0", "2.1")
  tab = ann.open_tab("/results/3/replace")
  tab.type("Software version", "2.1")
  tab.type("Title", "Second stack")
  wait(2s)
  (ann, tab)
}

fn add_astrometry_and_old_flats(tab: BrowserTab) {
  tab.click("Astrometry")
  tab.paste(inputs_field, "R1,")
  tab.type("Reason", "Left them out")
  tab.click("Save correction")
  expect tab.address() == "/results/3"
}

fn is_in_use(ann: TestClient) -> Bool { page_of(ann, 3).replaced_by is none }

test "a replacement that's continued after a correction has to take its steps and inputs" {
  play(() => {
    (ann, tab) = begun()
    tab.click("correct its record")
    add_astrometry_and_old_flats(tab)
    tab.click("Record a replacement")
    tab.click("Continue here")
    expect not tab.is_visible(all_clear)
    expect tab.is_visible(outdated)
    tab.click("Record replacement")
    expect tab.is_visible(refusal) and is_in_use(ann)

    tab.click(fill_in)
    expect not tab.is_visible(outdated) and tab.is_visible(filled_in)
    expect ["Flat", "Stack", "Astrometry"].map(it => tab.is_checked(it)) == [false, true, true]
    expect tab.texts(css(".chip")) == ["R2 New flats ×", "R1 Old flats ×"]
    expect tab.value("Software version") == "2.1" and tab.value("Title") == "Second stack"
    expect tab.is_visible(warning)

    tab.click("Record replacement")
    saved = page_of(ann, 4)
    expect saved.summary.status is :suspect and saved.details.title == "Second stack"
    expect saved.chains.map(it => (Int(it.defect.number), Int(it.source.number))) == [(1, 1)]
  })
}

test "a form that stayed open is refused, whether or not its page has heard of the correction" {
  play(() => {
    (ann, tab) = begun()
    has_heard = each(true, false)
    if not has_heard { hold_back_news(tab) }

    // The tabs of one browser tell each other of their saves.
    other_tab = ann.open_tab("/results/3/correct", browser: if has_heard { "" } else { "laptop" })
    add_astrometry_and_old_flats(other_tab)
    expect tab.is_visible(outdated) == has_heard
    tab.click("Record replacement")
    expect is_in_use(ann)
    expect tab.is_visible(refusal) and tab.is_visible(outdated) and not tab.is_visible(all_clear)

    tab.click(fill_in)
    tab.click("Remove: R1 Old flats")
    expect tab.is_visible(all_clear)
    tab.click("Record replacement")
    saved = page_of(ann, 4)
    expect saved.summary.status is :clear and saved.steps == ["Stack", "Astrometry"]
    expect saved.inputs.map(it => Int(it.used.number)) == [2]
  })
}

test "a record that's corrected and then corrected back still has to be filled in" {
  play(() => {
    (ann, _, _) = collaboration()
    record(ann, "Deep stack", recipe("2.0", stacking))
    tab = ann.open_tab("/results/1/replace")
    tab.type("Software version", "2.1")
    ann.send(correcting(1, recipe("2.0.1", stacking)))
    ann.send(correcting(1, recipe("2.0", stacking), revision: 1))
    wait(2s)
    expect tab.is_visible("R1 has been corrected since you began, so this can't be saved as it is.")
    tab.click("Record replacement")
    expect tab.is_visible("R1 has been corrected since you began this replacement.")
    expect status(ann, 1) is :clear and not tab.is_visible(all_clear)

    tab.click(fill_in)
    expect tab.is_visible(
      "R1 has been corrected since you began, and its corrected steps and inputs were filled in."
    )
    expect tab.is_visible(all_clear)
    tab.click("Record replacement")
    expect "{page_of(ann, 2).summary.version}" == "2.1.0"
  })
}

test "a new title, or a correction of an input, holds no replacement back" {
  play(() => {
    (ann, tab) = begun()
    if each(true, false) {
      renaming = Edit.of(titled("Stack"), titled("First stack"))
      _ = ann.send(Server.recording.edit_details(ResultNumber(3), renaming))
    } else {
      ann.send(correcting(2, recipe("2.0.1", flat_fielding)))
    }

    wait(2s)
    expect not tab.screen().contains("has been corrected") and tab.is_visible(all_clear)
    tab.click("Record replacement")
    expect not is_in_use(ann)
  })
}

type Happening = typing | correction | unheard_correction | reload | leaving

// She never touches the steps or the inputs, and clicks whatever she's offered until it's saved.
test "whenever a correction comes, she's told of it, and her replacement has all that it added" {
  set_time_limit(5m)
  play(() => {
    (ann, _, _) = collaboration()
    for title in ["Old flats", "New flats"] { record(ann, title, recipe("2.0", flat_fielding)) }
    record(ann, "Stack", recipe("2.0", stacking))
    tab = ann.open_tab("/results/3/replace")
    var steps: List<StepNumber> = [stacking], inputs = List<Int>()
    var has_typed = false, is_untold = false
    happenings = [Happening.all[each(0..2)], Happening.all[each(0..5)], Happening.all[each(1..5)]]
    for happening in happenings {
      match happening {
        :typing => {
          tab.type("Software version", "2.1")
          has_typed = true
        }
        :correction | :unheard_correction if inputs.size < 2 => {
          if happening is :unheard_correction { hold_back_news(tab) }
          steps.push([flat_fielding, astrometry][inputs.size])
          inputs.push(inputs.size + 1)
          ann.send(correcting(3, made_with("2.0", steps, inputs), revision: inputs.size - 1))
          is_untold = true
        }
        :reload | :leaving => {
          if happening is :reload {
            tab.reload()
          } else {
            tab.click("My reruns")
            tab.back()
          }

          if tab.is_visible("Continue here") { tab.click("Continue here") }

          // With nothing typed, she's beginning afresh.
          if not has_typed { is_untold = false }
        }
        else => {}
      }

      wait(2s)
      if tab.screen().contains("R3 has been corrected") { is_untold = false }
    }

    tab.type("Software version", "2.2")
    for _ in 0..2 {
      if not is_in_use(ann) { break }
      if tab.screen().contains("R3 has been corrected") { is_untold = false }
      if tab.is_visible(fill_in) { tab.click(fill_in) }
      tab.click("Record replacement")
    }

    saved = page_of(ann, 4)
    expect saved.steps == page_of(ann, 3).steps
    expect saved.inputs.map(it => Int(it.used.number)) == inputs
    expect not is_untold
  })
}
