import test_tabs { BrowserTab, css }
import server/scenarios { TestClient, wait }
import ./helpers {
  astrometry, correcting, flat_fielding, flats_and_stack, hold_back_news, inputs_field, one_suspect,
  page_of, post, recipe, record, replacing, stacking, status, statuses, survey, warns_of_old_flats,
}
import ./main { play }

with scenarios, test_tabs

fn correction_count(member: TestClient, number: Int) -> Int {
  page_of(member, number).corrections.size
}

fn save(tab: BrowserTab, reason: Str) {
  tab.type("Reason", reason)
  tab.click("Save correction")
}

test "an author adds a step from her result's page, and it's saved once on a bad network" {
  play(() => {
    (ann, bo, mo) = flats_and_stack("2.4", "2.6")
    post(mo, "Bad fit", astrometry, "2.0", "2.5")
    tab = ann.open_tab("/results/1")
    tab.click("More")
    tab.click("Correct the record")
    expect tab.value("Software version") == "2.4.0" and tab.is_checked("Flat")
    expect tab.texts(css(".purpose")) == [
      "This is for a mistake in the record. Anything that you've run again is a replacement, so record a replacement for that.",
    ]
    expect tab.count(css(".forecast")) == 0

    tab.click("Astrometry")
    expect tab.has_text(css(".forecast"), "Astrometry has a defect in this version: D1 Bad fit")
    tab.set_network(each(:ok, :lost_reply(1)), only: "/_calls/corrections/correct")
    save(tab, "Left out a step")
    wait(45s)
    expect tab.address() == "/results/1" and correction_count(bo, 1) == 1
    expect tab.texts(css(".byline .badge")) == ["Suspect"]
    expect tab.texts(css("#corrections .change")) == ["Steps: added Astrometry (was Flat)"]

    // Nothing of that is left in the next form.
    tab.click("More")
    tab.click("Correct the record")
    expect tab.value("Reason") == "" and tab.is_checked("Astrometry")
    tab.type("Software version", "2.3")
    save(tab, "A typo")
    expect correction_count(bo, 1) == 2
  })
}

test "a refusal says why, saves nothing and keeps what she typed" {
  play(() => {
    (ann, _, mo) = flats_and_stack("2.4", "2.6")
    post(mo, "Bad gain", flat_fielding, "2.0", "2.5")
    tab = ann.open_tab("/results/1/correct")
    save(tab, "A typo")
    expect tab.has_text(css("form"), "That's what R1 already says.")

    tab.click("Stack")
    for reason in ["  ", "é".repeat(301)] {
      save(tab, reason)
      expect tab.is_visible("Give a reason, in up to 300 characters.")
    }

    tab.type("Software version", "2.5")
    save(tab, "é".repeat(300))
    expect tab.is_visible("D1 would no longer reach R1. Only a replacement can be clear of it.")
    expect tab.value("Software version") == "2.5" and tab.value("Reason") == "é".repeat(300)
    expect tab.is_checked("Stack") and correction_count(ann, 1) == 0

    tab.type("Software version", "2.3")
    tab.click("Save correction")
    expect tab.texts(css(".facts dd")) == ["2.3.0", "Flat, Stack"]
  })
}

// Back shows a screen's last data at once, for five minutes. Her draft returns by itself if that's
// still showing, and otherwise waits to be continued.
fn come_back(tab: BrowserTab) {
  if each(true, false) {
    tab.set_network(:late_reply(2s), only: "/_calls/corrections/correction_start")
    tab.back()
    wait(5s)
    tab.set_network(:ok)
  } else {
    wait(6m)
    tab.back()
    tab.click("Continue here")
  }
}

type Timing = before_typing | after_typing | while_away

test "a form that was opened before another correction is refused, until she starts again" {
  play(() => {
    (ann, _, _) = flats_and_stack("2.4", "2.6")
    (tab, timing) = (ann.open_tab("/results/1/correct"), Timing.all[each(0..3)])
    if timing is not :before_typing { tab.click("Stack") }
    wait(2s)
    if timing is :while_away { tab.click("Defects") }
    ann.send(correcting(1, recipe("2.3", flat_fielding)))
    wait(2s)
    if timing is :before_typing { tab.click("Stack") }
    if timing is :while_away { come_back(tab) }

    save(tab, "Left out a step")
    expect tab.is_visible("R1 has been corrected since you opened this form.")
    expect tab.is_checked("Stack") and tab.value("Reason") == "Left out a step"
    expect correction_count(ann, 1) == 1

    tab.click("Start again")
    expect tab.value("Software version") == "2.3.0" and tab.count(css(".outdated")) == 0
    tab.click("Stack")
    save(tab, "Left out a step")
    expect tab.texts(css(".facts dd")) == ["2.3.0", "Flat, Stack"]
  })
}

test "the replacement form points to correcting, which only the author is offered" {
  play(() => {
    (ann, bo, _) = survey()
    tab = ann.open_tab("/results/1/replace")
    tab.click("correct its record")
    expect tab.address() == "/results/1/correct"

    _ = ann.send(replacing(1, "Flats", recipe("2.1", flat_fielding)))
    tab.visit("/results/1")
    tab.click("More")
    tab.click("Correct the record")
    tab.type("Software version", "1.9")
    save(tab, "A typo")
    expect tab.texts(css(".byline .badge")) == ["Replaced"] and correction_count(bo, 1) == 1

    colleague = bo.open_tab("/results/1")
    expect not colleague.is_visible("More")
    colleague.visit("/results/1/correct")
    expect colleague.is_visible("Only its author can correct R1.")
  })
}

// ## The warning

const irreversible = "no later correction can clear it"

test "a correction isn't saved by a click that comes before its warning" {
  set_time_limit(2m)
  play(() => {
    (ann, _, _) = one_suspect()
    record(ann, "Stack", recipe("2.0", stacking, [2]))
    tab = ann.open_tab("/results/2/correct")
    tab.type("Reason", "Left out the flats")
    tab.set_network(:late_reply(5s), only: "/_calls/results/forecast")
    tab.type(inputs_field, "R1")
    tab.click("Save correction")
    wait(10s)
    expect statuses(ann, [2, 3]) == [:clear, :clear]
    expect tab.has_text(css(".forecast"), irreversible) and warns_of_old_flats(tab)

    tab.click("Save correction")
    expect statuses(ann, [2, 3]) == [:suspect, :suspect]
  })
}

type Cause = typed_input | pasted_input | old_version | unheard_defect

test "however a correction comes to be suspect, only a click after its warning saves it" {
  set_time_limit(5m)
  play(() => {
    (ann, _, mo) = one_suspect()
    (tab, cause) = (ann.open_tab("/results/2/correct"), Cause.all[each(0..4)])
    tab.type("Reason", "A typo")
    tab.click("Stack")
    if cause is :unheard_defect {
      hold_back_news(tab)
    } else {
      tab.set_network(each(:late_reply(1m), :lost_request(5)), only: "/_calls/results/forecast")
    }

    match cause {
      :typed_input => tab.type(inputs_field, "R1")
      :pasted_input => tab.paste(inputs_field, "R1,")
      :old_version => tab.type("Software version", "1")
      :unheard_defect => post(mo, "Bad weights", stacking, "2.0", "")
    }

    expect not tab.screen().contains(irreversible)
    tab.press_in("Reason", "enter")
    expect status(ann, 2) is :clear and tab.screen().contains(irreversible)
    tab.press_in("Reason", "enter")
    expect status(ann, 2) is :suspect
  })
}

test "a double click doesn't get a correction past its warning" {
  play(() => {
    (ann, _, _) = one_suspect()
    tab = ann.open_tab("/results/2/correct")
    tab.type("Reason", "A typo")
    tab.set_network(:late_reply(5s), only: "/_calls/results/forecast")
    tab.type("Software version", "1")
    expect not tab.screen().contains(irreversible)
    tab.double_click("Save correction")
    expect status(ann, 2) is :clear
  })
}

test "one click saves a correction whose warning is showing, or that has none to give" {
  set_time_limit(2m)
  play(() => {
    (ann, _, _) = one_suspect()
    (tab, is_suspect) = (ann.open_tab("/results/2/correct"), each(true, false))
    tab.type("Reason", "A typo")
    if is_suspect {
      tab.type(inputs_field, "R1")
    } else {
      tab.set_network(:late_reply(1m), only: "/_calls/results/forecast")
      tab.type("Software version", "3")
    }

    tab.click("Save correction")
    expect tab.address() == "/results/2" and (status(ann, 2) is :suspect) == is_suspect
  })
}
