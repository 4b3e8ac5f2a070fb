// A recipe that's saved wrong may never be noticed, so the form has to keep all that she has
// entered, and what it tells her has to be true, whatever happens while it's open.
import calls { Edit, Seen }
import test_tabs { css }
import server/scenarios { wait }
import ./defects
import ./helpers {
  all_clear, correcting, flat_fielding, inputs_field, page_of, post, recipe, replacing, report,
  stacking, survey, warning,
}
import ./main { play }

with scenarios, test_tabs

// ## Inputs that have been replaced

test "the form doesn't claim to have filled in a replacement that came after she began" {
  play(() => {
    (ann, bo, _) = survey()
    tab = bo.open_tab("/results/2/replace")
    tab.type("Software version", "2.1")
    _ = ann.send(replacing(1, "Sky flats", recipe("2.1", flat_fielding)))
    wait(2s)
    expect tab.texts(css(".chip")) == ["R1 Flats ×"]
    expect tab.texts(css(".swap")) == [
      "R1 has been replaced by R5, which isn't among these inputs. Pick it if your rerun used it.",
    ]
  })
}

type Happening = typing | replacement | removal | reload

test "the form says that an input's newest replacement is filled in just if it will be saved" {
  set_time_limit(2m)
  play(() => {
    (ann, bo, _) = survey()
    var newest = ann.send(replacing(1, "Flats", recipe("2.1", flat_fielding)))
    tab = bo.open_tab("/results/2/replace")
    for happening in [Happening.all[each(0..4)], Happening.all[each(0..4)]] {
      match happening {
        :typing => tab.type("Title", "New stack")
        :replacement =>
          newest = ann.send(replacing(Int(newest), "Flats", recipe("2.1", flat_fielding)))
        :removal => tab.press_in(inputs_field, "backspace")
        :reload => tab.reload()
      }

      wait(2s)
    }

    tab.type("Software version", "2.1")
    expect tab.has_text(css(".swap"), "R{newest}")
    says_filled_in = tab.has_text(css(".swap"), "R{newest} was filled in")
    tab.click("Record replacement")
    saved = page_of(bo, Int(newest) + 1)
    expect saved.inputs.any(input => input.used.number == newest) == says_filled_in
  })
}

// ## The forecast

test "the form takes back its all-clear when a defect is posted" {
  play(() => {
    (_, bo, mo) = survey()
    tab = bo.open_tab("/results/2/replace")
    tab.type("Software version", "2.1")
    expect tab.is_visible(all_clear)
    post(mo, "Bad weights", stacking, "2.0", "")
    wait(2s)
    expect not tab.is_visible(all_clear)
    expect tab.is_visible(warning)
  })
}

test "the form takes back its all-clear when a correction makes an input suspect" {
  play(() => {
    (ann, bo, mo) = survey()
    post(mo, "Bad gain", flat_fielding, "1.0", "2.0")
    ann.send(correcting(1, recipe("2.1", flat_fielding)))
    tab = bo.open_tab("/results/2/replace")
    tab.type("Software version", "2.1")
    expect tab.is_visible(all_clear)
    ann.send(correcting(1, recipe("1.9", flat_fielding), revision: 1))
    wait(2s)
    expect not tab.is_visible(all_clear)
    expect tab.is_visible(warning)
  })
}

type Upset = posting | revision | withdrawal | reinstatement | slow_reply | outage

test "the forecast is never the opposite of what's saved, whatever has changed since it was made" {
  set_time_limit(2m)
  play(() => {
    (_, bo, mo) = survey()
    posted = report("Bad weights", stacking, "3", "4")
    standing = mo.send(Server.defects.post(posted))
    withdrawn = mo.send(Server.defects.post(report("Bad gain", flat_fielding, "2", "")))
    mo.send(Server.defects.withdraw(withdrawn, Seen.of(0), "A false alarm"))

    (typed, retyped) = each(("3", "4"), ("4", "3"))
    tab = bo.open_tab("/results/2/replace")
    tab.type("Software version", typed)
    match Upset.all[each(0..6)] {
      :posting => post(mo, "Bad mask", flat_fielding, "2", "")
      :revision => {
        moved = report("Bad weights", stacking, "4", "5")
        _ = mo.send(Server.defects.revise(standing, Edit.of(posted, moved)))
      }
      :withdrawal => mo.send(Server.defects.withdraw(standing, Seen.of(0), "A bad night"))
      :reinstatement => mo.send(Server.defects.reinstate(withdrawn, Seen.of(1)))
      :slow_reply => {
        tab.set_network(:late_reply(5s), only: "/_calls/results/forecast")
        tab.type("Software version", retyped)
      }
      :outage => {
        tab.set_network(:offline)
        tab.type("Software version", retyped)
      }
    }

    wait(1s)
    at_first = [all_clear, warning].filter(it => tab.is_visible(it))
    wait(1m)
    tab.set_network(:ok)
    wait(1m)
    at_last = [all_clear, warning].filter(it => tab.is_visible(it))

    tab.click("Record replacement")
    is_suspect = page_of(bo, 5).summary.is_suspect
    expect at_last == [if is_suspect { warning } else { all_clear }]
    expect at_first.is_empty() or at_first == at_last
  })
}

// ## What she has entered

test "an input that was typed but not picked is still there after a reload" {
  play(() => {
    tab = survey().0.open_tab("/record")
    tab.type(inputs_field, "flats")
    tab.type("Title", "Mosaic")
    tab.type("Software version", "2.2")
    tab.click("Stack")
    wait(2s)
    tab.reload()
    tab.click("Record result")
    expect tab.address() == "/record"
    expect tab.has_text(css("form"), "“flats” isn't a result.")
  })
}

test "either form has just the same inputs when she comes back to it" {
  set_time_limit(2m)
  play(() => {
    tab = survey().0.open_tab(each("/record", "/results/3/replace"))
    tab.paste(inputs_field, each("R1, R4,", "R1, dark frames, R99,"))
    tab.type("Software version", "2.2")
    wait(2s)
    entered = tab.texts(css(".chip"))
    expect entered.size >= 2
    if each(true, false) {
      tab.reload()
    } else {
      tab.click("Defects")
      tab.back()
    }

    expect tab.texts(css(".chip")) == entered
  })
}
