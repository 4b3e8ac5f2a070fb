// What a form says of a result before it's saved has to be true, whatever happens while it's open.
import calls { Edit, Seen }
import test_tabs { css }
import server/scenarios { wait }
import ./defects
import ./helpers {
  all_clear, correcting, flat_fielding, page_of, post, recipe, report, stacking, survey, warning,
}
import ./main { play }

with scenarios, test_tabs

test "the form warns that a result will be suspect, and still records it" {
  play(() => {
    (ann, _, mo) = survey()
    post(mo, "Bad gain", flat_fielding, "2.0", "2.1")
    tab = ann.open_tab("/record?input=2")
    tab.type("Title", "More flats")
    tab.click("Flat")
    tab.type("Software version", "2.0.5")
    expect tab.texts(css(".forecast a")) == ["D1 Bad gain", "R2 Stack"]
    tab.type("Software version", "2.1")
    expect tab.texts(css(".forecast a")) == ["R2 Stack"]
    tab.click("Record result")
    expect tab.texts(css(".chain a")) == ["D1 Bad gain", "R1 Flats", "R2 Stack", "R5 More flats"]
  })
}

test "a slow forecast doesn't keep a result from being recorded" {
  play(() => {
    tab = survey().0.open_tab("/results/3/replace")
    tab.set_network(:late_request(2s), only: "/_calls/results/forecast")
    tab.type("Software version", "2.3")
    tab.click("Record replacement")
    wait(20s)
    expect tab.address() == "/"
  })
}

test "the form takes back its all-clear when a defect is posted" {
  play(() => {
    (_, bo, mo) = survey()
    tab = bo.open_tab("/results/2/replace")
    tab.type("Software version", "2.1")
    expect tab.is_visible(all_clear)
    post(mo, "Bad weights", stacking, "2.0", "")
    wait(2s)
    expect not tab.is_visible(all_clear)
    expect tab.is_visible(warning)
  })
}

test "the form takes back its all-clear when a correction makes an input suspect" {
  play(() => {
    (ann, bo, mo) = survey()
    post(mo, "Bad gain", flat_fielding, "1.0", "2.0")
    ann.send(correcting(1, recipe("2.1", flat_fielding)))
    tab = bo.open_tab("/results/2/replace")
    tab.type("Software version", "2.1")
    expect tab.is_visible(all_clear)
    ann.send(correcting(1, recipe("1.9", flat_fielding), revision: 1))
    wait(2s)
    expect not tab.is_visible(all_clear)
    expect tab.is_visible(warning)
  })
}

type Upset = posting | revision | withdrawal | reinstatement | slow_reply | outage

test "the forecast is never the opposite of what's saved, whatever has changed since it was made" {
  set_time_limit(2m)
  play(() => {
    (_, bo, mo) = survey()
    posted = report("Bad weights", stacking, "3", "4")
    standing = mo.send(Server.defects.post(posted))
    withdrawn = mo.send(Server.defects.post(report("Bad gain", flat_fielding, "2", "")))
    mo.send(Server.defects.withdraw(withdrawn, Seen.of(0), "A false alarm"))

    (typed, retyped) = each(("3", "4"), ("4", "3"))
    tab = bo.open_tab("/results/2/replace")
    tab.type("Software version", typed)
    match Upset.all[each(0..6)] {
      :posting => post(mo, "Bad mask", flat_fielding, "2", "")
      :revision => {
        moved = report("Bad weights", stacking, "4", "5")
        _ = mo.send(Server.defects.revise(standing, Edit.of(posted, moved)))
      }
      :withdrawal => mo.send(Server.defects.withdraw(standing, Seen.of(0), "A bad night"))
      :reinstatement => mo.send(Server.defects.reinstate(withdrawn, Seen.of(1)))
      :slow_reply => {
        tab.set_network(:late_reply(5s), only: "/_calls/results/forecast")
        tab.type("Software version", retyped)
      }
      :outage => {
        tab.set_network(:offline)
        tab.type("Software version", retyped)
      }
    }

    wait(1s)
    at_first = [all_clear, warning].filter(it => tab.is_visible(it))
    wait(1m)
    tab.set_network(:ok)
    wait(1m)
    at_last = [all_clear, warning].filter(it => tab.is_visible(it))

    tab.click("Record replacement")
    is_suspect = page_of(bo, 5).summary.is_suspect
    expect at_last == [if is_suspect { warning } else { all_clear }]
    expect at_first.is_empty() or at_first == at_last
  })
}
