// Saving a form takes in what's still typed among its inputs, so its warning has to as well.
import test_tabs { BrowserTab, css }
import extra/data_table { Query }
import server/scenarios { TestClient, wait }
import ./helpers {
  all_clear, collaboration, flat_fielding, hold_back_news, inputs_field, page_of, post, recipe,
  record, stacking, status, statuses, warning,
}
import ./main { play }
import ./search

with scenarios, test_tabs

const irreversible = "no later correction can clear it"

// D1 has hit Bo's R1. Ann's R2 is clear.
fn one_suspect() -> (TestClient, TestClient, TestClient) {
  (ann, bo, mo) = collaboration()
  record(bo, "Old flats", recipe("1.0", flat_fielding))
  record(ann, "New flats", recipe("2.0", flat_fielding))
  post(mo, "Bad gain", flat_fielding, "1.0", "1.1")
  (ann, bo, mo)
}

fn warns_of_old_flats(tab: BrowserTab) -> Bool {
  tab.screen().contains("This input is suspect")
    and tab.texts(css(".forecast a")) == ["R1 Old flats"]
}

test "a suspect input that's typed but not picked is warned of, and saved" {
  set_time_limit(2m)
  play(() => {
    (ann, _, _) = one_suspect()
    tab = ann.open_tab(each("/record", "/results/2/replace"))
    tab.type("Title", "Stack")
    tab.type("Software version", "2.0")
    tab.click("Stack")
    for typed in ["R1", "R2, R1"] {
      tab.type(inputs_field, typed)
      expect warns_of_old_flats(tab) and not tab.is_visible(all_clear)
      tab.type(inputs_field, "")
      expect tab.is_visible(all_clear)
    }

    tab.click("Remove: R2 New flats")
    tab.type(inputs_field, "R1")
    tab.click(css("footer .primary"))
    saved = page_of(ann, 3)
    expect saved.summary.status is :suspect and saved.inputs.map(it => Int(it.used.number)) == [1]
  })
}

test "a correction isn't saved by a click that comes before its warning" {
  set_time_limit(2m)
  play(() => {
    (ann, _, _) = one_suspect()
    record(ann, "Stack", recipe("2.0", stacking, [2]))
    tab = ann.open_tab("/results/2/correct")
    tab.type("Reason", "Left out the flats")
    tab.set_network(:late_reply(5s), only: "/_calls/results/forecast")
    tab.type(inputs_field, "R1")
    tab.click("Save correction")
    wait(10s)
    expect statuses(ann, [2, 3]) == [:clear, :clear]
    expect tab.has_text(css(".forecast"), irreversible) and warns_of_old_flats(tab)

    tab.click("Save correction")
    expect statuses(ann, [2, 3]) == [:suspect, :suspect]
  })
}

// There's no R3 at first. Bo may record it from his old flats while her form is open.
test "whatever is typed, the all-clear means a clear result, and a suspect one was warned of" {
  set_time_limit(5m)
  play(() => {
    (ann, bo, _) = one_suspect()
    (address, typed) = each(
      ("/record", "R2"),
      ("/record", " r1 "),
      ("/record", "R01"),
      ("/record", "R1; R2"),
      ("/record", "R3"),
      ("/record", "R3,"),
      ("/record", "flats"),
      ("/record", "R1 R2,"),
      ("/results/2/replace", "R2;R1"),
      ("/results/2/replace", "R2, R2"),
    )
    tab = ann.open_tab(address)
    tab.type("Title", "Hers")
    tab.type("Software version", "2.0")
    tab.click("Stack")
    tab.type(inputs_field, typed)
    wait(2s)
    match each(0..3) {
      1 => record(bo, "His", recipe("2.0", stacking, [1]))
      2 => tab.reload()
      else => {}
    }

    wait(10s)
    told = [all_clear, warning].filter(it => tab.is_visible(it))
    tab.press_in("Title", "enter")
    match ann.send(Server.search.results(Query { search: "Hers" })).rows.first() {
      some(saved) => expect told == [if saved.is_suspect { warning } else { all_clear }]
      none => expect not told.has(all_clear)
    }
  })
}

type Cause = typed_input | pasted_input | old_version | unheard_defect

test "however a correction comes to be suspect, only a click after its warning saves it" {
  set_time_limit(5m)
  play(() => {
    (ann, _, mo) = one_suspect()
    (tab, cause) = (ann.open_tab("/results/2/correct"), Cause.all[each(0..4)])
    tab.type("Reason", "A typo")
    tab.click("Stack")
    if cause is :unheard_defect {
      hold_back_news(tab)
    } else {
      tab.set_network(each(:late_reply(1m), :lost_request(5)), only: "/_calls/results/forecast")
    }

    match cause {
      :typed_input => tab.type(inputs_field, "R1")
      :pasted_input => tab.paste(inputs_field, "R1,")
      :old_version => tab.type("Software version", "1")
      :unheard_defect => post(mo, "Bad weights", stacking, "2.0", "")
    }

    expect not tab.screen().contains(irreversible)
    tab.press_in("Reason", "enter")
    expect status(ann, 2) is :clear and tab.screen().contains(irreversible)
    tab.press_in("Reason", "enter")
    expect status(ann, 2) is :suspect
  })
}

test "a double click doesn't get a correction past its warning" {
  play(() => {
    (ann, _, _) = one_suspect()
    tab = ann.open_tab("/results/2/correct")
    tab.type("Reason", "A typo")
    tab.set_network(:late_reply(5s), only: "/_calls/results/forecast")
    tab.type("Software version", "1")
    expect not tab.screen().contains(irreversible)
    tab.double_click("Save correction")
    expect status(ann, 2) is :clear
  })
}

test "one click saves a correction whose warning is showing, or that has none to give" {
  set_time_limit(2m)
  play(() => {
    (ann, _, _) = one_suspect()
    (tab, is_suspect) = (ann.open_tab("/results/2/correct"), each(true, false))
    tab.type("Reason", "A typo")
    if is_suspect {
      tab.type(inputs_field, "R1")
    } else {
      tab.set_network(:late_reply(1m), only: "/_calls/results/forecast")
      tab.type("Software version", "3")
    }

    tab.click("Save correction")
    expect tab.address() == "/results/2" and (status(ann, 2) is :suspect) == is_suspect
  })
}
