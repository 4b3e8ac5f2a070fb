import calls { Seen }
import test_tabs { BrowserTab, css }
import server/scenarios { TestClient, checkpoint, wait }
import ./alerts { last_listed, mail_counts }
import ./defects
import ./helpers {
  astrometry, collaboration, page_of, recipe, record, replacing, stacking, statuses, two_fields,
}
import ./main { play }
import ./records { DefectNumber, ResultNumber }
import ./reruns { outline }
import ./retiring { together }
import ./summaries { Status }

with scenarios, test_tabs

const retire_box = "Also retire everything built on it"
const put_back_box = "Also put back everything built on it"

fn choosing(author: TestClient, number: Int, item: Str) -> BrowserTab {
  tab = author.open_tab("/results/{number}")
  tab.click("More")
  tab.click(item)
  tab
}

// The count, and then each result that's named.
fn listed(tab: BrowserTab) -> List<Text> { tab.texts(css(".counted > :first-child, .counted li")) }

fn is_finished(tab: BrowserTab) -> Bool {
  tab.count(css("dialog[open]")) == 0 and tab.texts(css("[role=alert]")).all(it => it.is_blank())
}

fn expect_retired_with_chain(member: TestClient, number: Int) {
  tab = member.open_tab("/results/{number}")
  expect tab.texts(css(".byline .badge")) == ["Suspect", "Retired"]
  expect tab.is_visible("Why it's suspect") and tab.is_visible("D1 Bad gain")
}

test "with the box ticked, all that's built on a result is retired, and keeps its chain" {
  play(() => {
    (ann, _, _) = two_fields()
    tab = choosing(ann, 2, "Retire")
    expect listed(tab) == ["That's 2 results of yours:", "R3 North catalog", "R4 North figure"]
    expect not tab.is_checked(retire_box)
    tab.click(retire_box)
    tab.click("Retire all 3")
    expect is_finished(tab)
    for number in [2, 3, 4] { expect_retired_with_chain(ann, number) }
    expect statuses(ann, [1, 5]) == [:suspect, :suspect]
    expect outline(ann) == ["1 R1 ready", "2 R5 waiting"]
  })
}

test "with the box unticked just the one is retired, and with nothing to offer there's no box" {
  play(() => {
    (ann, _, _) = two_fields()
    tab = choosing(ann, 2, "Retire")
    tab.click(retire_box)
    tab.click("Cancel")
    wait(1s)
    tab.click("More")
    tab.click("Retire")
    expect not tab.is_checked(retire_box)

    // A list that's out of date doesn't matter then.
    record(ann, "North map", recipe("2.6", stacking, [2]))
    tab.click("Retire it")
    expect is_finished(tab) and statuses(ann, [2, 3, 4]) == [:retired, :suspect, :suspect]
    expect outline(ann).filter(it => it.ends_with("blocked")).map(it => "{it[2..4]}").sorted()
      == ["R3", "R4", "R6"]

    other = choosing(ann, 5, "Retire")
    expect other.is_visible("Retire R5?") and not other.is_visible(retire_box)
    expect listed(other) == []

    expect is_finished(choosing(ann, 2, "Put back in use")) and statuses(ann, [2]) == [:suspect]
  })
}

test "the box reaches through retired and replaced results, and undoes no replacement" {
  play(() => {
    (ann, _, _) = two_fields()
    wait(1m)
    since = checkpoint()
    choosing(ann, 3, "Retire").click("Retire it")
    _ = ann.send(replacing(4, "South figure", recipe("2.6", stacking, [5])))
    record(ann, "Positions", recipe("2.6", astrometry, [4]))

    tab = choosing(ann, 2, "Retire")
    expect listed(tab) == ["That's 1 result of yours:", "R7 Positions"]
    tab.click(retire_box)
    tab.click("Retire all 2")
    expect statuses(ann, [2, 3, 4, 6, 7]) == [:retired, :retired, :replaced, :suspect, :retired]

    back = choosing(ann, 2, "Put back in use")
    expect listed(back)
      == ["That's 2 retired results of yours:", "R3 North catalog", "R7 Positions"]
    expect not back.is_checked(put_back_box)
    back.click(put_back_box)
    back.click("Put all 3 back")
    expect statuses(ann, [2, 3, 4, 6, 7]) == [:suspect, :suspect, :replaced, :suspect, :suspect]
    expect page_of(ann, 4).replaced_by?.number == ResultNumber(6)
    expect mail_counts(since) == [0, 0, 0]
  })
}

test "she can put back just the one" {
  play(() => {
    (ann, _, _) = two_fields()
    ann.send(together(2, :suspect, [3, 4]))
    choosing(ann, 2, "Put back in use").click("Put it back")
    expect statuses(ann, [2, 3, 4]) == [:suspect, :retired, :retired]
  })
}

test "only its author can put a result back, which needs no dialog once the rest are replaced" {
  play(() => {
    (ann, bo, _) = collaboration()
    record(ann, "Tile", recipe("2.0", stacking))
    record(ann, "Mosaic", recipe("2.0", stacking, [1]))
    tab = choosing(ann, 1, "Retire")
    tab.click(retire_box)
    tab.click("Retire all 2")
    putting_back = Server.retiring.confirm(ResultNumber(1), Seen.of(Status.retired), :put_back)
    for call in [putting_back, together(1, :retired, [2])] {
      expect bo.send(call) fails e and e.message == "Only its author can restore R1."
    }

    _ = ann.send(replacing(2, "Mosaic", recipe("2.1", stacking, [1])))
    expect is_finished(choosing(ann, 1, "Put back in use"))
    expect statuses(ann, [1, 2, 3]) == [:clear, :replaced, :clear]
  })
}

test "clear results go too, and a defect that later reaches them isn't mailed for them" {
  play(() => {
    (ann, _, mo) = two_fields()
    wait(1m)
    mo.send(Server.defects.withdraw(DefectNumber(1), Seen.of(0), "A false alarm"))
    expect statuses(ann, [1, 2, 3, 4, 5]).all(status => status is :clear)
    tab = choosing(ann, 2, "Retire")
    tab.click(retire_box)
    tab.click("Retire all 3")
    expect statuses(ann, [2, 3, 4, 5]) == [:retired, :retired, :retired, :clear]

    since = checkpoint()
    mo.send(Server.defects.reinstate(DefectNumber(1), Seen.of(1)))
    expect mail_counts(since) == [1, 1, 0] and last_listed(since, "ann") == ["- R5 South stack"]
    expect_retired_with_chain(ann, 4)
  })
}

test "a list that's out of date is refused and shown anew, even on a double click" {
  play(() => {
    (ann, _, _) = two_fields()
    tab = choosing(ann, 2, "Retire")
    tab.click(retire_box)
    choosing(ann, 4, "Retire").click("Retire it")
    record(ann, "North map", recipe("2.6", stacking, [3]))
    wait(5s)
    expect listed(tab) == ["That's 2 results of yours:", "R3 North catalog", "R4 North figure"]

    if each(false, true) { tab.double_click("Retire all 3") } else { tab.click("Retire all 3") }
    expect tab.has_text(css("dialog[open]"), "the results built on R2 have changed")
    expect statuses(ann, [2, 3, 6]) == [:suspect, :suspect, :suspect]
    expect listed(tab) == ["That's 2 results of yours:", "R3 North catalog", "R6 North map"]

    wait(2s)
    tab.double_click("Retire all 3")
    wait(2s)
    expect is_finished(tab) and statuses(ann, [2, 3, 6]) == [:retired, :retired, :retired]
  })
}

test "if nothing is left to go with it, the refusal takes the box away" {
  play(() => {
    (ann, _, _) = two_fields()
    tab = choosing(ann, 2, "Retire")
    tab.click(retire_box)
    ann.send(together(3, :suspect, [4]))
    tab.click("Retire all 3")
    expect not tab.is_visible(retire_box) and statuses(ann, [2]) == [:suspect]

    wait(2s)
    tab.click("Retire it")
    expect is_finished(tab) and statuses(ann, [2]) == [:retired]
  })
}

test "the dialog names ten, counts the rest of hers, and notices a change among those" {
  play(() => {
    (ann, bo, _) = two_fields()
    for number in 6..=16 { record(ann, "Tile {number}", recipe("2.6", stacking, [5])) }
    record(bo, "Fit", recipe("2.6", stacking, [5]))
    tab = choosing(ann, 5, "Retire")
    named = List.filled_by(10, at => "R{at + 6} Tile {at + 6}")
    expect listed(tab) == ["That's 11 results of yours:"] + named + ["And 1 more."]

    tab.click(retire_box)
    _ = ann.send(replacing(16, "Tile 18", recipe("2.6", stacking, [5])))
    tab.click("Retire all 12")
    expect tab.has_text(css("dialog[open]"), "have changed") and statuses(ann, [5]) == [:suspect]

    wait(2s)
    tab.set_network(:lost_reply(1))
    tab.click("Retire all 12")
    wait(45s)
    expect is_finished(tab)
    expect statuses(ann, [5, 15, 16, 17, 18]) == [:retired, :retired, :replaced, :suspect, :retired]
  })
}

test "she's stopped once if the result's own status has changed, with the box ticked or not" {
  play(() => {
    (ann, _, mo) = two_fields()
    is_ticked = each(false, true)
    button = if is_ticked { "Retire all 3" } else { "Retire it" }
    tab = choosing(ann, 2, "Retire")
    if is_ticked { tab.click(retire_box) }
    mo.send(Server.defects.withdraw(DefectNumber(1), Seen.of(0), "A false alarm"))
    wait(5s)
    tab.click(button)
    expect tab.screen().contains("this has changed") and statuses(ann, [2]) == [:clear]

    wait(2s)
    if not is_ticked {
      tab.click("More")
      tab.click("Retire")
    }

    tab.click(button)
    expect statuses(ann, [2, 3]) == [:retired, if is_ticked { :retired } else { :clear }]
  })
}

test "with the box unticked, a lost call is sent again, and a refusal is still shown" {
  play(() => {
    (ann, _, _) = two_fields()
    tab = choosing(ann, 2, "Retire")
    tab.set_network(each(:lost_request(1), :lost_reply(1)))
    tab.double_click("Retire it")
    wait(45s)
    expect is_finished(tab) and statuses(ann, [2, 3]) == [:retired, :suspect]

    late = choosing(ann, 3, "Retire")
    late.set_network(:late_request(5s), only: "/_calls/retiring/confirm")
    late.click("Retire it")
    _ = ann.send(replacing(3, "North catalog", recipe("2.6", astrometry)))
    wait(10s)
    expect late.screen().contains("R3 has already been replaced, by R6.")
  })
}
