import calls { Edit, Seen }
import test_tabs { css }
import server/scenarios { TestClient, wait }
import ./defects
import ./helpers {
  astrometry, collaboration, flat_fielding, flats_and_stack, post, recipe, record, replacing,
  report, retire, stacking, status,
}
import ./main { play }
import ./recording
import ./records { DefectNumber }
import ./rerun_cards { Rerun }
import ./reruns { outline }

with scenarios

fn card(member: TestClient, number: Int) -> Rerun {
  member.send(Server.reruns.plan(1)).reruns.first_where(it => Int(it.summary.number) == number)
    else panic("that isn't in her plan")
}

// Gives each stand-in, and the suspect result that it stands in for.
fn stand_ins(author: TestClient, number: Int) -> List<(Int, Int)> {
  card(author, number).stand_ins.first.map(it => (Int(it.clear.number), Int(it.suspect.number)))
}

fn dead_ends(author: TestClient, number: Int) -> List<Int> {
  card(author, number).dead_ends.first.map(it => Int(it.number))
}

fn form_inputs(author: TestClient, number: Int) -> List<Int> {
  author.send(Server.recording.replacement_start(ResultNumber(number))).inputs.map(it => Int(it))
}

// Ann has redone her flats (R1) as R3, from the stack that they fed (R2), and D1 has hit that.
fn redone_from_the_stack() -> (TestClient, TestClient) {
  (ann, bo, mo) = flats_and_stack("2.4", "2.4")
  _ = ann.send(replacing(1, "Sky flats", recipe("2.5", flat_fielding, [2])))
  post(mo, "Bad weights", stacking, "2.4", "2.6")
  (ann, bo)
}

test "a catalog is rerun from the first calibration, if the second was made from it" {
  play(() => {
    (ann, bo) = redone_from_the_stack()
    expect outline(ann) == ["1 R2 ready", "2 R3 waiting"]
    expect "{card(bo, 2).version.safe else panic("it has a version")}" == "2.6.0"
    expect stand_ins(bo, 2) == [(1, 3)] and form_inputs(bo, 2) == [1]
    expect card(ann, 3).waits_for.first.map(it => Int(it.number)) == [2]

    expect status(bo, Int(bo.send(replacing(2, "Stack", recipe("2.6", stacking, [1]))))) is :clear
    expect outline(ann) == ["1 R3 ready"]
    expect card(ann, 3).replaced_inputs.first.map(it => (it.used.number, it.newest?.number))
      == [(ResultNumber(2), some(ResultNumber(4)))]
  })
}

// Bo's stack (R2) used R1, which Ann has replaced by R3, and that by R4. D1 hits R2, and D2 R4.
fn replaced_twice() -> (TestClient, TestClient, TestClient) {
  (ann, bo, mo) = flats_and_stack("2.4", "2.4")
  _ = ann.send(replacing(1, "Sky flats", recipe("2.5", flat_fielding)))
  _ = ann.send(replacing(3, "Star flats", recipe("2.5", astrometry)))
  post(mo, "Bad weights", stacking, "2.4", "2.6")
  post(mo, "Bad fit", astrometry, "2.5", "")
  (ann, bo, mo)
}

test "once a suspect replacement is retired, the newest clear one stands in, while there's one" {
  play(() => {
    (ann, bo, mo) = replaced_twice()
    expect outline(bo) == ["1 R4 blocked", "2 R2 waiting"]
    expect stand_ins(bo, 2) == [] and form_inputs(bo, 2) == [4]

    retire(ann, 4, :suspect)
    expect outline(bo) == ["1 R2 ready"]
    expect stand_ins(bo, 2) == [(3, 4)] and form_inputs(bo, 2) == [3]

    posted = report("Bad gain", flat_fielding, "2.5", "2.6")
    _ = mo.send(Server.defects.post(posted))
    expect outline(bo) == ["1 R2 ready"]
    expect stand_ins(bo, 2) == [(1, 4)] and form_inputs(bo, 2) == [1]

    widened = report("Bad gain", flat_fielding, "2.4", "2.6")
    _ = mo.send(Server.defects.revise(DefectNumber(3), Edit.of(posted, widened)))
    expect outline(bo) == ["1 R2 blocked"]
    expect stand_ins(bo, 2) == [] and dead_ends(bo, 2) == [4] and form_inputs(bo, 2) == [4]
  })
}

test "a newest replacement that's clear is taken even if it's retired" {
  play(() => {
    (ann, bo, mo) = replaced_twice()
    mo.send(Server.defects.withdraw(DefectNumber(2), Seen.of(0), "A false alarm"))
    retire(ann, 4, :clear)
    expect outline(bo) == ["1 R2 ready"] and stand_ins(bo, 2) == [] and form_inputs(bo, 2) == [4]
  })
}

test "nothing from before the input that was used stands in for it" {
  play(() => {
    (ann, bo, mo) = replaced_twice()
    record(bo, "Mosaic", recipe("2.4", stacking, [3]))
    record(bo, "Both", recipe("2.4", stacking, [1, 3]))
    retire(ann, 4, :suspect)
    expect stand_ins(bo, 6) == [(3, 4)] and form_inputs(bo, 6) == [3]

    post(mo, "Bad gain", flat_fielding, "2.5", "2.6")
    expect outline(bo) == ["1 R2 ready", "1 R5 blocked", "1 R6 blocked"]
    expect stand_ins(bo, 5) == [] and dead_ends(bo, 5) == [4]
    expect stand_ins(bo, 6) == [(1, 4)] and dead_ends(bo, 6) == [4]
  })
}

test "a result that was made from its own suspect forerunner can take a clear one in between" {
  play(() => {
    (ann, _, mo) = collaboration()
    record(ann, "Flats", recipe("2.4", flat_fielding))
    _ = ann.send(replacing(1, "Sky flats", recipe("2.5", flat_fielding)))
    _ = ann.send(replacing(2, "Smoothed flats", recipe("2.5", astrometry, [1])))
    post(mo, "Bad gain", flat_fielding, "2.4", "2.5")
    expect outline(ann) == ["1 R3 ready"] and stand_ins(ann, 3) == [(2, 1)]
  })
}

// Each of two flats was redone from the stack that the other fed.
test "a ready rerun comes out clear from its stand-in, even once another has opened their loop" {
  play(() => {
    (ann, _, mo) = collaboration()
    for _ in 0..2 { record(ann, "Flats", recipe("2.4", flat_fielding)) }
    for flats in [2, 1] { record(ann, "Stack", recipe("2.4", stacking, [flats])) }
    for flats in [1, 2] {
      _ = ann.send(replacing(flats, "Sky flats", recipe("2.5", flat_fielding, [flats + 2])))
    }

    post(mo, "Bad weights", stacking, "2.4", "2.6")
    expect outline(ann) == ["1 R3 ready", "1 R4 ready", "2 R5 waiting", "2 R6 waiting"]
    expect stand_ins(ann, 3) == [(2, 6)] and stand_ins(ann, 4) == [(1, 5)]

    expect status(ann, Int(ann.send(replacing(3, "Stack", recipe("2.6", stacking, [2]))))) is :clear
    expect outline(ann) == ["1 R5 ready", "2 R4 waiting", "3 R6 waiting"]
    expect status(ann, Int(ann.send(replacing(4, "Stack", recipe("2.6", stacking, [1]))))) is :clear
  })
}

// ## Through the page

test "the card and the form name the stand-in, and what the form holds comes out clear"
    with test_tabs {
  play(() => {
    (ann, bo) = redone_from_the_stack()
    tab = bo.open_tab("/")
    expect tab.texts(css("#rerun-2 .badge")) == ["Ready"]
    expect tab.texts(css("#rerun-2 .advice li")) == [
      "Use R1 Flats, which stands in for the suspect R3 Sky flats.",
      "Use version 2.6.0 or later.",
      "This is holding up ann.",
    ]

    tab.click("Record a replacement for R2")
    expect tab.texts(css(".chip")) == ["R1 Flats ×"]
    expect tab.texts(css(".swap")) == [
      "R1 stands in for the suspect R3, so it was filled in. Change that if your rerun used another.",
    ]
    tab.type("Software version", "2.6")
    tab.click("Record replacement")
    expect tab.is_visible("Clear skies")
    expect ann.open_tab("/").texts(css("#rerun-3 .advice li"))[0] == "Use R4 Stack in place of R2."
  })
}

test "the form doesn't claim to have filled in a stand-in that came after she began"
    with test_tabs {
  play(() => {
    (ann, bo, _) = replaced_twice()
    tab = bo.open_tab("/results/2/replace")
    tab.type("Software version", "2.6")
    retire(ann, 4, :suspect)
    wait(2s)
    expect tab.texts(css(".chip")) == ["R4 Star flats ×"]
    expect tab.texts(css(".swap")) == [
      "R3 stands in for the suspect R4, but isn't among these inputs. Pick it if your rerun used it.",
    ]
  })
}

test "a card names five stand-ins and counts the rest, and the form has them all" with test_tabs {
  play(() => {
    (ann, bo, mo) = collaboration()
    for _ in 0..7 { record(ann, "Flats", recipe("2.4", flat_fielding)) }
    record(bo, "Mosaic", recipe("2.4", stacking, [1, 2, 3, 4, 5, 6, 7]))
    for flats in 1..=7 {
      _ = ann.send(replacing(flats, "Sky flats", recipe("2.5", flat_fielding, [8])))
    }

    post(mo, "Bad weights", stacking, "2.4", "2.6")

    tab = bo.open_tab("/")
    expect tab.texts(css("#rerun-8 .advice li"))[4..6] == [
      "Use R5 Flats, which stands in for the suspect R13 Sky flats.",
      "The replacement form names 2 more stand-ins.",
    ]
    tab.click("Record a replacement for R8")
    expect tab.count(css(".swap")) == 7 and form_inputs(bo, 8) == [1, 2, 3, 4, 5, 6, 7]
  })
}
