import test_tabs { css }
import server/scenarios { TestClient, becomes_true, kill, start, wait }
import ./helpers {
  astrometry, collaboration, flat_fielding, post, recipe, record, replacing, retire, stacking,
  survey,
}
import ./main { play }
import ./sample { busy_season }

// Gives each rerun's round, number and readiness.
pub fn outline(member: TestClient, page: Int = 1) -> List<Text> {
  member.send(Server.reruns.plan(page)).reruns
    .map(it => "{it.round} R{it.summary.number} {it.readiness.name}")
}

test "a plan has her reruns and those that they wait for, and moves on with each replacement"
    with scenarios {
  play(() => {
    (ann, bo, mo) = survey()
    post(mo, "Bad gain", flat_fielding, "2.0", "2.1")
    expect outline(ann) == ["1 R1 ready", "2 R2 waiting", "3 R3 waiting"]
    expect outline(bo) == ["1 R1 ready", "2 R2 waiting"]
    expect outline(mo) == []

    _ = ann.send(replacing(1, "Flats", recipe("2.1", flat_fielding)))
    expect outline(ann) == ["1 R2 ready", "2 R3 waiting"]

    // Bo reruns his stack from the old flats, so his replacement is suspect too.
    _ = bo.send(replacing(2, "Stack", recipe("2.1", stacking, [1])))
    expect outline(ann) == ["1 R6 ready", "2 R3 waiting"]
    _ = bo.send(replacing(6, "Stack", recipe("2.1", stacking, [5])))
    expect outline(ann) == ["1 R3 ready"] and outline(bo) == []
  })
}

test "a long plan goes on where its first page ends" with scenarios {
  play(() => {
    (ann, _, mo) = collaboration()
    for _ in 0..32 { record(ann, "Stack", recipe("2.0", stacking)) }
    post(mo, "Bad weights", stacking, "2.0", "2.1")
    expect outline(ann, page: -5).size == 30
    expect outline(ann, page: each(2, Int.max_value())) == ["1 R31 ready", "1 R32 ready"]
    expect ann.send(Server.reruns.plan(2)).tally.ready == 32
  })
}

// ## Through the page

test "a defect appears on her open screen, and she works through her reruns"
    with scenarios, test_tabs {
  play(() => {
    (ann, bo, mo) = survey()
    expect mo.open_tab("/").is_visible("Nothing to watch yet")
    tab = ann.open_tab("/")
    expect tab.is_visible("No known defect reaches your 3 results in use.")

    record(ann, "Figure", recipe("2.2", astrometry, [3]))
    record(ann, "More standards", recipe("2.2", astrometry))
    record(ann, "Yet more", recipe("2.2", astrometry))
    post(mo, "Bad gain", flat_fielding, "2.0", "2.1")
    expect becomes_true(3s, () => tab.is_visible("Round 1"))
    expect tab.texts(css(".stats dd")) == ["1", "2", "0", "3"]
    expect tab.texts(css(".round h3")) == ["R1 Flats", "R2 Stack", "R3 Catalog", "R5 Figure"]
    expect tab.texts(css("#rerun-1 .advice li"))
      == ["Use version 2.1.0 or later.", "This is holding up bo."]
    expect tab.texts(css("#rerun-3 .chain a"))
      == ["D1 Bad gain", "R1 Flats", "R2 Stack", "R3 Catalog"]
    expect tab.texts(css("#rerun-3 .advice li"))
      == ["Wait for the rerun of R2 Stack.", "Use version 2.2.0 or later."]
    expect not tab.is_visible("Record a replacement for R2")

    wait(1s)
    tab.click("Record a replacement for R1")
    tab.type("Software version", "2.1")
    tab.click("Record replacement")
    expect tab.texts(css("#round-1 h3")) == ["R2 Stack"]
    expect tab.texts(css(".stats dd")) == ["0", "2", "0", "4"]

    _ = bo.send(replacing(2, "Stack", recipe("2.1", stacking, [8])))
    kill()
    start([])
    tab.reload()
    expect tab.texts(css(".round h3")) == ["R3 Catalog", "R5 Figure"]
    expect tab.texts(css(".round .badge")) == ["Ready", "Waiting"]
    expect tab.texts(css("#rerun-3 .advice li"))[0] == "Use R9 Stack in place of R2."
  })
}

test "a rerun is blocked while there's no fix, and is warned of a later defect"
    with scenarios, test_tabs {
  play(() => {
    (ann, _, mo) = survey()
    post(mo, "Bad gain", flat_fielding, "2.0", "2.1")
    post(mo, "Bad mask", flat_fielding, "2.5", "")
    post(mo, "Bad epoch", astrometry, "2.1", "")
    tab = ann.open_tab("/")
    expect tab.texts(css(".stats dd")) == ["1", "0", "2", "0"]
    expect tab.texts(css("#rerun-4 .advice li")) == ["Wait for a fix to D3 Bad epoch."]
    expect tab.texts(css("#rerun-1 .advice li"))[0]
      == "Use version 2.1.0 or later, but beware of D2 Bad mask (from 2.5.0, no fix yet)."
  })
}

test "where two reruns need each other, the older is told to find another input"
    with scenarios, test_tabs {
  play(() => {
    (ann, bo, mo) = survey()
    _ = ann.send(replacing(1, "Sky flats", recipe("2.1", flat_fielding, [2])))
    post(mo, "Bad gain", flat_fielding, "2.0", "2.1")
    expect outline(ann) == ["1 R2 blocked", "2 R3 waiting", "2 R5 waiting"]
    expect bo.open_tab("/").texts(css(".obstacle"))
      == ["No earlier rerun will replace R5 Sky flats, so find a clear input to use instead."]
  })
}

test "a season's reruns are in order, with a chain for each defect" with scenarios, test_tabs {
  play(() => {
    (amara, _, _) = busy_season()
    expect outline(amara) == [
      "1 R3 ready", "1 R4 ready", "1 R9 ready", "2 R5 waiting", "2 R10 blocked", "3 R6 waiting",
      "4 R7 waiting",
    ]
    expect amara.open_tab("/").texts(css("#rerun-7 .chain .tag"))
      == ["D1", "R1", "R3", "R5", "R7", "D2", "R5", "R7"]
  })
}

test "a rerun names five of the inputs that it waits for, and counts the rest"
    with scenarios, test_tabs {
  play(() => {
    (ann, bo, mo) = collaboration()
    for _ in 0..7 { record(bo, "Tile", recipe("2.0", stacking)) }
    record(ann, "Mosaic", recipe("2.1", stacking, [1, 2, 3, 4, 5, 6, 7]))
    post(mo, "Bad weights", stacking, "2.0", "2.1")
    expect ann.open_tab("/").has_text(css("#rerun-8 .advice"), "R4 Tile, R5 Tile and 2 more.")
  })
}

// D1 has hit Bo's seven flats (R1 to R7), which are the inputs of Ann's mosaic (R8).
fn seven_bad_flats() -> (TestClient, TestClient) {
  (ann, bo, mo) = collaboration()
  for _ in 0..7 { record(bo, "Flats", recipe("1.0", flat_fielding)) }
  record(ann, "Mosaic", recipe("2.0", stacking, [1, 2, 3, 4, 5, 6, 7]))
  post(mo, "Bad gain", flat_fielding, "1.0", "1.1")
  (ann, bo)
}

test "a card names five inputs that have been replaced, and the form has them all"
    with scenarios, test_tabs {
  play(() => {
    (ann, bo) = seven_bad_flats()
    for number in 1..=7 {
      _ = bo.send(replacing(number, "Sky", recipe("1.1", flat_fielding)))
    }

    tab = ann.open_tab("/")
    expect tab.texts(css("#rerun-8 .badge")) == ["Ready"]
    expect tab.texts(css("#rerun-8 .advice li"))
      == List.filled_by(5, i => "Use R{i + 9} Sky in place of R{i + 1}.") + [
        "Its page lists the other inputs that have been replaced.",
        "Use version 2.0.0 or later.",
      ]

    tab.click("Record a replacement for R8")
    expect tab.texts(css(".chip")) == List.filled_by(7, i => "R{i + 9} Sky ×")
    expect tab.texts(css(".swap")) == List.filled_by(7, i => {
      "R{i + 1} has been replaced, so R{i + 9} was filled in. Change that if your rerun used the old one."
    })
  })
}

test "a card names five inputs that nothing will replace, and counts the rest"
    with scenarios, test_tabs {
  play(() => {
    (ann, bo) = seven_bad_flats()
    for number in 1..=7 { retire(bo, number, :suspect) }
    tab = ann.open_tab("/")
    expect tab.texts(css("#rerun-8 .badge")) == ["Blocked"]
    expect tab.texts(css(".obstacle")) == [
      "No earlier rerun will replace R1 Flats, R2 Flats, R3 Flats, R4 Flats, R5 Flats and 2 more, so find a clear input to use instead.",
    ]
    expect tab.texts(css(".sheet-offer p"))
      == ["You have no rerun to download. 1 of yours is left out."]
  })
}

test "a card has twenty chains and counts the rest, and its result's page has them all"
    with scenarios, test_tabs {
  play(() => {
    (ann, _, mo) = collaboration()
    record(ann, "Stack", recipe("2.0", stacking))
    for _ in 0..22 { post(mo, "Bad weights", stacking, "2.0", "2.1") }
    tab = ann.open_tab("/")
    expect tab.count(css(".chain")) == 20
    expect tab.is_visible("Its page has the chains from 2 more defects.")
    tab.visit("/results/1")
    expect tab.count(css(".chain")) == 22
  })
}
