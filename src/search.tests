import calls { Seen }
import test_tabs { css }
import server/scenarios { TestClient, anonymous }
import ../share/kinds { Kind }
import ./helpers {
  collaboration, flat_fielding, post, recipe, record, replacing, retire, stacking, survey, titled,
}
import ./main { play }
import ./recording { Entry }
import ./records { Details }
import ./steps { Wording }
import ./summaries { Status }

with scenarios

// Returns Ann, who has R1 and its replacement R3. Bo has R2.
fn with_three_results() -> TestClient {
  (ann, bo, _) = collaboration()
  record(ann, "Flats", recipe("2.9", flat_fielding))
  record(bo, "deep stack", recipe("2.10", stacking, [1]))
  _ = ann.send(replacing(1, "Sky flats", recipe("2.2", flat_fielding)))
  ann
}

fn found_by(member: TestClient, query: Query) -> List<Int> {
  member.send(Server.search.results(query)).rows.map(row => Int(row.number))
}

test "results are searched, filtered, sorted and paged" {
  play(() => {
    ann = with_three_results()
    expect found_by(ann, Query { search: "FLATS ann" }) == [3, 1]
    expect found_by(ann, Query { search: "r2" }) == [2]
    expect found_by(ann, Query {}.with_filter_value("author", "others")) == [2]
    expect found_by(ann, Query {}.with_filter_value("status", "clear")) == [3, 2]
    expect found_by(ann, Query {}.with_filter_value("step", "1")) == [3, 1]
    expect found_by(ann, Query {}.with_filter_value("kind", "image")) == []
    expect found_by(ann, Query { sort: "version" }) == [3, 1, 2]
    expect found_by(ann, Query { sort: "title" }) == [2, 1, 3]
    expect found_by(ann, Query { page: 2, page_size: 2 }) == [1]
    expect found_by(anonymous(), Query {}) fails e and e.kind is :signed_out
  })
}

test "the Suspect filter leaves out a suspect result that's replaced or retired" {
  play(() => {
    (ann, bo, mo) = survey()
    _ = ann.send(replacing(1, "Flats", recipe("2.1", flat_fielding)))
    retire(bo, 2, :clear)
    post(mo, "Bad gain", flat_fielding, "2.0", "2.1")
    expect found_by(ann, Query {}.with_filter_value("status", "suspect")) == [3]
    expect found_by(ann, Query {}.with_filter_value("status", "clear")) == [5, 4]
    expect found_by(ann, Query {}.with_filter_value("status", "replaced")) == [1]
    expect found_by(ann, Query {}.with_filter_value("status", "retired")) == [2]
  })
}

test "the table has each result, newest first" with test_tabs {
  play(() => {
    tab = with_three_results().open_tab("/results")
    expect tab.texts(css("tbody a")) == ["R3 Sky flats", "R2 deep stack", "R1 Flats"]
    expect tab.texts(css("tbody .badge")) == ["Clear", "Clear", "Replaced"]
    expect tab.texts(css("tbody .version")) == ["2.2.0", "2.10.0", "2.9.0"]
  })
}

test "a result is found by every word of the longest title and location" {
  play(() => {
    ann = collaboration().0
    words = List.filled_by(210, i => "{Char(0x4E00 + i)}")
    details = Details { ..titled(words[..60].join(" ")), location: words[60..].join(" ") }
    _ = ann.send(Server.recording.record(Entry { details, recipe: recipe("2.0", stacking) }))
    expect found_by(ann, Query { search: (words + words).join(" ") }) == [1]
  })
}

test "a filter may have every box ticked, but not thousands more" {
  play(() => {
    (ann, _, mo) = survey()
    for step in 4..=200 {
      _ = mo.send(Server.steps.add(Wording { name: "{step}", purpose: "" }))
    }

    boxes = Status.all.map(it => "status:{it.name}")
      + Kind.all.map(it => "kind:{it.name}")
      + List.filled_by(200, i => "step:{i + 1}")
    filter = "author:me,author:others,{boxes.join(",")}"
    expect found_by(ann, Query { filter }) == [4, 3, 2, 1]
    expect found_by(ann, Query { filter: filter.repeat(10) }) fails e
      and e.message == "That filter is too long."
  })
}
