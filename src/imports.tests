import random
import tasks
import extra/data_table { Query }
import server/backend { fake_user }
import server/saved_state { fake_tx }
import server/scenarios { TestClient, anonymous, checkpoint, kill, start, wait }
import ../share/kinds { Kind }
import ./account { signed_in }
import ./helpers {
  bad_flats, field_sheet, flat_fielding, imported_field, made_with, page_of, post, recipe, record,
  replacing, stacking,
}
import ./main { play }
import ./recording { Entry }
import ./records { Details, StepNumber }
import ./search
import ./reruns
import ./sheet_cells { lines_of }
import ./whole_plans { generated }

pub fn count_results(member: TestClient) -> Int {
  member.send(Server.search.results(Query {})).total
}

// Gives a result's title, status and inputs.
pub fn outline_of(member: TestClient, number: Int) -> Text {
  page = page_of(member, number)
  inputs = page.inputs.map(it => " R{it.used.number}").join("")
  "{page.summary.title}: {page.summary.status.name}{inputs}"
}

// Gives each row, and the number that it got.
pub fn import_sheet(author: TestClient, sheet: Str) -> List<(Int, Int)> {
  author.send(Server.imports.confirm(sheet)).map(it => (it.row, Int(it.number)))
}

test "a sheet's rows become her results, suspect or not, and nobody is mailed" with scenarios {
  play(() => {
    (ann, _, _) = bad_flats()
    wait(1m)
    since = checkpoint()
    expect import_sheet(ann, field_sheet) == [(2, 2), (3, 3), (4, 4)]
    expect [2, 3, 4].map(number => outline_of(ann, number))
      == ["Field 1 stack: suspect R1", "Field 1, stars: suspect R2", "Standards: clear"]

    pages = [2, 3, 4].map(number => page_of(ann, number))
    expect pages.all(page => page.summary.is_mine and page.summary.kind is :other)
    expect pages[1].steps == ["Stack", "Astrometry"] and "{pages[1].summary.version}" == "2.10.0"
    expect pages[1].chains.map(
      it => (Int(it.defect.number), Int(it.source.number), it.derived.map(link => Int(link.number)))
    ) == [(1, 1, [2, 3])]

    wait(1m)
    expect ["ann", "bo"].all(name => since.outgoing_calls("MAIL {name}@example.com").is_empty())
  })
}

const rerun_sheet = """
  replaces,title,version,steps
  ,Mosaic,2.6.0,Stack
  R2,,2.6.0,Stack
  """

test "only its author can replace a result, and a refused sheet saves no row" with scenarios {
  play(() => {
    (ann, bo, mo) = imported_field()
    for other in [bo, mo, signed_in("admin")] {
      expect import_sheet(other, rerun_sheet) fails e
        and e.message == "Nothing was saved, since the sheet has 1 mistake."
    }

    expect import_sheet(anonymous(), field_sheet) fails e and e.kind is :signed_out
    expect count_results(ann) == 4
    expect import_sheet(ann, rerun_sheet) == [(2, 5), (3, 6)]
    expect outline_of(ann, 3) == "Field 1, stars: suspect R2"
  })
}

test "sheets that are sent at once don't mix their rows, or replace a result twice" with scenarios {
  play(() => {
    (ann, bo, _) = imported_field()
    simulate(only: [], () => {
      sent = [(ann, rerun_sheet), (bo, field_sheet), (ann, rerun_sheet)]
      saved = tasks.map_index(3, at => import_sheet(sent[at].0, sent[at].1) catch _ { [] })
      expect (saved[0] + saved[2]).size == 2 and count_results(ann) == 9

      first = saved[1][0].1
      expect saved[1] == [(2, first), (3, first + 1), (4, first + 2)]
      expect outline_of(bo, first + 1) == "Field 1, stars: suspect R{first}"
    })
  })
}

test "a sheet is saved whole and once, even if the server crashes or its disk fails"
    with scenarios {
  play(() => {
    (ann, _, _) = imported_field()
    same_call = ann.with_header("idempotency-key", "sheet")
    _ = simulate(() => same_call.post_call(Server.imports.confirm(rerun_sheet)))
    expect (count_results(ann), outline_of(ann, 2)) is (4, "Field 1 stack: suspect R1")
      | (6, "Field 1 stack: replaced R1")

    expect import_sheet(same_call, rerun_sheet) == [(2, 5), (3, 6)]
    kill()
    start([])
    expect count_results(ann) == 6
  })
}

// ## The preview

// Gives each mistake, or else each row with what the preview says of it.
pub fn preview_of(author: TestClient, sheet: Str) -> List<Text> {
  match author.send(Server.imports.preview(sheet)) {
    :refused(mistakes) => lines_of(mistakes)
    :accepted(rows, _) => rows.map(it => {
      fate = it.replaces.map(number => "replaces R{number}") else "new"
      defects = it.defects.map(defect => " D{defect}").join("")
      "{it.row} {fate}{defects}{it.matches.map(number => ", like R{number}") else ""}"
    })
  }
}

test "a preview shows which defects would reach each row, and saves nothing" with scenarios {
  play(() => {
    (ann, _, mo) = bad_flats()
    expect preview_of(ann, field_sheet) == ["2 new D1", "3 new D1", "4 new"]
    post(mo, "Bad weights", stacking, "2.9", "")
    expect preview_of(ann, field_sheet) == ["2 new D1", "3 new D1 D2", "4 new"]
    expect count_results(ann) == 1
  })
}

test "an input is that very result, even if the sheet replaces it" with scenarios {
  play(() => {
    (ann, bo, _) = imported_field()
    _ = bo.send(replacing(1, "Flats", recipe("2.5", flat_fielding)))
    sheet = "replaces,title,version,steps,inputs\nR2,,2.6.0,Stack,R5\nR3,,2.10.0,Astrometry,R2"
    expect preview_of(ann, sheet) == ["2 replaces R2", "3 replaces R3 D1"]
    expect import_sheet(ann, sheet) == [(2, 6), (3, 7)]
    expect outline_of(ann, 6) == "Field 1 stack: clear R5"
    expect outline_of(ann, 7) == "Field 1, stars: suspect R2"

    [rerun] = ann.send(Server.reruns.plan(1)).reruns else panic("only R7 is left to rerun")
    expect Int(rerun.summary.number) == 7 and rerun.readiness is :ready
    expect rerun.replaced_inputs.first.map(it => (it.used.number, it.newest?.number))
      == [(ResultNumber(2), some(ResultNumber(6)))]
  })
}

test "a preview lists each mistake by row and column, and none of that sheet is saved"
    with scenarios {
  play(() => {
    (ann, _, _) = imported_field()
    sheet = """
      label,title,version,steps,inputs,replaces
      good,A,2.6.0,Stack,R4,
      ,B,2.10,Stack,good,
      ,C,2.6.0,Flats,,
      ,D,2.6.0,Stack,R5,
      own,E,2.6.0,Stack,own,
      ,F,2.6.0,Stack,later,
      R9,G,2.6.0,Stack,,
      later,,2.6.0,Flat,,R1
      """
    expect preview_of(ann, sheet) == [
      "3 version: Give a version with all three numbers, such as 2.10.0.",
      "4 steps: “Flats” isn't on the maintainers' list of steps.",
      "5 inputs: There's no result R5 in the register. For a row of this sheet, use its label.",
      "6 inputs: “own” is this row's own label.",
      "7 inputs: “later” is the label of row 9. Put that above this row.",
      "8 label: A label can't look like R12 or 12.",
      "9 replaces: Only its author can replace R1.",
    ]

    for refused in [
      sheet,
      "label,title,version,steps\na,A,2.6.0,Stack\nA,B,2.6.0,Stack",
      "replaces,title,version,steps\nR2,,2.6.0,Stack\nR2,,2.6.0,Stack",
      "title,version,steps,input\nA,2.6.0,Stack,R1",
      "title,version,steps",
      "title,version,steps\n\"A,2.6.0,Stack",
      "title,version,steps" + "\nA,2.6.0,Stack".repeat(1_001),
    ] {
      expect ann.send(Server.imports.preview(refused)) is :refused(_)
      expect import_sheet(ann, refused) fails e and e.kind is :invalid
    }

    expect preview_of(signed_in("admin"), rerun_sheet)
      == ["3 replaces: Only its author can replace R2."]
    expect count_results(ann) == 4
  })
}

test "a row is only like a result of her own, with its title, version and location" with scenarios {
  play(() => {
    (ann, _, _) = imported_field()
    record(ann, "Standards", recipe("2.6", stacking))
    _ = ann.send(replacing(5, "Better standards", recipe("2.6", stacking)))
    expect preview_of(ann, """
      title,version,location,steps
      Standards,2.6.0,,Flat
      Standards,2.6.1,,Astrometry
      Standards,2.6.0,/new,Astrometry
      Standard,2.6.0,,Astrometry
      Flats,2.4.0,,Stack
      """)
      == ["2 new, like R5", "3 new", "4 new", "5 new", "6 new"]
  })
}

test "a row that replaces a result isn't warned of, even if it's like another" with scenarios {
  play(() => {
    (ann, _, _) = imported_field()
    expect preview_of(ann, "replaces,title,version,steps\nR2,Standards,2.6.0,Astrometry")
      == ["2 replaces R2"]
  })
}

// ## Generated sheets

// Adds random rows to the register by the forms' own mutations, and returns them as a sheet.
fn record_one_by_one(edit db: State, edit tx: Tx, seed: u32) -> Text {
  (ann, count) = (fake_user("ann"), db.results.size())
  var rng = random.new(seed), sheet = "label,replaces,title,kind,location,version,steps,inputs"
  for next in count + 1..=count + 1 + rng.below(6) {
    (major, step, kind) = (rng.below(4), rng.below(3), Kind.all[rng.below(Kind.all.size)])
    inputs =
      Set.of(List.filled_by(min(next - 1, rng.below(4)), _ => 1 + rng.below(next - 1))).keys()
    entry = Entry {
      details: Details { title: "T{next}", kind, location: "/{next}", description: "" },
      recipe: made_with("{major}", [StepNumber(step)], inputs),
    }

    var replaces = ""
    if db.results.get(ResultNumber(rng.below(count + 1))) is some(previous)
        and previous.author_id == "ann"
        and previous.fate is not :replaced(_) {
      _ = recording.replace(ann, edit db, edit tx, previous.number, entry)
      replaces = "R{previous.number}"
    } else {
      _ = recording.record(ann, edit db, edit tx, entry)
    }

    names = inputs.map(input => if input <= count { "R{input}" } else { "row{input}" }).join(";")
    sheet.add("\nrow{next},{replaces},T{next},{kind.label},/{next},{major}.0.0,Step {step},{names}")
  }

  sheet
}

test "an import leaves the register just as recording its rows one by one would" (seed: u32) {
  before = generated(seed)
  var by_forms = copy before, by_sheet = copy before, tx = fake_tx("ann", Moment.epoch() + 1h, 0)
  sheet = record_one_by_one(edit by_forms, edit tx, seed)
  _ = confirm(fake_user("ann"), edit by_sheet, edit tx, sheet)
  expect by_sheet.results.all().values() == by_forms.results.all().values()

  saved_state.run_rules(before, by_sheet, edit tx)
  expect tx.broken_rule is none
}
