import random
import tasks
import extra/data_table { Query }
import server/backend { fake_user }
import server/saved_state { fake_tx }
import server/scenarios { TestClient, anonymous, checkpoint, kill, start, wait }
import ../share/kinds { Kind }
import ./account { signed_in }
import ./helpers { bad_flats, field_sheet, imported_field, made_with }
import ./main { play }
import ./recording { Entry }
import ./records { Details, StepNumber }
import ./results
import ./search
import ./whole_plans { generated }

pub fn count_results(member: TestClient) -> Int {
  member.send(Server.search.results(Query {})).total
}

// Gives a result's title, status and inputs.
pub fn outline_of(member: TestClient, number: Int) -> Text {
  page = member.send(Server.results.page(ResultNumber(number)))
  inputs = page.inputs.map(it => " R{it.used.number}").join("")
  "{page.summary.title}: {page.summary.status.name}{inputs}"
}

// Gives each row, and the number that it got.
pub fn import_sheet(author: TestClient, sheet: Str) -> List<(Int, Int)> {
  author.send(Server.imports.confirm(sheet)).map(it => (it.row, Int(it.number)))
}

test "a sheet's rows become her results, suspect or not, and nobody is mailed" with scenarios {
  play(() => {
    (ann, _, _) = bad_flats()
    wait(1m)
    since = checkpoint()
    expect import_sheet(ann, field_sheet) == [(2, 2), (3, 3), (4, 4)]
    expect [2, 3, 4].map(number => outline_of(ann, number))
      == ["Field 1 stack: suspect R1", "Field 1, stars: suspect R2", "Standards: clear"]

    pages = [2, 3, 4].map(number => ann.send(Server.results.page(ResultNumber(number))))
    expect pages.all(page => page.summary.is_mine and page.summary.kind is :other)
    expect pages[1].steps == ["Stack", "Astrometry"] and "{pages[1].summary.version}" == "2.10.0"
    expect pages[1].chains.map(
      it => (Int(it.defect.number), Int(it.source.number), it.derived.map(link => Int(link.number)))
    ) == [(1, 1, [2, 3])]

    wait(1m)
    expect ["ann", "bo"].all(name => since.outgoing_calls("MAIL {name}@example.com").is_empty())
  })
}

const rerun_sheet = """
  replaces,title,version,steps
  ,Mosaic,2.6.0,Stack
  R2,,2.6.0,Stack
  """

test "only its author can replace a result, and a refused sheet saves no row" with scenarios {
  play(() => {
    (ann, bo, mo) = imported_field()
    for other in [bo, mo, signed_in("admin")] {
      expect import_sheet(other, rerun_sheet) fails e
        and e.message == "Nothing was saved, since the sheet has 1 mistake."
    }

    expect import_sheet(anonymous(), field_sheet) fails e and e.kind is :signed_out
    expect count_results(ann) == 4
    expect import_sheet(ann, rerun_sheet) == [(2, 5), (3, 6)]
    expect outline_of(ann, 3) == "Field 1, stars: suspect R2"
  })
}

test "sheets that are sent at once don't mix their rows, or replace a result twice" with scenarios {
  play(() => {
    (ann, bo, _) = imported_field()
    simulate(only: [], () => {
      sent = [(ann, rerun_sheet), (bo, field_sheet), (ann, rerun_sheet)]
      saved = tasks.map_index(3, at => import_sheet(sent[at].0, sent[at].1) catch _ { [] })
      expect (saved[0] + saved[2]).size == 2 and count_results(ann) == 9

      first = saved[1][0].1
      expect saved[1] == [(2, first), (3, first + 1), (4, first + 2)]
      expect outline_of(bo, first + 1) == "Field 1, stars: suspect R{first}"
    })
  })
}

test "a sheet is saved whole and once, even if the server crashes or its disk fails"
    with scenarios {
  play(() => {
    (ann, _, _) = imported_field()
    same_call = ann.with_header("idempotency-key", "sheet")
    _ = simulate(() => same_call.post_call(Server.imports.confirm(rerun_sheet)))
    expect (count_results(ann), outline_of(ann, 2)) is (4, "Field 1 stack: suspect R1")
      | (6, "Field 1 stack: replaced R1")

    expect import_sheet(same_call, rerun_sheet) == [(2, 5), (3, 6)]
    kill()
    start([])
    expect count_results(ann) == 6
  })
}

// Adds random rows to the register by the forms' own mutations, and returns them as a sheet.
fn record_one_by_one(edit db: State, edit tx: Tx, seed: u32) -> Text {
  (ann, count) = (fake_user("ann"), db.results.size())
  var rng = random.new(seed), sheet = "label,replaces,title,kind,location,version,steps,inputs"
  for next in count + 1..=count + 1 + rng.below(6) {
    (major, step, kind) = (rng.below(4), rng.below(3), Kind.all[rng.below(Kind.all.size)])
    inputs =
      Set.of(List.filled_by(min(next - 1, rng.below(4)), _ => 1 + rng.below(next - 1))).keys()
    entry = Entry {
      details: Details { title: "T{next}", kind, location: "/{next}", description: "" },
      recipe: made_with("{major}", [StepNumber(step)], inputs),
    }

    var replaces = ""
    if db.results.get(ResultNumber(rng.below(count + 1))) is some(previous)
        and previous.author_id == "ann"
        and previous.fate is not :replaced(_) {
      _ = recording.replace(ann, edit db, edit tx, previous.number, entry)
      replaces = "R{previous.number}"
    } else {
      _ = recording.record(ann, edit db, edit tx, entry)
    }

    names = inputs.map(input => if input <= count { "R{input}" } else { "row{input}" }).join(";")
    sheet.add("\nrow{next},{replaces},T{next},{kind.label},/{next},{major}.0.0,Step {step},{names}")
  }

  sheet
}

test "an import leaves the register just as recording its rows one by one would" (seed: u32) {
  before = generated(seed)
  var by_forms = copy before, by_sheet = copy before, tx = fake_tx("ann", Moment.epoch() + 1h, 0)
  sheet = record_one_by_one(edit by_forms, edit tx, seed)
  _ = confirm(fake_user("ann"), edit by_sheet, edit tx, sheet)
  expect by_sheet.results.all().values() == by_forms.results.all().values()

  saved_state.run_rules(before, by_sheet, edit tx)
  expect tx.broken_rule is none
}
