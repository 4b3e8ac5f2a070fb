// The figures here are README.md's. That the screens open at them is in slow/full_register.py.
import calls { Seen }
import tasks
import test_tabs { css }
import server/scenarios { TestClient }
import ./helpers {
  collaboration, correcting, entry, flat_fielding, page_of, post, recipe, record, report, retire,
  saved_defect, saved_result, stacking, titled,
}
import ./main { play }
import ./records {
  Amendment, Correction, DefectNumber, Details, Recipe, ResultNumber, Step, StepNumber,
}
import ./steps { Wording }
import ./imports
import ./recording
import ./defects

fn naming(inputs: Size, steps: Size = 1) -> Recipe {
  Recipe {
    ..recipe("2.0", stacking),
    steps: List.filled_by(steps, i => StepNumber(i + 1)),
    inputs: List.filled_by(inputs, i => ResultNumber(i + 1)),
  }
}

// Their numbers are high enough for any inputs.
fn add_results(
  edit db: State,
  count: Int,
  made_by: Recipe = naming(0),
  details: Details = titled("x"),
  history: List<Correction> = [],
) {
  for _ in 0..count {
    saved =
      saved_result(1_000_000 + db.results.size(), made_by, details: details, corrections: history)
    db.results.insert(saved.number, saved)
  }
}

fn add_defects(edit db: State, count: Int, is_withdrawn: Bool = false, changes: Size = 0) {
  for _ in 0..count {
    db.defects.insert(DefectNumber(db.defects.size() + 1), Defect {
      ..saved_defect(report("Bug", stacking, "1.0", "")),
      is_withdrawn,
      amendments: List.filled(changes, Amendment {
        change: :reinstated,
        made_by: "mo",
        made_at: Moment.epoch(),
      }),
    })
  }
}

fn corrected(count: Size, was: Recipe = naming(0), reason: Str = "x") -> List<Correction> {
  List.filled(count, Correction { was, reason, made_at: Moment.epoch() })
}

// Returns a register that's `extra` over this limit, and within the others.
fn filled(measure: Measure, extra: Size) -> State {
  var db = State {}
  match measure {
    :members => for id in 0..10_000 + extra { db.names.insert("{id}", "Member") }
    :steps => for number in 1..=1_000 + extra {
      db.steps.insert(StepNumber(number), Step { name: "Step", purpose: "" })
    }
    :defects => add_defects(edit db, 1_000 + extra, is_withdrawn: true)
    :results => add_results(edit db, 100_000 + extra)
    :steps_used => {
      add_results(
        edit db,
        10,
        naming(0, steps: 1_000),
        history: corrected(99, naming(0, steps: 1_000)),
      )
      add_results(edit db, extra)
    }
    :inputs => {
      add_results(edit db, 200, naming(20_000), history: corrected(1, naming(20_000)))
      add_results(edit db, 1, naming(extra))
    }
    :text_bytes => {
      long = Details {
        ..titled("𝕨".repeat(100)),
        location: "é".repeat(300),
        description: "𝕨".repeat(2_000),
      }

      add_results(edit db, 10_000, details: long, history: corrected(1, reason: "𝕨".repeat(250)))
      add_results(edit db, extra)
    }
    :result_pairs => {
      add_defects(edit db, 800)
      add_defects(edit db, 200, is_withdrawn: true)
      add_results(edit db, 12_500 + extra)
    }
    :input_pairs => {
      add_defects(edit db, 500)
      add_results(edit db, 100, naming(10_000))
      add_results(edit db, 1, naming(extra))
    }
    :inputs_of_one => add_results(edit db, 1, naming(20_000 + extra))
    :history_of_one => {
      add_results(edit db, 1, history: corrected(100 + extra))
      add_defects(edit db, 1, changes: 100)
    }
  }

  db
}

test "a register can reach each limit, and not pass it" {
  set_time_limit(5m)
  measure = Measure.all[each(0..Measure.all.size)]
  expect overfilled(State {}, filled(measure, 0)) is none
  expect overfilled(State {}, filled(measure, 1)) == measure
}

test "a register that's already over a limit can't go further over" {
  set_time_limit(5m)
  measure = Measure.all[each(0..Measure.all.size)]
  over = filled(measure, 1)
  expect overfilled(over, over) is none and overfilled(over, filled(measure, 2)) == measure
}

test "a register that's already over a limit can have a result retired and a defect withdrawn" {
  set_time_limit(5m)
  var before = filled(Measure.all[each(0..Measure.all.size)], 1)
  add_results(edit before, 1)
  add_defects(edit before, 1, changes: 100)
  var after = copy before
  _ = after.results.update(ResultNumber(1_000_000), saved => { saved.fate = :retired })
  expect overfilled(before, after) is none
  _ = after.defects.update(DefectNumber(after.defects.size()), saved => {
    saved.is_withdrawn = true
    saved.amendments.push(Amendment {
      change: :withdrawn("A bad night"),
      made_by: "mo",
      made_at: Moment.epoch(),
    })
  })

  expect overfilled(before, after) is none
}

// ## Through the server

const too_many_steps = "The register is full. Its results can name up to 1,000,000 steps in all."

fn sheet_of(count: Size, steps: Size) -> Text {
  names = List.filled_by(steps, i => "S{i}").join(";")
  "title,version,steps\n" + "Stack,2.0.0,{names}\n".repeat(count)
}

// The register has room for just one more result, with one step.
fn nearly_full() -> (TestClient, TestClient, TestClient) {
  (ann, bo, mo) = collaboration()
  post(mo, "Bad gain", flat_fielding, "1.0", "1.1")
  for i in 0..100 {
    _ = mo.send(Server.steps.add(Wording { name: "S{i}", purpose: "" }))
  }

  for _ in 0..99 { _ = ann.send(Server.imports.confirm(sheet_of(101, 100))) }
  _ = ann.send(Server.imports.confirm(sheet_of(1, 99)))
  (ann, bo, mo)
}

test "a full register refuses more, keeps what was typed, and can still be read and tidied"
    with scenarios, test_tabs {
  set_time_limit(10m)
  play(() => {
    (ann, bo, mo) = nearly_full()
    expect ann.send(Server.imports.confirm(sheet_of(2, 1))) fails e and e.message == too_many_steps
    importing = ann.open_tab("/import")
    importing.paste("Your sheet", sheet_of(2, 1))
    importing.click("Preview")
    expect importing.texts(css("#mistakes li")) == ["Whole sheet: {too_many_steps}"]
    expect importing.value("Your sheet") == sheet_of(2, 1)
    importing.close()

    // Of three who try for the last place at once, one gets it.
    (members, last) = ([copy ann, copy bo, copy mo], entry("Last", recipe("2.0", stacking)))
    replies = tasks.map_index(3, i => members[i].post_call(Server.recording.record(last)))
    expect replies.count(reply => reply.status() == 200) == 1

    tab = ann.open_tab("/record")
    tab.type("Title", "One too many")
    tab.type("Software version", "2")
    tab.click("Stack")
    tab.click("Record result")
    expect tab.is_visible(too_many_steps) and tab.value("Title") == "One too many"
    expect page_of(ann, 10_002) fails e and e.kind is :not_found

    retire(ann, 2, :clear)
    mo.send(Server.defects.withdraw(DefectNumber(1), Seen.of(0), "A false alarm"))
  })
}

const too_long = "The register is full for this record. Its history can have up to 100 changes."

test "a correction that doesn't fit is refused, and keeps what she typed"
    with scenarios, test_tabs {
  play(() => {
    (ann, _, _) = collaboration()
    record(ann, "Stack", recipe("1.0", stacking))
    for done in 0..100 {
      ann.send(correcting(1, recipe("2.{done}", stacking), revision: done))
    }

    tab = ann.open_tab("/results/1/correct")
    tab.type("Software version", "3")
    tab.type("Reason", "One more typo")
    tab.click("Save correction")
    expect tab.is_visible(too_long) and tab.value("Reason") == "One more typo"
    expect page_of(ann, 1).corrections.size == 100
  })
}

test "a defect whose history is full can still be withdrawn" with scenarios {
  play(() => {
    (_, _, mo) = collaboration()
    post(mo, "Bad gain", flat_fielding, "1.0", "1.1")
    for done in 0..=100 by 2 {
      mo.send(Server.defects.withdraw(DefectNumber(1), Seen.of(done), "A false alarm"))
      reinstating = Server.defects.reinstate(DefectNumber(1), Seen.of(done + 1))
      if done < 100 {
        mo.send(reinstating)
      } else {
        expect mo.send(reinstating) fails e and e.message == too_long
      }
    }
  })
}
