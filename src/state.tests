// These tests break each rule in `State.rules` on purpose. The mutations never do, so nothing else
// would notice if a rule were weakened or removed.
import ./helpers { recipe, report, saved_defect, saved_result, stacking }
import ./records { Amendment, Change, Correction, Fate, Recipe }

const maintainer = Role.maintainer.rank()

// Ann has R1, which she has replaced by R2, and R3, which she has corrected. Mo has posted D1, and
// D3, which he withdrew.
fn sample_state() -> State {
  var sample = State {}
  sample.steps.insert(stacking, Step { name: "Stack", purpose: "" })
  put_result(edit sample, 1, "ann", fate: :replaced(ResultNumber(2)))
  put_result(edit sample, 2, "ann")
  put_result(edit sample, 3, "ann", corrections: [corrected_from("1.9")])
  sample.defects.insert(DefectNumber(1), sample_defect())
  sample.defects.insert(DefectNumber(3), withdrawn_defect())
  sample.notes.insert(("ann", ResultNumber(1)), Private("ann", "Job 7"))
  sample
}

fn sample_defect() -> Defect { saved_defect(report("Bug", stacking, "2.0", "")) }

fn line_of(change: Change) -> Amendment {
  Amendment { change, made_by: "mo", made_at: Moment.epoch() }
}

fn withdrawn_defect() -> Defect {
  Defect { ..sample_defect(), is_withdrawn: true, amendments: [line_of(:withdrawn("A bad night"))] }
}

fn corrected_from(software: Str) -> Correction {
  Correction { was: recipe(software, stacking), reason: "A typo", made_at: Moment.epoch() }
}

fn put_result(
  edit db: State,
  at: Int,
  author_id: Str,
  made_by: Recipe = recipe("2.0", stacking),
  fate: Fate = :in_use,
  corrections: List<Correction> = [],
) {
  db.results.put(
    ResultNumber(at),
    saved_result(at, made_by, author_id, fate: fate, corrections: corrections),
  )
}

// Returns whether the rules let `user_id` make this edit to the sample.
fn is_allowed(user_id: Str, role: Int = 0, make_edit: fn(edit State)) -> Bool {
  before = sample_state()
  var after = copy before, tx = saved_state.fake_tx(user_id, Moment.epoch(), role)
  make_edit(edit after)
  saved_state.run_rules(before, after, edit tx)
  tx.broken_rule is none
}

test "only a maintainer can set someone else's name" {
  expect is_allowed("ann", db => db.names.put("ann", "Ann"))
  expect not is_allowed("bo", db => db.names.put("ann", "Ann"))
  expect is_allowed("mo", maintainer, db => db.names.put("ann", "Ann"))
}

test "no change takes the register over a limit" {
  count = each(1_000, 1_001)
  expect (count == 1_000) == is_allowed("mo", maintainer, db => {
    for number in 1..=count {
      db.steps.put(StepNumber(number), Step { name: "Step", purpose: "" })
    }
  })
}

test "only a maintainer can list a step, and nobody can delete one" {
  (number, step) = (StepNumber(each(1, 2)), Step { name: "Deblending", purpose: "" })
  expect is_allowed("mo", maintainer, db => db.steps.put(number, step))
  expect not is_allowed("ann", db => db.steps.put(number, step))
  expect not is_allowed("mo", maintainer, db => db.steps.remove(stacking))
}

fn replace_r2(edit db: State, author_id: Str) {
  put_result(edit db, 4, author_id)
  put_result(edit db, 2, "ann", fate: :replaced(ResultNumber(4)))
}

test "only its author can record, change or replace a result" {
  expect is_allowed("ann", db => replace_r2(edit db, "ann"))
  expect not is_allowed("mo", Role.admin.rank(), db => replace_r2(edit db, each("ann", "mo")))
  expect not is_allowed("bo", db => put_result(edit db, 4, "ann"))
  expect not is_allowed(each("ann", "bo"), db => put_result(edit db, 2, "bo"))
}

test "a result is never deleted, and how it was made never changes off the record" {
  expect not is_allowed("ann", db => db.results.remove(ResultNumber(3)))
  expect not is_allowed("ann", db => put_result(edit db, 2, "ann", recipe("2.1", stacking)))
  expect not is_allowed("ann", db => put_result(edit db, 2, "ann", recipe("2.0", stacking, [1])))
}

fn may_save_r3(user_id: Str, software: Str, history: List<Correction>) -> Bool {
  is_allowed(user_id, Role.admin.rank(), db => {
    put_result(edit db, 3, "ann", recipe(software, stacking), corrections: history)
  })
}

test "only its author can correct a result, which adds one true line and rewrites none" {
  (first, second) = (corrected_from("1.9"), corrected_from("2.0"))
  history: List<Correction> = each(
    [],
    [first],
    [second],
    [first, second],
    [first, first],
    [second, second],
    [first, second, second],
    [Correction { ..first, reason: "Another reason" }],
    [Correction { ..first, reason: "Another reason" }, second],
    [first, Correction { ..second, made_at: Moment.epoch() + 1h }],
  )
  expect may_save_r3("ann", "2.0", history) == (history == [first])
  expect may_save_r3("ann", "2.1", history) == (history == [first, second])
  expect not may_save_r3("mo", "2.1", history)
}

test "a result is recorded with no past" {
  past = [corrected_from("1.9")]
  expect not is_allowed("bo", db => put_result(edit db, 4, "bo", corrections: past))
}

test "a new result gets the next number, and only listed steps" {
  expect is_allowed("bo", db => put_result(edit db, 4, "bo", recipe("2.0", stacking, [1])))
  expect not is_allowed("bo", db => put_result(edit db, 5, "bo"))
  expect not is_allowed("bo", db => put_result(edit db, 4, "bo", recipe("2.0", StepNumber(9))))
}

test "results that are added together get the next numbers, with no gap" {
  (one, other) = (each(0, 4, 5, 6), each(0, 4, 5, 6))
  expect is_allowed("bo", db => {
    put_result(edit db, one, "bo")
    put_result(edit db, other, "bo")
  }) == (min(one, other) == 4 and max(one, other) <= 5)
}

test "a result is replaced by a new one, once and for good" {
  expect not is_allowed(
    "ann",
    db => put_result(edit db, 2, "ann", fate: :replaced(ResultNumber(each(2, 3, 4)))),
  )
  expect not is_allowed("ann", db => {
    put_result(edit db, 4, "ann")
    put_result(edit db, 1, "ann", fate: each(:in_use, :retired, :replaced(ResultNumber(4))))
  })
}

test "only a maintainer can post or change a defect, and nobody can delete one" {
  (number, reworded) = (
    DefectNumber(each(1, 2)),
    Defect { ..sample_defect(), report: report("Bad weights", stacking, "2.0", "") },
  )
  expect is_allowed("mo", maintainer, db => db.defects.put(number, reworded))
  expect not is_allowed("ann", db => db.defects.put(number, reworded))
  expect not is_allowed("mo", maintainer, db => db.defects.remove(DefectNumber(1)))
}

test "a change to what a defect reaches adds to its history" {
  narrowed = Defect { ..sample_defect(), report: report("Bug", stacking, "2.0", "2.1") }
  unrecorded = each(narrowed, Defect { ..sample_defect(), is_withdrawn: true })
  expect not is_allowed("mo", maintainer, db => db.defects.put(DefectNumber(1), unrecorded))
}

// Whether Mo may save this defect under this number, once these lines are added to its history.
fn may_save(number: Int, defect: Defect, added: [Amendment]) -> Bool {
  saved = Defect { ..defect, amendments: defect.amendments + added }
  is_allowed("mo", maintainer, db => db.defects.put(DefectNumber(number), saved))
}

test "a defect's history is never rewritten, even by a change that adds to it" {
  was = withdrawn_defect()
  line = was.amendments[0]
  rewritten = each(
    Defect { ..was, amendments: [] },
    Defect { ..was, amendments: [line_of(:withdrawn("Another reason"))] },
    Defect { ..was, amendments: [Amendment { ..line, made_by: "ann" }] },
    Defect { ..was, amendments: [Amendment { ..line, made_at: Moment.epoch() + 1h }] },
    Defect { ..was, posted_by: "ann" },
    Defect { ..was, posted_at: Moment.epoch() + 1h },
  )
  expect may_save(3, Defect { ..was, is_withdrawn: false }, [line_of(:reinstated)])
  expect not may_save(3, rewritten, [])
  expect not may_save(3, Defect { ..rewritten, is_withdrawn: false }, [line_of(:reinstated)])
}

test "a new line of history says just what changed, who changed it and when" {
  posted = sample_defect()
  narrowed = Defect { ..posted, report: report("Bug", stacking, "2.0", "2.1") }
  (revision, withdrawal) = (line_of(:revised(posted.report.fault)), line_of(:withdrawn("No")))
  added: List<Amendment> = each(
    [],
    [revision],
    [withdrawal],
    [line_of(:reinstated)],
    [revision, revision],
    [line_of(:revised(narrowed.report.fault))],
    [Amendment { ..revision, made_by: "ann" }],
    [Amendment { ..revision, made_at: Moment.epoch() + 1h }],
  )
  expect may_save(1, posted, added) == added.is_empty()
  expect may_save(1, narrowed, added) == (added == [revision])
  expect may_save(1, Defect { ..posted, is_withdrawn: true }, added) == (added == [withdrawal])
  expect not may_save(1, Defect { ..narrowed, is_withdrawn: true }, added)

  reinstated = Defect { ..withdrawn_defect(), is_withdrawn: false }
  expect may_save(3, reinstated, added) == (added == [line_of(:reinstated)])
  expect not may_save(3, Defect { ..reinstated, report: narrowed.report }, added)
}

test "a defect's step is on the list" {
  unlisted = Defect { ..sample_defect(), report: report("Bug", StepNumber(9), "2.0", "") }
  expect not may_save(2, unlisted, [])
  expect not may_save(1, unlisted, [line_of(:revised(sample_defect().report.fault))])
}

test "a defect is posted in its poster's name, with no past" {
  posted = sample_defect()
  forged = each(
    Defect { ..posted, posted_by: "ann" },
    Defect { ..posted, posted_at: Moment.epoch() + 1h },
    Defect { ..posted, is_withdrawn: true },
    Defect { ..posted, amendments: [line_of(:reinstated)] },
  )
  expect may_save(2, posted, []) and not may_save(2, forged, [])
}

test "only its owner can write or remove a note" {
  anns = ("ann", ResultNumber(1))
  expect is_allowed("ann", db => db.notes.put(anns, Private("ann", "Mine")))
  expect not is_allowed("ann", db => db.notes.put(anns, Private("bo", "Shared")))
  expect not is_allowed(
    "mo",
    maintainer,
    db => db.notes.put(anns, Private(each("ann", "mo"), "Forged")),
  )
  expect not is_allowed("mo", maintainer, db => db.notes.remove(anns))
}
