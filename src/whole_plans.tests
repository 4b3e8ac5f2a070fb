// Compares each member's whole plan with a slow model, on registers that three members have built
// together. The model is written from NOTES.md, and shares no code with the planner.
import random
import server/backend { fake_user }
import server/saved_state { fake_tx }
import ../share/versions { Version }
import ./helpers { put_next, report, saved_defect, stacking }
import ./records { Defect, DefectNumber, Recipe, Result, ResultNumber, Step, StepNumber }
import ./imports
import ./planner { Readiness }
import ./recording
import ./rerun_cards { Rerun }
import ./rerun_sheet { as_advised, rows_of }
import ./reruns { Tally }
import ./state { State }
import ./summaries { ResultSummary }

// ## Generated registers
// These come from a seed, since drawn lists seldom have a replacement that's built on a user of the
// result that it replaces, and it takes one to make a loop.

const members: List<Text> = ["ann", "bo", "cy"]
const step_count = 3
const version_count = 4

pub fn generated(seed: u32) -> State {
  var db = State {}, rng = random.new(seed)
  for member in members { db.names.put(member, member) }
  for step in 0..step_count {
    db.steps.put(StepNumber(step), Step { name: "Step {step}", purpose: "" })
  }

  for number in 1..=3 {
    first = rng.below(version_count)
    fixed_in = if rng.below(5) == 0 { "" } else { "{first + 1 + rng.below(2)}" }
    db.defects.put(DefectNumber(number), Defect {
      ..saved_defect(report("Bug", StepNumber(rng.below(step_count)), "{first}", fixed_in)),
      is_withdrawn: rng.below(6) == 0,
    })
  }

  for count in 0..rng.below(16) {
    picks = List.filled_by(min(count, rng.below(4)), _ => ResultNumber(1 + rng.below(count)))
    made_by = Recipe {
      version: Version { major: u32(rng.below(version_count)) },
      steps: Set.of(List.filled_by(2, _ => StepNumber(rng.below(step_count)))).keys(),
      inputs: Set.of(picks).keys(),
    }

    match (rng.below(8), db.results.get(ResultNumber(rng.below(count + 1)))) {
      (0..=3, some(earlier)) if earlier.fate is not :replaced(_) =>
        replace(edit db, earlier, made_by)
      (4, some(earlier)) if earlier.fate is :in_use => {
        db.results.put(earlier.number, Result { ..earlier, fate: :retired })
        put_next(edit db, made_by, earlier.author_id)
      }
      else => put_next(edit db, made_by, members[rng.below(members.size)])
    }
  }

  db
}

fn replace(edit db: State, previous: Result, recipe: Recipe) {
  put_next(edit db, recipe, previous.author_id)
  replacement = ResultNumber(db.results.size())
  db.results.put(previous.number, Result { ..previous, fate: :replaced(replacement) })
}

// ## The model

fn saved(db: State, number: ResultNumber) -> Result {
  db.results.get(number) else panic("there's no such result")
}

fn is_faulty(db: State, steps: [StepNumber], version: Version) -> Bool {
  db.defects.all().values().any(defect => {
    fault = defect.report.fault
    not defect.is_withdrawn
      and steps.has(fault.step)
      and fault.versions.first <= version
      and (fault.versions.fixed_in is not some(fix) or version < fix)
  })
}

fn is_suspect(db: State, number: ResultNumber) -> Bool {
  recipe = saved(db, number).recipe
  is_faulty(db, recipe.steps, recipe.version) or recipe.inputs.any(input => is_suspect(db, input))
}

fn is_rerun(db: State, number: ResultNumber) -> Bool {
  saved(db, number).fate is :in_use and is_suspect(db, number)
}

fn newest(db: State, number: ResultNumber) -> ResultNumber {
  if saved(db, number).fate is :replaced(by) { newest(db, by) } else { number }
}

fn new_input(db: State, number: ResultNumber, used: ResultNumber) -> ResultNumber {
  if newest(db, used) == number { used } else { newest(db, used) }
}

fn new_inputs(db: State, number: ResultNumber) -> List<ResultNumber> {
  saved(db, number).recipe.inputs.map(used => new_input(db, number, used))
}

fn line_from(db: State, number: ResultNumber) -> List<ResultNumber> {
  if saved(db, number).fate is :replaced(by) { [number] + line_from(db, by) } else { [number] }
}

// These results and all that they lead to, in the order of their numbers.
fn closure(
  starts: [ResultNumber],
  next: fn(ResultNumber) -> List<ResultNumber>,
) -> List<ResultNumber> {
  var found = Set.of(starts).keys()
  loop {
    more = Set.of(found + found.flat_map(number => next(number))).keys()
    if more.size == found.size { return found.sorted() }
    found = more
  }
}

fn needs(db: State, number: ResultNumber) -> List<ResultNumber> {
  new_inputs(db, number).filter(input => is_rerun(db, input))
}

// Where two reruns need each other, the older isn't held back for the newer.
fn held_back_by(db: State, number: ResultNumber) -> List<ResultNumber> {
  needs(db, number)
    .filter(input => input < number or not closure([input], it => needs(db, it)).has(number))
}

fn waits_for(db: State, number: ResultNumber) -> List<ResultNumber> {
  needs(db, number).filter(input => round(db, input) < round(db, number))
}

fn stand_in(db: State, number: ResultNumber, used: ResultNumber) -> ResultNumber? {
  input = new_input(db, number, used)
  if not is_suspect(db, input) or waits_for(db, number).has(input) { return none }
  line_from(db, used).filter(it => not is_suspect(db, it)).last()
}

fn given_inputs(db: State, number: ResultNumber) -> List<ResultNumber> {
  saved(db, number).recipe.inputs
    .map(used => stand_in(db, number, used) else new_input(db, number, used))
}

fn dead_ends(db: State, number: ResultNumber) -> List<ResultNumber> {
  given_inputs(db, number)
    .filter(input => is_suspect(db, input) and not waits_for(db, number).has(input))
}

fn round(db: State, number: ResultNumber) -> Int {
  1 + (held_back_by(db, number).map(input => round(db, input)).max() else 0)
}

// No generated range has its fix after the last version that this tries.
fn safe_version(db: State, number: ResultNumber) -> Version? {
  recipe = saved(db, number).recipe
  tried = List.filled_by(version_count + 2, major => Version { major: u32(major) })
  tried.first_where(
    version => recipe.version <= version and not is_faulty(db, recipe.steps, version)
  )
}

fn readiness(db: State, number: ResultNumber) -> Readiness {
  if safe_version(db, number) is none or not dead_ends(db, number).is_empty() { return :blocked }
  if given_inputs(db, number).any(input => is_suspect(db, input)) { :waiting } else { :ready }
}

// The rows of her downloaded sheet.
fn sheet_of(db: State, member: Str) -> List<ResultNumber> {
  can_do = db.results.all().keys().filter(number => {
    is_rerun(db, number)
      and readiness(db, number) is not :blocked
      and saved(db, number).author_id == member
  })

  can_do
    .filter(number => closure([number], it => waits_for(db, it)).all(it => can_do.has(it)))
    .sorted_by(number => (round(db, number), Int(readiness(db, number))))
}

// ## The tests

fn reruns_of(db: State, member: Str) -> List<Rerun> { reruns.plan(fake_user(member), db).reruns }

fn numbers_of(shown: [ResultSummary]) -> Set<ResultNumber> { Set.of(shown.map(it => it.number)) }

test "a plan has her own reruns and all that they wait for, round by round" (seed: u32) {
  db = generated(seed)
  for member in members {
    hers = db.results.all().keys().filter(number => saved(db, number).author_id == member)
    own = hers.filter(number => is_rerun(db, number))
    expected = closure(own, number => waits_for(db, number))
      .sorted_by(number => (round(db, number), not own.has(number), Int(readiness(db, number))))
    plan = reruns.plan(fake_user(member), db)
    expect plan.reruns.map(rerun => rerun.summary.number) == expected
    expect plan.tally == Tally {
      ready: own.count(number => readiness(db, number) is :ready),
      waiting: own.count(number => readiness(db, number) is :waiting),
      blocked: own.count(number => readiness(db, number) is :blocked),
      clear: hers.count(number => saved(db, number).fate is :in_use and not is_suspect(db, number)),
    }
  }
}

fn check_each_rerun(db: State) {
  for member in members {
    for rerun in reruns_of(db, member) {
      number = rerun.summary.number
      expect (rerun.round, rerun.readiness) == (round(db, number), readiness(db, number))
      expect rerun.version.safe == safe_version(db, number)
      expect numbers_of(rerun.waits_for.first) == Set.of(waits_for(db, number))
      expect numbers_of(rerun.dead_ends.first) == Set.of(dead_ends(db, number))

      stand_ins = saved(db, number).recipe.inputs
        .filter_map(used => some((try stand_in(db, number, used), new_input(db, number, used))))
      expect rerun.stand_ins.first.map(it => (it.clear.number, it.suspect.number))
        == Set.of(stand_ins).keys()

      form = recording.replacement_start(fake_user(saved(db, number).author_id), db, number)
      expect form.inputs == Set.of(given_inputs(db, number)).keys()
      expect form.stand_ins.map(it => (it.clear.number, it.suspect.number))
        == Set.of(stand_ins).keys()

      swaps = saved(db, number).recipe.inputs
        .filter(input => newest(db, input) != input and not is_suspect(db, newest(db, input)))
      expect rerun.replaced_inputs.first.map(input => (input.used.number, input.newest?.number))
        == swaps.map(input => (input, some(newest(db, input))))

      expect rerun.waits_for.count == Set.of(waits_for(db, number)).size
      expect rerun.dead_ends.count == Set.of(dead_ends(db, number)).size
      expect (rerun.stand_ins.count, rerun.replaced_inputs.count)
        == (Set.of(stand_ins).size, swaps.size)

      held_up = db.results.all().values().filter(other => {
        other.author_id != member
          and is_rerun(db, other.number)
          and waits_for(db, other.number).has(number)
      })

      expect Set.of(rerun.awaited_by) == Set.of(held_up.map(other => other.author_id))
    }
  }
}

test "each rerun has the model's round, readiness and advice" (seed: u32) {
  check_each_rerun(generated(seed))
}

// R3 needs R6, which needs R7, which needs R3. Generated registers very seldom have this shape.
test "in a loop, an older rerun does wait for a newer one that comes first anyway" {
  var db = State {}
  db.names.put("ann", "ann")
  db.steps.put(stacking, Step { name: "Stack", purpose: "" })
  db.defects.put(DefectNumber(1), saved_defect(report("Bug", stacking, "1", "2")))

  first_inputs: List<List<Int>> = [[], [], [1], [], [4]]
  for inputs in first_inputs { put_next(edit db, helpers.recipe("1", stacking, inputs)) }

  replace(edit db, saved(db, ResultNumber(1)), helpers.recipe("1", stacking, [2, 5]))
  replace(edit db, saved(db, ResultNumber(2)), helpers.recipe("1", stacking, [3]))

  expect reruns_of(db, "ann").map(it => "{it.round} R{it.summary.number} {it.readiness.name}")
    == ["1 R4 ready", "1 R3 blocked", "2 R5 waiting", "2 R7 waiting", "3 R6 waiting"]
  check_each_rerun(db)
}

// The harm, with no use of the model's order: nobody who follows her plan has to rerun twice.
fn check_working_through(seed: u32) {
  var db = generated(seed), stuck = Set<ResultNumber>()
  own = members.flat_map(member => reruns_of(db, member).filter(rerun => rerun.summary.is_mine))
  for rerun in own.sorted_by(it => it.round) {
    if rerun.readiness is :blocked or rerun.waits_for.first.any(input => stuck.has(input.number)) {
      stuck.add(rerun.summary.number)
      continue
    }

    previous = saved(db, rerun.summary.number)
    form = recording.replacement_start(fake_user(previous.author_id), db, previous.number)
    version = rerun.version.safe else panic("a rerun that isn't blocked has a version")

    // She keeps the stand-ins that her card gave her. If another rerun has opened their loop since,
    // the form has gone back to the suspect input, which she could now wait for.
    inputs = form.inputs.map(
      input => rerun.stand_ins.first.first_where(it => it.suspect.number == input)?.clear.number
        else input
    )
    replace(edit db, previous, Recipe { version, steps: form.steps, inputs })
    expect not is_suspect(db, newest(db, previous.number))
  }
}

test "members who work through their plans, as the form suggests, get clear results" (seed: u32) {
  check_working_through(seed)
}

test "so do those whose loop is opened by another rerun of their round" {
  check_working_through(196615)
}

test "the form for a result that needs no rerun has each input's newest replacement" (seed: u32) {
  db = generated(seed)
  for previous in db.results.all().values().filter(it => not is_rerun(db, it.number)) {
    form = recording.replacement_start(fake_user(previous.author_id), db, previous.number)
    expect form.inputs == Set.of(new_inputs(db, previous.number)).keys()
    expect form.stand_ins.is_empty()
  }
}

test "her sheet has the model's rows, inputs and advice" (seed: u32) {
  db = generated(seed)
  for member in members {
    expected = sheet_of(db, member).map(number => {
      inputs = Set.of(given_inputs(db, number))
        .keys()
        .map(input => if waits_for(db, number).has(input) { "new-R{input}" } else { "R{input}" })
      steps = saved(db, number).recipe.steps.map(step => "Step {step}")
      advised = safe_version(db, number) else panic("a rerun that isn't blocked has a version")
      "new-R{number}|R{number}|Result||{advised}|{steps.join("; ")}|{inputs.join("; ")}|"
    })

    expect rows_of(rerun_sheet.download(fake_user(member), db)) == expected
    expect reruns.plan(fake_user(member), db).in_sheet == expected.size
  }
}

// The harm, with no use of the model's rows.
test "a sheet that's imported with its advised versions makes only clear results, and clears none" (
  seed: u32,
) {
  (before, member) = (generated(seed), members[each(0..3)])
  sheet = rerun_sheet.download(fake_user(member), before)
  if rows_of(sheet).is_empty() { return }

  var db = copy before, tx = fake_tx(member, Moment.epoch(), 0)
  made = imports.confirm(fake_user(member), edit db, edit tx, as_advised(sheet))
  expect made.size == rows_of(sheet).size and made.all(it => not is_suspect(db, it.number))
  expect before.results.all().keys().all(it => is_suspect(db, it) == is_suspect(before, it))
}

// The card says to use that version "or later".
test "a rerun is warned of just the later versions that would leave it suspect" (seed: u32) {
  db = generated(seed)
  for rerun in members.flat_map(member => reruns_of(db, member)) {
    advised = rerun.version.safe else continue
    steps = saved(db, rerun.summary.number).recipe.steps
    for major in advised.major..version_count + 2 {
      later = Version { major }
      expect rerun.version.ahead.any(defect => defect.versions.has(later))
        == is_faulty(db, steps, later)
    }
  }
}

test "generated registers often have loops, stand-ins, newer inputs and colleagues to wait for" {
  var loops = 0, stand_ins = 0, newer = 0, colleagues = 0
  for seed in 0..200 {
    db = generated(u32(seed))
    for number in db.results.all().keys().filter(it => is_rerun(db, it)) {
      awaited = waits_for(db, number)
      loops += needs(db, number).size - awaited.size
      stand_ins += saved(db, number).recipe.inputs
        .count(used => stand_in(db, number, used) is not none)
      newer += awaited.count(input => input > number)
      colleagues += awaited.count(
        input => saved(db, input).author_id != saved(db, number).author_id
      )
    }
  }

  expect loops >= 20 and stand_ins >= 20 and newer >= 20 and colleagues >= 20
}
