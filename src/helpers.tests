// What the tests share. Results, steps and defects go by their numbers, which count from 1.
import calls { ExportCall, Seen }
import test_tabs { BrowserTab, css }
import server/scenarios { TestClient, wait }
import ../share/versions { range, version }
import ./account { joined, signed_in }
import ./corrections { CorrectionEntry }
import ./defects
import ./imports
import ./people { invited }
import ./recording { Entry }
import ./records {
  Correction, Defect, Details, Fate, Fault, Recipe, Report, Result, ResultNumber, StepNumber,
}
import ./results { ResultPage }
import ./retiring
import ./state { State }
import ./steps { Wording }
import ./summaries { Status }

// ## What a member sends

pub const flat_fielding = StepNumber(1)
pub const stacking = StepNumber(2)
pub const astrometry = StepNumber(3)

pub fn titled(title: Str) -> Details {
  Details { title, kind: :catalog, location: "", description: "" }
}

pub fn recipe(software: Str, step: StepNumber, inputs: [Int] = []) -> Recipe {
  made_with(software, [step], inputs)
}

pub fn made_with(software: Str, steps: [StepNumber], inputs: [Int] = []) -> Recipe {
  Recipe { version: version(software), steps, inputs: inputs.map(input => ResultNumber(input)) }
}

pub fn entry(title: Str, made_by: Recipe) -> Entry {
  Entry { details: titled(title), recipe: made_by }
}

pub fn record(author: TestClient, title: Str, made_by: Recipe) {
  _ = author.send(Server.recording.record(entry(title, made_by)))
}

pub fn replacing(number: Int, title: Str, made_by: Recipe) -> ExportCall<ResultNumber> {
  Server.recording.replace(ResultNumber(number), entry(title, made_by))
}

// `revision` is how many corrections the result has had.
pub fn correcting(
  number: Int,
  made_by: Recipe,
  revision: Int = 0,
  reason: Str = "A typo",
) -> ExportCall<()> {
  Server.corrections.correct(ResultNumber(number), CorrectionEntry {
    recipe: made_by,
    reason,
    revision,
  })
}

pub fn retire(author: TestClient, number: Int, seen: Status) {
  author.send(Server.retiring.confirm(ResultNumber(number), Seen.of(seen), :retire))
}

// `fixed_in` is "" if there's no fix.
pub fn report(title: Str, step: StepNumber, first: Str, fixed_in: Str) -> Report {
  Report { title, description: "", fault: Fault { step, versions: range(first, fixed_in) } }
}

pub fn post(maintainer: TestClient, title: Str, step: StepNumber, first: Str, fixed_in: Str) {
  _ = maintainer.send(Server.defects.post(report(title, step, first, fixed_in)))
}

// ## What she reads

pub fn page_of(member: TestClient, number: Int) -> ResultPage {
  member.send(Server.results.page(ResultNumber(number)))
}

pub fn status(member: TestClient, number: Int) -> Status { page_of(member, number).summary.status }

pub fn statuses(member: TestClient, numbers: [Int]) -> List<Status> {
  numbers.map(number => status(member, number))
}

// ## The forms

pub const inputs_field = "Earlier results that fed it"
pub const all_clear = "No known defect reaches this result."
pub const warning = "You can record this, but it will be suspect."

// For a while, this page won't hear of changes from elsewhere. Its own calls are answered as usual.
pub fn hold_back_news(tab: BrowserTab) {
  tab.set_network(:late_reply(1m), only: "/_calls/live")
  wait(30s)  // By then it has begun its next poll, which is the late one.
}

// ## Saved rows, for tests with no server

pub fn saved_result(
  number: Int,
  made_by: Recipe,
  author_id: Str = "ann",
  details: Details = titled("Result"),
  fate: Fate = :in_use,
  corrections: List<Correction> = [],
) -> Result {
  Result {
    number: ResultNumber(number),
    author_id,
    recorded_at: Moment.epoch(),
    details,
    recipe: made_by,
    fate,
    corrections,
  }
}

// Saves a result under the next number.
pub fn put_next(
  edit db: State,
  made_by: Recipe,
  author_id: Str = "ann",
  details: Details = titled("Result"),
  fate: Fate = :in_use,
) {
  next = saved_result(db.results.size() + 1, made_by, author_id, details, fate)
  db.results.insert(next.number, next)
}

pub fn saved_defect(posted: Report) -> Defect {
  Defect { report: posted, posted_by: "mo", posted_at: Moment.epoch() }
}

// ## Collaborations

// Lists the three steps, and returns two astronomers, Ann and Bo, and a maintainer, Mo.
pub fn collaboration() -> (TestClient, TestClient, TestClient) {
  (mo, _) = invited("mo", :maintainer)
  for name in ["Flat", "Stack", "Astrometry"] {
    _ = mo.send(Server.steps.add(Wording { name, purpose: "" }))
  }

  (joined("ann"), joined("bo"), mo)
}

// The collaboration, once Ann's flats (R1) have fed Bo's stack (R2), and that her catalog (R3).
// Only the flats were made with 2.0. Her standards (R4) have no inputs.
pub fn survey() -> (TestClient, TestClient, TestClient) {
  (ann, bo, mo) = collaboration()
  record(ann, "Flats", recipe("2.0", flat_fielding))
  record(bo, "Stack", recipe("2.1", stacking, [1]))
  record(ann, "Catalog", recipe("2.2", astrometry, [2]))
  record(ann, "Standards", recipe("2.1", astrometry))
  (ann, bo, mo)
}

pub const field_sheet = """
  Label,title,version,steps,inputs
  s1,Field 1 stack,2.4.0,Stack,R1
  c1,"Field 1, stars",2.10.0,astrometry; Stack,S1
  ,Standards,2.6.0,Astrometry,
  """

// The collaboration, once D1 has hit Bo's flats (R1).
pub fn bad_flats() -> (TestClient, TestClient, TestClient) {
  (ann, bo, mo) = collaboration()
  record(bo, "Flats", recipe("2.4", flat_fielding))
  post(mo, "Bad gain", flat_fielding, "2.4", "2.5")
  (ann, bo, mo)
}

// The same, once Ann has imported `field_sheet` as R2, R3 and R4.
pub fn imported_field() -> (TestClient, TestClient, TestClient) {
  (ann, bo, mo) = bad_flats()
  _ = ann.send(Server.imports.confirm(field_sheet))
  (ann, bo, mo)
}

// `bad_flats`, once Ann has built two fields on them. One is R2, R3 and R4, and the other is R5.
pub fn two_fields() -> (TestClient, TestClient, TestClient) {
  (ann, bo, mo) = bad_flats()
  record(ann, "North stack", recipe("2.4", stacking, [1]))
  record(ann, "North catalog", recipe("2.4", astrometry, [2]))
  record(ann, "North figure", recipe("2.4", stacking, [2, 3]))
  record(ann, "South stack", recipe("2.4", stacking, [1]))
  (ann, bo, mo)
}

// The collaboration, once Ann's flats (R1) have fed Bo's stack (R2), each made with this version.
pub fn flats_and_stack(flats_with: Str, stack_with: Str) -> (TestClient, TestClient, TestClient) {
  (ann, bo, mo) = collaboration()
  record(ann, "Flats", recipe(flats_with, flat_fielding))
  record(bo, "Stack", recipe(stack_with, stacking, [1]))
  (ann, bo, mo)
}

// The collaboration, once D1 has hit Bo's old flats (R1). Ann's new ones (R2) are clear.
pub fn one_suspect() -> (TestClient, TestClient, TestClient) {
  (ann, bo, mo) = collaboration()
  record(bo, "Old flats", recipe("1.0", flat_fielding))
  record(ann, "New flats", recipe("2.0", flat_fielding))
  post(mo, "Bad gain", flat_fielding, "1.0", "1.1")
  (ann, bo, mo)
}

// Whether a form warns of the suspect input in `one_suspect`.
pub fn warns_of_old_flats(tab: BrowserTab) -> Bool {
  tab.screen().contains("This input is suspect")
    and tab.texts(css(".forecast a")) == ["R1 Old flats"]
}
