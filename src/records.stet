// The rows that the register saves. A form shows the message that follows each `where`.
import ../share/kinds { Kind }
import ../share/versions { Version, VersionRange }

// ## Processing steps

pub type StepNumber = distinct Int

pub type StepName = Text
  where not it.is_blank() and it.char_count() <= 60, "Enter a name of up to 60 characters."

pub type StepPurpose = Text where it.char_count() <= 200, "Keep this to 200 characters."

pub data Step { name: StepName, purpose: StepPurpose }

// ## Results

// Results are numbered from 1 as they're recorded, and people know them as R1, R2 and so on.
pub type ResultNumber = distinct Int

pub type Title = Text
  where not it.is_blank() and it.char_count() <= 120, "Enter a title of up to 120 characters."

pub type Location = Text where it.char_count() <= 300, "Keep the location to 300 characters."
pub type Remarks = Text where it.char_count() <= 2_000, "Keep this to 2,000 characters."

// What a result is. Its author can edit this, since none of it bears on what's suspect.
pub data Details { title: Title, kind: Kind, location: Location, description: Remarks }

pub type StepsUsed = List<StepNumber> where 1 <= it.size, "Tick each step that you used."

// How a result was made. Only a correction changes this.
pub data Recipe { version: Version, steps: StepsUsed, inputs: List<ResultNumber> }

pub type Reason = Text
  where not it.is_blank() and it.char_count() <= 300, "Give a reason, in up to 300 characters."

// A line of a result's history, with what its recipe said until then. Its author made each.
pub data Correction { was: Recipe, reason: Reason, made_at: Moment }

// A retired result is one that its author no longer needs, and won't rerun.
pub type Fate = in_use | retired | replaced(by: ResultNumber)

// Each input has a lower number, so it exists, and a result can't be derived from itself.
pub data Result {
  number: ResultNumber,
  author_id: Text,
  recorded_at: Moment,
  details: Details,
  recipe: Recipe,
  fate: Fate = :in_use,
  corrections: List<Correction> = [],
} where every input in recipe.inputs { ResultNumber(1) <= input < number }

// ## Defects

// People know these as D1, D2 and so on.
pub type DefectNumber = distinct Int

// The part of the software that's wrong.
pub data Fault { step: StepNumber, versions: VersionRange }

// What a maintainer says about a defect.
pub data Report { title: Title, description: Remarks, fault: Fault }

// A change to which results a defect reaches. These can clear results, so each is on record.
pub type Change = revised(was: Fault) | withdrawn(reason: Reason) | reinstated

pub data Amendment { change: Change, made_by: Text, made_at: Moment }

pub data Defect {
  report: Report,
  posted_by: Text,
  posted_at: Moment,
  is_withdrawn: Bool = false,
  amendments: List<Amendment> = [],
}
