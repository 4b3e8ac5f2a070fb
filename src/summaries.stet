// How a result or a defect is shown wherever a screen mentions it.
import fields
import ../share/kinds { Kind }
import ../share/versions { Version, VersionRange }
import ./records { DefectNumber, ResultNumber }
import ./register { Register }

// A result that's replaced or retired may be suspect too, but nobody has to rerun it.
pub type Status = suspect | clear | replaced | retired

pub data ResultSummary {
  key number: ResultNumber,
  title: Text,
  kind: Kind,
  author: Text,
  is_mine: Bool,
  version: Version,
  recorded_at: Moment,
  status: Status,
  is_suspect: Bool,
}

pub ResultSummary is fields.Fields

pub fn status_of(register: Register, number: ResultNumber) -> Status {
  match register.at(number).fate {
    :in_use => if register.is_suspect(number) { :suspect } else { :clear }
    :replaced(_) => :replaced
    :retired => :retired
  }
}

pub fn ResultSummary.new(register: Register, number: ResultNumber) -> ResultSummary {
  saved = register.at(number)
  ResultSummary {
    number,
    title: saved.details.title,
    kind: saved.details.kind,
    author: register.name_of(saved.author_id),
    is_mine: register.is_mine(number),
    version: saved.recipe.version,
    recorded_at: saved.recorded_at,
    status: status_of(register, number),
    is_suspect: register.is_suspect(number),
  }
}

pub fn summarize(register: Register, numbers: [ResultNumber]) -> List<ResultSummary> {
  claim result.map(shown => shown.number) == numbers

  numbers.map(number => ResultSummary(register, number))
}

pub data DefectSummary {
  key number: DefectNumber,
  title: Text,
  step: Text,
  versions: VersionRange,
  posted_at: Moment,
  is_withdrawn: Bool,
}

pub fn DefectSummary.new(register: Register, number: DefectNumber) -> DefectSummary {
  saved = register.defects.get(number) else panic("a defect is never deleted")
  DefectSummary {
    number,
    title: saved.report.title,
    step: register.step_name(saved.report.fault.step),
    versions: saved.report.fault.versions,
    posted_at: saved.posted_at,
    is_withdrawn: saved.is_withdrawn,
  }
}
