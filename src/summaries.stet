// How a result or a defect is shown wherever a screen mentions it.
import fields
import ../share/kinds { Kind }
import ../share/versions { Version, VersionRange }
import ./records { DefectNumber, ResultNumber }
import ./register { Register }
import ./tracing { is_chain, no_chain_is_shorter, used_faulty_step }

// A result that's replaced or retired may be suspect too, but nobody has to rerun it.
pub type Status = suspect | clear | replaced | retired

pub data ResultSummary {
  key number: ResultNumber,
  title: Text,
  kind: Kind,
  author: Text,
  is_mine: Bool,
  version: Version,
  recorded_at: Moment,
  status: Status,
  is_suspect: Bool,
}

pub ResultSummary is fields.Fields

pub fn status_of(register: Register, number: ResultNumber) -> Status {
  spec fate = register.ledger.get(Int(number) - 1)?.fate
  claim (result is :suspect) == register.needs_rerun(number)
  claim (result is :clear) == (fate == :in_use and not register.suspicion.is_suspect(number))
  claim (result is :retired) == (fate == :retired)

  match register.at(number).fate {
    :in_use => if register.is_suspect(number) { :suspect } else { :clear }
    :replaced(_) => :replaced
    :retired => :retired
  }
}

// The harm: nothing that came from faulty software is ever called clear, however long the chain,
// and whatever has been replaced or retired along it.
pub proof fn nothing_tainted_is_called_clear(
  register: Register,
  defect: DefectNumber,
  chain: [ResultNumber],
) {
  require chain.size > 0 and is_chain(register.ledger, chain)
  require register.defects.get(defect) is some(posted)
    and not posted.is_withdrawn
    and used_faulty_step(register.at(chain[0]).recipe, posted.report.fault)
  claim status_of(register, chain[chain.size - 1]) is not :clear

  no_chain_is_shorter(
    register.ledger,
    register.defects[defect].report.fault,
    register.suspicion.traces[defect],
    chain,
  )
}

pub fn ResultSummary.new(register: Register, number: ResultNumber) -> ResultSummary {
  claim result.number == number and result.status == status_of(register, number)
  claim result.is_suspect == register.suspicion.is_suspect(number)

  saved = register.at(number)
  ResultSummary {
    number,
    title: saved.details.title,
    kind: saved.details.kind,
    author: register.name_of(saved.author_id),
    is_mine: register.is_mine(number),
    version: saved.recipe.version,
    recorded_at: saved.recorded_at,
    status: status_of(register, number),
    is_suspect: register.is_suspect(number),
  }
}

pub fn summarize(register: Register, numbers: [ResultNumber]) -> List<ResultSummary> {
  claim result.map(shown => shown.number) == numbers

  numbers.map(number => ResultSummary(register, number))
}

pub data DefectSummary {
  key number: DefectNumber,
  title: Text,
  step: Text,
  versions: VersionRange,
  posted_at: Moment,
  is_withdrawn: Bool,
}

pub fn DefectSummary.new(register: Register, number: DefectNumber) -> DefectSummary {
  saved = register.defects.get(number) else panic("a defect is never deleted")
  DefectSummary {
    number,
    title: saved.report.title,
    step: register.step_name(saved.report.fault.step),
    versions: saved.report.fault.versions,
    posted_at: saved.posted_at,
    is_withdrawn: saved.is_withdrawn,
  }
}
