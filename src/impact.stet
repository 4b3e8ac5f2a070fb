// How far each defect has spread, and how much of that has been dealt with.
import fields
import extra/data_table { Query, ServerPage }
import server/backend { User }
import ./access
import ./records { Change, Defect, DefectNumber, Fault, Report, ResultNumber }
import ./register { Register }
import ./state { State }
import ./summaries { DefectSummary, ResultSummary }
import ./tracing { Trace }

// Of the results that a fault has `reached`, `direct` used the step themselves, and `remaining` are
// still in use. `authors` counts the people who have those.
pub data Impact { reached: Int, direct: Int, remaining: Int, authors: Int }

fn Impact.new(register: Register, reached: Trace) -> Impact {
  shares = shares_of(register, reached)
  Impact {
    reached: reached.size,
    direct: reached.count((_, link) => link.through is none),
    remaining: shares.sum(share => share.remaining),
    authors: shares.size,
  }
}

// `tag` is its number as people write it, such as D2, for the table's search.
pub data ListedDefect { tag: Text, summary: DefectSummary, impact: Impact }

pub ListedDefect is fields.Fields

export query list(user: User, db: State) -> List<ListedDefect> {
  register = access.register(db, user)
  register.defects.keys().reversed().map(number => ListedDefect {
    tag: "D{number}",
    summary: DefectSummary(register, number),
    impact: Impact(register, register.reached_by(number)),
  })
}

pub data AuthorsShare { key id: Text, name: Text, remaining: Int }

pub data Event { what: Text, who: Text, at: Moment }

pub data DefectPage {
  summary: DefectSummary,
  report: Report,
  revision: Int,
  history: List<Event>,
  impact: Impact,
  shares: List<AuthorsShare>,
}

export query page(user: User, db: State, number: DefectNumber) -> DefectPage {
  saved = access.defect(db, user, number)
  register = access.register(db, user)
  reached = register.reached_by(number)
  DefectPage {
    summary: DefectSummary(register, number),
    report: saved.report,
    revision: saved.amendments.size,
    history: history_of(register, saved),
    impact: Impact(register, reached),
    shares: shares_of(register, reached),
  }
}

fn history_of(register: Register, saved: Defect) -> List<Event> {
  posting = Event { what: "Posted", who: register.name_of(saved.posted_by), at: saved.posted_at }
  later = saved.amendments.map(it => Event {
    what: describe(register, it.change),
    who: register.name_of(it.made_by),
    at: it.made_at,
  })

  [posting] + later
}

fn describe(register: Register, change: Change) -> Text {
  match change {
    :revised(was) =>
      "Revised. It had been in {register.step_name(was.step)}, {was.versions.describe()}."
    :withdrawn(reason) => "Withdrawn: {reason}"
    :reinstated => "Reinstated"
  }
}

// Says how many of these results each author still has in use, beginning with who has most.
pub fn shares_of(register: Register, reached: Trace) -> List<AuthorsShare> {
  var counts = Map<Text, Int>()
  for number, _ in reached {
    saved = register.at(number)
    if saved.fate is :in_use { counts.get_or_insert(saved.author_id, 0) += 1 }
  }

  shares = counts.map((id, remaining) => AuthorsShare { id, name: register.name_of(id), remaining })
  shares.sorted_by(share => -share.remaining)
}

// `through` is the input that the defect arrives by, or none if this used the step itself.
pub data Affected { summary: ResultSummary, through: ResultNumber? }

pub Affected is fields.Fields

// The results that a defect reaches, with those that are still in use first.
export query affected(
  user: User,
  db: State,
  number: DefectNumber,
  query: Query,
) -> ServerPage<Affected> {
  register = access.register(db, user)
  reached = register.reached_by(number)
  found = query.page_of(reached.keys().sorted_by(it => register.at(it).fate != :in_use))
  rows = found.rows.map(it => Affected {
    summary: ResultSummary(register, it),
    through: reached.get(it)?.through,
  })

  ServerPage { rows, total: found.total, query: found.query }
}

// What a defect would reach, for a maintainer to look at before she posts it.
export query forecast(user: User, db: State, fault: Fault) -> Impact {
  register = access.register(db, user)
  Impact(register, tracing.trace(register.ledger, fault))
}
