// How far each defect has spread, and how much of that has been dealt with.
import fields
import server/backend { User }
import ./access
import ./records { ResultNumber }
import ./register { Register }
import ./state { State }
import ./summaries { DefectSummary }
import ./tracing { Trace }

// Of the results that a fault has `reached`, `direct` used the step themselves, and `remaining` are
// still in use. `authors` counts the people who have those.
pub data Impact { reached: Int, direct: Int, remaining: Int, authors: Int }

fn Impact.new(register: Register, reached: Trace) -> Impact {
  remaining = still_in_use(register, reached)
  Impact {
    reached: reached.size,
    direct: reached.count((_, link) => link.through is none),
    remaining: remaining.size,
    authors: Set.of(remaining.map(number => register.at(number).author_id)).size,
  }
}

fn still_in_use(register: Register, reached: Trace) -> List<ResultNumber> {
  reached.keys().filter(number => register.at(number).fate is :in_use)
}

pub data ListedDefect { summary: DefectSummary, impact: Impact }

pub ListedDefect is fields.Fields

export query list(user: User, db: State) -> List<ListedDefect> {
  register = access.register(db, user)
  register.defects.keys().reversed().map(number => ListedDefect {
    summary: DefectSummary(register, number),
    impact: Impact(register, register.reached_by(number)),
  })
}
