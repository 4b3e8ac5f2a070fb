// The results that may be retired, or put back in use, along with the one that they're built on.
import server/backend { User }
import ./access
import ./records { Fate, ResultNumber }
import ./register { Register }
import ./state { State }
import ./summaries { ResultSummary, summarize }
import ./tracing { Ledger }

// What a dialog offers. It sends back all of the `counted`, and shows only the first, as `named`.
pub data Offer { counted: List<ResultNumber>, named: List<ResultSummary> }

const max_named = 10

// `is_retired` is what she's about to make it.
export query offer(user: User, db: State, number: ResultNumber, is_retired: Bool) -> Offer {
  _ = access.own_result(db, user, number, if is_retired { "retire" } else { "restore" })
  register = access.register(db, user)
  counted = going_with(register, number, is_retired)
  Offer { named: summarize(register, counted[..min(counted.size, max_named)]), counted }
}

// Only its author can retire a result, so a colleague's stays as it is.
pub fn going_with(register: Register, base: ResultNumber, is_retired: Bool) -> List<ResultNumber> {
  fate: Fate = if is_retired { :in_use } else { :retired }
  built = built_on(register.ledger, base)
  register.numbers_where(
    saved => built.has(saved.number) and saved.fate == fate and register.is_mine(saved.number)
  )
}

// A result comes after its inputs, so one pass finds them all.
fn built_on(ledger: Ledger, base: ResultNumber) -> Set<ResultNumber> {
  var built = Set<ResultNumber>()
  for saved in ledger {
    if saved.recipe.inputs.any(input => input == base or built.has(input)) {
      built.add(saved.number)
    }
  }

  built
}
