// The results that may be retired, or put back in use, along with the one that they're built on.
import server/backend { User }
import ./access
import ./records { Fate, ResultNumber }
import ./register { Register }
import ./state { State }
import ./summaries { ResultSummary, summarize }
import ./tracing { Ledger }

// What a dialog offers. It sends back all of the `counted`, and shows only the first, as `named`.
pub data Offer { counted: List<ResultNumber>, named: List<ResultSummary> }

const max_named = 10

// Whether `base` is an input of this result, directly or through any others.
spec fn is_built_on(ledger: Ledger, number: ResultNumber, base: ResultNumber) -> Bool {
  decreases max(0, Int(number))

  ledger.get(Int(number) - 1) is some(saved)
    and any input in saved.recipe.inputs { input == base or is_built_on(ledger, input, base) }
}

// Whether these are just the viewer's results that are built on `base`, and are in use if it's
// being retired, or else retired. Each is there once, with the lowest number first.
pub spec fn are_all_that_go_with(
  register: Register,
  base: ResultNumber,
  is_retired: Bool,
  numbers: [ResultNumber],
) -> Bool {
  (every i in 1..numbers.size { numbers[i - 1] < numbers[i] }) and every number: ResultNumber {
    numbers.has(number)
      == (register.ledger.get(Int(number) - 1) is some(saved)
        and saved.author_id == register.viewer_id
        and (if is_retired { saved.fate is :in_use } else { saved.fate is :retired })
        and is_built_on(register.ledger, number, base))
  }
}

// `is_retired` is what she's about to make it.
export query offer(user: User, db: State, number: ResultNumber, is_retired: Bool) -> Offer {
  claim if succeeds {
    are_all_that_go_with(Register(db, user.id), number, is_retired, result.counted)
      and result.named.map(it => it.number) == result.counted[..min(result.counted.size, 10)]
  }

  _ = access.own_result(db, user, number, if is_retired { "retire" } else { "restore" })
  register = access.register(db, user)
  counted = going_with(register, number, is_retired)
  Offer { named: summarize(register, counted.first_items(max_named)), counted }
}

// Only its author can retire a result, so a colleague's stays as it is.
pub fn going_with(register: Register, base: ResultNumber, is_retired: Bool) -> List<ResultNumber> {
  claim are_all_that_go_with(register, base, is_retired, result)

  fate: Fate = if is_retired { :in_use } else { :retired }
  built = built_on(register.ledger, base)
  register.numbers_where(
    saved => built.has(saved.number) and saved.fate == fate and register.is_mine(saved.number)
  )
}

// A result comes after its inputs, so one pass finds them all.
fn built_on(ledger: Ledger, base: ResultNumber) -> Set<ResultNumber> {
  claim every number: ResultNumber { result.has(number) == is_built_on(ledger, number, base) }

  var built = Set<ResultNumber>()
  for at, saved in ledger {
    invariant every number: ResultNumber {
      built.has(number) == (Int(number) <= at and is_built_on(ledger, number, base))
    }

    if saved.recipe.inputs.any(input => input == base or built.has(input)) {
      built.add(saved.number)
    }
  }

  built
}
