// Retiring a result or putting it back in use, by itself or with her others that are built on it.
import calls { Seen }
import server/backend { User }
import ./access
import ./recording { check_not_replaced }
import ./records { Fate, Result, ResultNumber }
import ./register { Register, adding_keeps_suspicion, keeps_suspicion }
import ./state { State }
import ./summaries { ResultSummary, Status, status_of, summarize }
import ./tracing { Ledger }

// The claims below spell these fates out for themselves, so that a slip here can't pass unnoticed.
pub table Move | from: Fate | to: Fate | verb: Str {
  retire       | :in_use    | :retired | "retire"
  put_back     | :retired   | :in_use  | "restore"
}

// What a dialog offers. It sends back all of the `counted`, and shows only the first, as `named`.
pub data Offer { counted: List<ResultNumber>, named: List<ResultSummary> }

const max_named = 10

spec fn fate_after(move: Move) -> Fate {
  if move is :retire { :retired } else { :in_use }
}

// Whether `base` is an input of this result, directly or through any others.
spec fn is_built_on(ledger: Ledger, number: ResultNumber, base: ResultNumber) -> Bool {
  decreases max(0, Int(number))

  ledger.get(Int(number) - 1) is some(saved)
    and any input in saved.recipe.inputs { input == base or is_built_on(ledger, input, base) }
}

// Whether these are just the viewer's results that are built on `base`, and are in use if it's
// being retired, or else retired. Each is there once, with the lowest number first.
spec fn are_all_that_go_with(
  register: Register,
  base: ResultNumber,
  move: Move,
  numbers: [ResultNumber],
) -> Bool {
  (every i in 1..numbers.size { numbers[i - 1] < numbers[i] }) and every number: ResultNumber {
    numbers.has(number)
      == (register.ledger.get(Int(number) - 1) is some(saved)
        and saved.author_id == register.viewer_id
        and (if move is :retire { saved.fate is :in_use } else { saved.fate is :retired })
        and is_built_on(register.ledger, number, base))
  }
}

export query offer(user: User, db: State, number: ResultNumber, move: Move) -> Offer {
  claim if succeeds {
    are_all_that_go_with(Register(db, user.id), number, move, result.counted)
      and result.named.map(it => it.number) == result.counted[..min(result.counted.size, 10)]
  }

  _ = access.own_result(db, user, number, move.verb)
  register = access.register(db, user)
  counted = going_with(register, number, move)
  Offer { named: summarize(register, counted.first_items(max_named)), counted }
}

// Only its author can retire a result, so a colleague's stays as it is.
fn going_with(register: Register, base: ResultNumber, move: Move) -> List<ResultNumber> {
  claim are_all_that_go_with(register, base, move, result)

  built = built_on(register.ledger, base)
  register.numbers_where(
    saved => built.has(saved.number) and saved.fate == move.from and register.is_mine(saved.number)
  )
}

// A result comes after its inputs, so one pass finds them all.
fn built_on(ledger: Ledger, base: ResultNumber) -> Set<ResultNumber> {
  claim every number: ResultNumber { result.has(number) == is_built_on(ledger, number, base) }

  var built = Set<ResultNumber>()
  for at, saved in ledger {
    invariant every number: ResultNumber {
      built.has(number) == (Int(number) <= at and is_built_on(ledger, number, base))
    }

    if saved.recipe.inputs.any(input => input == base or built.has(input)) {
      built.add(saved.number)
    }
  }

  built
}

// If she has ticked the dialog's box, `counted` has the results that it counted, which go with this
// one. It's one change to the store, so they all do or none does.
export mutation confirm(
  user: User,
  edit db: State,
  number: ResultNumber,
  status: Seen<Status>,
  move: Move,
  counted: List<ResultNumber>? = none,
) {
  claim if succeeds {
    (old db).results.row(number) is some(was)
      and db.results.row(number) == Result { ..was, fate: fate_after(move) }
  }

  claim if succeeds and counted is some(others) {
    are_all_that_go_with(Register(old db, user.id), number, move, others)
  }

  claim if succeeds {
    has_set_fates(old db, db, user.id, [number] + (counted else []), fate_after(move))
  }

  // The harms: a replacement is undone, or a result gets out from under a defect.
  claim if succeeds {
    every other: ResultNumber {
      if (old db).results.row(other)?.fate is some(:replaced(by)) {
        db.results.row(other)?.fate == :replaced(by)
      }
    }
  }

  claim if succeeds
      and Register(old db, user.id) returns earlier
      and Register(db, user.id) returns later {
    keeps_suspicion(earlier, later)
  }

  saved = movable(db, user, number, move)
  register = access.register(db, user)
  status.check_unchanged(status_of(register, number))
  if counted is some(others) and others != going_with(register, number, move) {
    fail calls.invalid(
      "Nothing was saved, since the results built on R{number} have changed. Please look again."
    )
  }

  db.results.put(number, Result { ..saved, fate: move.to })
  move_each(edit db, user, counted else [], move)
  proof fates_keep_suspicion(old db, db, user.id, [number] + (counted else []), fate_after(move))
}

// No recipe has changed, and each result is still at its place in the ledger.
proof fn fates_keep_suspicion(
  before: State,
  after: State,
  author_id: Str,
  numbers: [ResultNumber],
  fate: Fate,
) {
  require has_set_fates(before, after, author_id, numbers, fate)
  claim if Register(before, author_id) returns earlier
      and Register(after, author_id) returns later {
    keeps_suspicion(earlier, later)
  }

  if Register(before, author_id) returns earlier and Register(after, author_id) returns later {
    prove every i in 0..later.ledger.size {
      later.ledger[i].recipe == earlier.ledger[i].recipe
    } by {
      key = after.results.entries()[i].0
      prove before.results.row(key)?.number == later.ledger[i].number
      prove any entry in before.results.entries() { entry.0 == key }
    }

    adding_keeps_suspicion(earlier, later)
  }
}

// These results are hers, weren't replaced, and now have this fate. Nothing else has changed.
spec fn has_set_fates(
  before: State,
  after: State,
  author_id: Str,
  numbers: [ResultNumber],
  fate: Fate,
) -> Bool {
  identical(after, State { ..before, results: after.results })
    and after.results.size() == before.results.size()
    and every number: ResultNumber {
      if numbers.has(number) {
        before.results.row(number) is some(was)
          and was.author_id == author_id
          and was.fate is not :replaced(_)
          and after.results.row(number) == Result { ..was, fate }
      } else {
        after.results.row(number) == before.results.row(number)
      }
    }
}

// Each is checked as it would be if it were moved alone.
fn move_each(edit db: State, user: User, numbers: [ResultNumber], move: Move) {
  claim if succeeds {
    has_set_fates(old db, db, user.id, numbers, fate_after(move))
  }

  for at, number in numbers {
    invariant has_set_fates(old db, db, user.id, numbers[..at], fate_after(move))

    saved = movable(db, user, number, move)
    db.results.put(number, Result { ..saved, fate: move.to })
  }
}

fn movable(db: State, user: User, number: ResultNumber, move: Move) -> Result {
  saved = access.own_result(db, user, number, move.verb)
  check_not_replaced(saved)
  saved
}
