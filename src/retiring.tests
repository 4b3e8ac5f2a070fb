import calls { ExportCall }
import tasks
import server/backend { fake_user }
import server/saved_state { fake_tx }
import server/scenarios { TestClient, anonymous, kill, start }
import ./account { signed_in }
import ./helpers { correcting, recipe, record, replacing, retire, stacking, statuses, two_fields }
import ./main { play }
import ./whole_plans { generated }

pub fn offered(author: TestClient, number: Int, move: Move = :retire) -> List<Int> {
  author.send(Server.retiring.offer(ResultNumber(number), move)).counted.map(it => Int(it))
}

test "an offer has her own results, even those that are built on a colleague's" with scenarios {
  play(() => {
    (ann, bo, mo) = two_fields()
    record(bo, "Fit", recipe("2.6", stacking, [3]))
    record(ann, "Figure of the fit", recipe("2.6", stacking, [6]))
    expect offered(ann, 2) == [3, 4, 7] and offered(ann, 5) == [] and offered(bo, 1) == [6]

    retire(bo, 6, :suspect)
    expect offered(ann, 2) == [3, 4, 7] and offered(ann, 2, move: :put_back) == []

    for other in [bo, mo, signed_in("admin")] {
      expect offered(other, 2) fails e and e.message == "Only its author can retire R2."
    }

    expect offered(ann, 8) fails e and e.kind is :not_found
    expect offered(anonymous(), 2) fails e and e.kind is :signed_out
  })
}

test "a replacement is only built on what its inputs lead to, as they've been corrected"
    with scenarios {
  play(() => {
    (ann, _, _) = two_fields()
    _ = ann.send(replacing(4, "North figure", recipe("2.6", stacking, [5])))
    expect offered(ann, 2) == [3] and offered(ann, 5) == [6]

    ann.send(correcting(6, recipe("2.6", stacking, [4])))
    expect offered(ann, 2) == [3, 6] and offered(ann, 5) == []
  })
}

// ## With the box ticked

// This retires them, unless she has `seen` that this one is retired, when it puts them back.
pub fn together(number: Int, seen: Status, counted: [Int]) -> ExportCall<()> {
  Server.retiring.confirm(
    ResultNumber(number),
    Seen.of(seen),
    if seen is :retired { :put_back } else { :retire },
    some(counted.map(it => ResultNumber(it))),
  )
}

test "only the very results that would be offered can go with one, and never a colleague's"
    with scenarios {
  play(() => {
    (ann, bo, mo) = two_fields()
    record(bo, "Fit", recipe("2.6", stacking, [3]))
    record(ann, "Figure of the fit", recipe("2.6", stacking, [6]))
    wrong_lists: List<List<Int>> = [
      [],
      [3, 4],
      [3, 4, 5],
      [3, 4, 6, 7],
      [3, 4, 7, 7],
      [2, 3, 4, 7],
      [3, 4, 7, 99],
    ]
    for wrong in wrong_lists {
      expect ann.send(together(2, :suspect, wrong)) fails e
        and e.message.contains("the results built on R2 have changed")
    }

    expect ann.send(together(2, :clear, [3, 4, 7])) fails e and e.code == "changed_elsewhere"
    for other in [bo, mo, signed_in("admin")] {
      expect other.send(together(2, :suspect, [])) fails e
        and e.message == "Only its author can retire R2."
    }

    expect statuses(ann, [1, 2, 3, 4, 5, 6, 7]).all(status => status is :suspect)
    ann.send(together(2, :suspect, [3, 4, 7]))
    expect statuses(ann, [1, 2, 3, 4, 5, 6, 7])
      == [:suspect, :retired, :retired, :retired, :suspect, :suspect, :retired]
  })
}

test "retiring doesn't undo a replacement that's sent at the same time, or take an uncounted result"
    with scenarios {
  play(() => {
    (ann, _, _) = two_fields()
    simulate(only: [], () => {
      replies = tasks.map_index(3, at => match at {
        0 => ann.post_call(replacing(4, "North figure", recipe("2.4", stacking, [3])))
        else => ann.post_call(together(2, :suspect, [3, 4]))
      })

      expect replies[0].status() == 200
      saved = replies[1..].count(reply => reply.status() == 200)
      expect (saved, statuses(ann, [2, 3, 4, 6])) is (0, [:suspect, :suspect, :replaced, :suspect])
        | (1, [:retired, :retired, :replaced, :suspect])
    })
  })
}

test "all of them are retired or none, even if the server crashes or its disk fails"
    with scenarios {
  play(() => {
    (ann, _, _) = two_fields()
    same_call = ann.with_header("idempotency-key", "north")
    _ = simulate(() => same_call.post_call(together(2, :suspect, [3, 4])))
    expect statuses(ann, [2, 3, 4]) is [:suspect, :suspect, :suspect]
      | [:retired, :retired, :retired]

    same_call.send(together(2, :suspect, [3, 4]))
    kill()
    start([])
    expect statuses(ann, [2, 3, 4, 5]) == [:retired, :retired, :retired, :suspect]
  })
}

// ## Generated registers

// This walks back from the later result, where the code works forward from the earlier.
fn leads_to(db: State, number: ResultNumber, base: ResultNumber) -> Bool {
  saved = db.results.get(number) else panic("an input exists")
  saved.recipe.inputs.any(input => input == base or leads_to(db, input, base))
}

test "an offer agrees with following each result's inputs back" (seed: u32, move: Move) {
  db = generated(seed)
  every_result = db.results.all().values()
  for base in every_result {
    wanted = every_result.filter(it => {
      it.author_id == base.author_id
        and (if move is :retire { it.fate is :in_use } else { it.fate is :retired })
        and leads_to(db, it.number, base.number)
    })

    made = offer(fake_user(base.author_id), db, base.number, move)
    expect made.counted == wanted.map(it => it.number)
    expect made.named.map(it => it.number) == made.counted[..min(wanted.size, 10)]
  }
}

test "what's offered is accepted, and ends as if each had been changed by itself" (
  seed: u32,
  move: Move,
) {
  before = generated(seed)
  for base in before.results.all().values() {
    if base.fate is :replaced(_) { continue }
    author = fake_user(base.author_id)
    register = access.register(before, author)
    counted = offer(author, before, base.number, move).counted
    var at_once = copy before, singly = copy before, tx = fake_tx(author.id, Moment.epoch(), 0)
    seen = Seen.of(status_of(register, base.number))
    confirm(author, edit at_once, base.number, seen, move, some(counted))
    for number in [base.number] + counted {
      confirm(author, edit singly, number, Seen.of(status_of(register, number)), move)
    }

    expect at_once.results.all().values() == singly.results.all().values()
    saved_state.run_rules(before, at_once, edit tx)
    expect tx.broken_rule is none
  }
}
