import calls { Seen }
import server/backend { fake_user }
import server/scenarios { TestClient, anonymous }
import ./account { signed_in }
import ./helpers { correcting, recipe, record, replacing, stacking, two_fields }
import ./main { play }
import ./recording
import ./summaries { Status }
import ./whole_plans { generated }

pub fn offered(author: TestClient, number: Int, is_retired: Bool = true) -> List<Int> {
  author.send(Server.built_on.offer(ResultNumber(number), is_retired)).counted.map(it => Int(it))
}

test "an offer has her own results, even those that are built on a colleague's" with scenarios {
  play(() => {
    (ann, bo, mo) = two_fields()
    record(bo, "Fit", recipe("2.6", stacking, [3]))
    record(ann, "Figure of the fit", recipe("2.6", stacking, [6]))
    expect offered(ann, 2) == [3, 4, 7] and offered(ann, 5) == [] and offered(bo, 1) == [6]

    bo.send(Server.recording.set_retired(ResultNumber(6), Seen.of(Status.suspect), true))
    expect offered(ann, 2) == [3, 4, 7] and offered(ann, 2, is_retired: false) == []

    for other in [bo, mo, signed_in("admin")] {
      expect offered(other, 2) fails e and e.message == "Only its author can retire R2."
    }

    expect offered(ann, 8) fails e and e.kind is :not_found
    expect offered(anonymous(), 2) fails e and e.kind is :signed_out
  })
}

test "a replacement is only built on what its inputs lead to, as they've been corrected"
    with scenarios {
  play(() => {
    (ann, _, _) = two_fields()
    _ = ann.send(replacing(4, "North figure", recipe("2.6", stacking, [5])))
    expect offered(ann, 2) == [3] and offered(ann, 5) == [6]

    ann.send(correcting(6, recipe("2.6", stacking, [4])))
    expect offered(ann, 2) == [3, 6] and offered(ann, 5) == []
  })
}

// ## Generated registers

// This walks back from the later result, where the code works forward from the earlier.
fn leads_to(db: State, number: ResultNumber, base: ResultNumber) -> Bool {
  saved = db.results.get(number) else panic("an input exists")
  saved.recipe.inputs.any(input => input == base or leads_to(db, input, base))
}

test "an offer agrees with following each result's inputs back" (seed: u32, is_retired: Bool) {
  db = generated(seed)
  every_result = db.results.all().values()
  for base in every_result {
    wanted = every_result.filter(it => {
      it.author_id == base.author_id
        and (if is_retired { it.fate is :in_use } else { it.fate is :retired })
        and leads_to(db, it.number, base.number)
    })

    made = offer(fake_user(base.author_id), db, base.number, is_retired)
    expect made.counted == wanted.map(it => it.number)
    expect made.named.map(it => it.number) == made.counted[..min(wanted.size, 10)]
  }
}
