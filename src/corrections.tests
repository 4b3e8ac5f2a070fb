import calls { ExportCall, Seen }
import tasks
import server/scenarios { TestClient, anonymous, kill, start }
import ./account { signed_in }
import ./defects
import ./helpers {
  astrometry, collaboration, correcting, flat_fielding, flats_and_stack, made_with, page_of, post,
  recipe, record, replacing, retire, stacking, statuses,
}
import ./main { play }
import ./records { StepNumber }
import ./reruns { outline }
import ./steps { Wording }

with scenarios

// Returns the message. Both results have to be just as they were.
fn refusal(member: TestClient, call: ExportCall<()>) -> Text {
  before = [page_of(member, 1), page_of(member, 2)]
  member.send(call) catch e {
    expect [page_of(member, 1), page_of(member, 2)] == before
    return e.message
  }

  "It was accepted."
}

const both_steps: List<StepNumber> = [flat_fielding, astrometry]

// D1 is in Astrometry, from 2.0, and is fixed in 2.5. Ann has corrected R1 to say that she used it.
fn after_adding_a_step() -> (TestClient, TestClient, TestClient) {
  (ann, bo, mo) = flats_and_stack("2.4", "2.6")
  post(mo, "Bad fit", astrometry, "2.0", "2.5")
  expect statuses(bo, [1, 2]) == [:clear, :clear]
  ann.send(correcting(1, made_with("2.4", both_steps), reason: "Left out a step"))
  (ann, bo, mo)
}

test "a step that was left out makes the result suspect, and all that was built on it" {
  play(() => {
    (_, bo, mo) = after_adding_a_step()
    expect statuses(bo, [1, 2]) == [:suspect, :suspect]
    expect page_of(bo, 2).chains.map(chain => {
      (Int(chain.defect.number), Int(chain.source.number), chain.derived.map(it => Int(it.number)))
    }) == [(1, 1, [2])]

    expect outline(bo) == ["1 R1 ready", "2 R2 waiting"]
    _ = mo.send(Server.steps.add(Wording { name: "Unused", purpose: "" }))
    expect bo.send(Server.steps.list()).map(step => step.result_count) == [1, 1, 1, 0]
  })
}

test "no correction takes a result out of a defect's reach" {
  play(() => {
    (ann, bo, _) = after_adding_a_step()
    for made_by in [made_with("2.5", both_steps), recipe("2.4", flat_fielding)] {
      expect refusal(ann, correcting(1, made_by, revision: 1))
        == "D1 would no longer reach R1. Only a replacement can be clear of it."
    }

    expect refusal(bo, correcting(2, recipe("2.6", stacking)))
      == "D1 would no longer reach R2. Only a replacement can be clear of it."

    ann.send(correcting(1, made_with("2.3", both_steps), revision: 1))
    expect statuses(bo, [1, 2]) == [:suspect, :suspect]
  })
}

test "each standing defect has to go on reaching it, by any way, and a withdrawn one needn't" {
  play(() => {
    (ann, bo, mo) = after_adding_a_step()
    post(mo, "Bad gain", flat_fielding, "2.4", "2.5")
    expect refusal(ann, correcting(1, made_with("2.3", both_steps), revision: 1))
      == "D2 would no longer reach R1. Only a replacement can be clear of it."
    expect refusal(ann, correcting(1, made_with("2.5", both_steps), revision: 1))
      == "D1 and D2 would no longer reach R1. Only a replacement can be clear of them."

    bo.send(correcting(2, made_with("2.4", both_steps)))
    mo.send(Server.defects.withdraw(DefectNumber(2), Seen.of(0), "A false alarm"))
    ann.send(correcting(1, made_with("2.3", both_steps), revision: 1))
  })
}

test "only its author can correct a result" {
  play(() => {
    (_, bo, mo) = after_adding_a_step()
    adding = correcting(1, made_with("2.4", both_steps + [stacking]), revision: 1)
    for other in [bo, mo, signed_in("admin")] {
      expect refusal(other, adding) == "Only its author can correct R1."
    }

    expect anonymous().send(adding) fails e and e.kind is :signed_out
  })
}

test "a correction is checked as a recording is, and has to be a fresh change" {
  play(() => {
    (ann, bo, _) = after_adding_a_step()
    ann.send(correcting(1, made_with("2.3", both_steps), revision: 1))
    for (made_by, message) in [
      (
        made_with("2.3", both_steps, [1]),
        "R1 can't be an input, since it wasn't recorded before R1.",
      ),
      (
        made_with("2.3", both_steps, [2]),
        "R2 can't be an input, since it wasn't recorded before R1.",
      ),
      (made_with("2.3", both_steps, [0]), "There's no result R0 to use as an input."),
      (made_with("2.3", both_steps + [astrometry]), "List each step and each input just once."),
      (made_with("2.3", [StepNumber(9)]), "One of those steps isn't on the maintainers' list."),
    ] {
      expect refusal(ann, correcting(1, made_by, revision: 2)) == message
    }

    for steps in [both_steps, both_steps.reversed()] {
      expect refusal(ann, correcting(1, made_with("2.3.0", steps), revision: 2))
        == "That's what R1 already says. Change its version, steps or inputs."
    }

    expect refusal(ann, correcting(1, made_with("2.3", both_steps + [stacking]), revision: 1))
      == "R1 has been corrected since you opened this form."

    record(bo, "Mosaic", recipe("2.6", stacking, [1, 2]))
    expect refusal(bo, correcting(3, recipe("2.6", stacking, [2, 1])))
      == "That's what R3 already says. Change its version, steps or inputs."
  })
}

test "a retired or replaced result stays so, and a later defect goes by its corrected record" {
  play(() => {
    (ann, bo, mo) = flats_and_stack("2.5", "2.6")
    _ = ann.send(replacing(1, "Flats", recipe("2.6", flat_fielding)))
    ann.send(correcting(1, recipe("2.4", flat_fielding)))
    expect statuses(bo, [1, 2, 3]) == [:replaced, :clear, :clear]
      and not page_of(bo, 1).summary.is_suspect
    expect page_of(bo, 1).replaced_by?.number == ResultNumber(3)

    kill()
    start([])
    post(mo, "Bad gain", flat_fielding, "2.4", "2.5")
    expect statuses(bo, [1, 2, 3]) == [:replaced, :suspect, :clear]
    expect outline(bo) == ["1 R2 ready"]
    expect bo.send(Server.reruns.plan(1)).reruns[0].replaced_inputs.first
        .map(input => (input.used.number, input.newest?.number))
      == [(ResultNumber(1), some(ResultNumber(3)))]

    retire(bo, 2, :suspect)
    bo.send(correcting(2, recipe("2.7", stacking, [1])))
    expect page_of(bo, 2).summary.status is :retired
      and "{page_of(bo, 2).summary.version}" == "2.7.0"
  })
}

test "of three corrections that are sent at once, just one is saved" {
  play(() => {
    (ann, _, _) = collaboration()
    record(ann, "Stack", recipe("2.0", stacking))
    simulate(only: [], () => {
      replies = tasks.map_index(3, i => ann.post_call(correcting(1, recipe("3.{i}", stacking))))
      expect replies.count(reply => reply.status() == 200) == 1
      expect replies[Int(page_of(ann, 1).summary.version.minor)].status() == 200
    })
  })
}

test "a defect that's posted during a correction either refuses it or goes by it" {
  play(() => {
    (ann, _, mo) = flats_and_stack("2.4", "2.6")
    posting = Server.defects.post(helpers.report("Bad gain", flat_fielding, "2.4", "2.5"))
    simulate(only: [], () => {
      replies = tasks.map_index(2, i => {
        if i == 0 {
          ann.post_call(correcting(1, recipe("2.5", flat_fielding)))
        } else {
          mo.post_call(posting)
        }
      })

      expect replies[1].status() == 200
      expect page_of(ann, 2).summary.is_suspect == (replies[0].status() != 200)
    })
  })
}
