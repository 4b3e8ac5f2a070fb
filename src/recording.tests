import tasks
import server/scenarios { anonymous, kill, start }
import ./account { signed_in }
import ./helpers { collaboration, recipe, replacing, stacking, titled }
import ./main { play }
import ./records { StepNumber }

with scenarios

test "a result's steps and inputs have to exist, and a visitor can't record one" {
  play(() => {
    (ann, _, _) = collaboration()
    expect helpers.record(ann, "Stack", recipe("2.0", StepNumber(9))) fails e
      and e.message == "One of those steps isn't on the maintainers' list."
    for input in [-1, 0, 1, 2] {
      expect helpers.record(ann, "Stack", recipe("2.0", stacking, [input])) fails e
        and e.message == "There's no result R{input} to use as an input."
    }

    helpers.record(ann, "Stack", recipe("2.0", stacking))
    expect helpers.record(ann, "Stack", recipe("2.0", stacking, [1, 1])) fails e
      and e.message == "List each step and each input just once."
    expect helpers.record(anonymous(), "Stack", recipe("2.0", stacking)) fails e
      and e.kind is :signed_out
  })
}

test "only its author can replace a result" {
  play(() => {
    (ann, bo, mo) = collaboration()
    helpers.record(ann, "Stack", recipe("2.0", stacking))
    rerun = replacing(1, "Stack", recipe("2.1", stacking))
    for other in [bo, mo, signed_in("admin")] {
      expect other.send(rerun) fails e and e.message == "Only its author can replace R1."
    }

    expect ann.send(rerun) == ResultNumber(2)
    expect ann.send(rerun) fails e and e.message == "R1 has already been replaced, by R2."
  })
}

test "of three replacements that are sent at once, just one is saved" {
  play(() => {
    (ann, _, _) = collaboration()
    helpers.record(ann, "Stack", recipe("2.0", stacking))
    simulate(only: [], () => {
      replies =
        tasks.map_index(3, _ => ann.post_call(replacing(1, "Stack", recipe("2.1", stacking))))
      expect replies.count(reply => reply.status() == 200) == 1
    })

    expect ann.send(Server.recording.record(titled("Next"), recipe("2.1", stacking)))
      == ResultNumber(3)
  })
}

test "a replacement is saved once, even if the server crashes or its disk fails" {
  play(() => {
    (ann, _, _) = collaboration()
    helpers.record(ann, "Stack", recipe("2.0", stacking))
    (same_call, rerun) =
      (ann.with_header("idempotency-key", "rerun"), replacing(1, "Stack", recipe("2.1", stacking)))
    _ = simulate(() => same_call.post_call(rerun))
    expect same_call.send(rerun) == ResultNumber(2)
    kill()
    start([])
    expect ann.send(rerun) fails e and e.message == "R1 has already been replaced, by R2."
  })
}
