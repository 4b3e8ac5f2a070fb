import calls { Edit }
import server/scenarios { Checkpoint, checkpoint, last_as_reply, wait }
import ./defects
import ./helpers { photometry, post, recipe, record, replacing, report, stacking, survey }
import ./main { play }
import ./people { invited }

with scenarios

fn mail_counts(since: Checkpoint) -> List<Int> {
  wait(1m)
  ["ann", "bo", "cy"].map(name => since.outgoing_calls("MAIL {name}@example.com").size)
}

test "a defect is mailed to the authors that it newly reaches, and to nobody else" {
  play(() => {
    (_, bo, mo) = survey()
    record(bo, "Replaced catalog", recipe("2.0", photometry))
    _ = bo.send(replacing(5, "Old catalog", recipe("1.0", photometry)))
    (posted, since) = (report("Bad aperture", photometry, "2.0", ""), checkpoint())
    number = mo.send(Server.defects.post(posted))
    expect mail_counts(since) == [1, 0, 0]
    body = last_as_reply(since.outgoing_calls("MAIL ann@example.com")).body
    expect body.lines().filter(line => line.starts_with("-")) == ["- R3 Catalog", "- R4 Standards"]

    widened = report("Bad aperture", photometry, "1.0", "")
    _ = mo.send(Server.defects.revise(number, Edit.of(posted, widened)))
    expect mail_counts(since) == [1, 1, 0]
  })
}

test "someone who has left isn't mailed" {
  play(() => {
    ((_, _, mo), (cy, cy_id)) = (survey(), invited("cy"))
    record(cy, "Mosaic", recipe("2.1", stacking))
    mo.send(Server.people.set_disabled(cy_id, true))
    since = checkpoint()
    post(mo, "Bad weights", stacking, "2.1", "")
    expect mail_counts(since) == [1, 1, 0]
  })
}
