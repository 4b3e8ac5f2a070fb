import calls { Edit, Seen }
import server/scenarios {
  Checkpoint, TestClient, checkpoint, kill, last_as_reply, set_peer, start, wait,
}
import ./defects
import ./helpers {
  astrometry, collaboration, correcting, flat_fielding, flats_and_stack, made_with, post, recipe,
  record, replacing, report, retire, stacking, survey,
}
import ./main { play }
import ./people { invited }

with scenarios

pub fn mail_counts(since: Checkpoint) -> List<Int> {
  wait(1m)
  ["ann", "bo", "cy"].map(name => since.outgoing_calls("MAIL {name}@example.com").size)
}

// The results that are listed in the last mail to this member.
pub fn last_listed(since: Checkpoint, name: Str) -> List<Text> {
  body = last_as_reply(since.outgoing_calls("MAIL {name}@example.com")).body
  body.lines().filter(line => line.starts_with("-")).map(line => "{line}")
}

test "a defect is mailed to the authors that it newly reaches, and to nobody else" {
  play(() => {
    (_, bo, mo) = survey()
    record(bo, "Replaced catalog", recipe("2.0", astrometry))
    _ = bo.send(replacing(5, "Old catalog", recipe("1.0", astrometry)))
    (posted, since) = (report("Bad epoch", astrometry, "2.0", ""), checkpoint())
    number = mo.send(Server.defects.post(posted))
    expect mail_counts(since) == [1, 0, 0]
    expect last_listed(since, "ann") == ["- R3 Catalog", "- R4 Standards"]

    widened = report("Bad epoch", astrometry, "1.0", "")
    _ = mo.send(Server.defects.revise(number, Edit.of(posted, widened)))
    expect mail_counts(since) == [1, 1, 0]
  })
}

test "someone who has left isn't mailed" {
  play(() => {
    ((_, _, mo), (cy, cy_id)) = (survey(), invited("cy"))
    record(cy, "Mosaic", recipe("2.1", stacking))
    mo.send(Server.people.set_disabled(cy_id, true))
    since = checkpoint()
    post(mo, "Bad weights", stacking, "2.1", "")
    expect mail_counts(since) == [1, 1, 0]
  })
}

test "reinstating a defect mails its authors again, and nothing does while it's withdrawn" {
  play(() => {
    ((_, _, mo), (cy, _)) = (survey(), invited("cy"))
    (posted, since) = (report("Bad weights", stacking, "2.1", ""), checkpoint())
    number = mo.send(Server.defects.post(posted))
    expect mail_counts(since) == [1, 1, 0]

    mo.send(Server.defects.withdraw(number, Seen.of(0), "A false alarm"))
    record(cy, "Mosaic", recipe("2.0", stacking))
    widened = report("Bad weights", stacking, "2.0", "")
    _ = mo.send(Server.defects.revise(number, Edit.of(posted, widened)))
    expect mail_counts(since) == [1, 1, 0]

    mo.send(Server.defects.reinstate(number, Seen.of(2)))
    expect mail_counts(since) == [2, 2, 1]
    expect last_listed(since, "ann") == ["- R3 Catalog"]
    expect last_listed(since, "bo") == ["- R2 Stack"]
    expect last_listed(since, "cy") == ["- R5 Mosaic"]
  })
}

test "a retired result is left out of mail, but what was built on it isn't" {
  play(() => {
    (ann, bo, mo) = survey()
    retire(ann, 1, :clear)
    retire(bo, 2, :clear)
    since = checkpoint()
    post(mo, "Bad gain", flat_fielding, "2.0", "2.1")
    expect mail_counts(since) == [1, 0, 0]
    expect last_listed(since, "ann") == ["- R3 Catalog"]
  })
}

test "a revision that newly reaches only a retired result mails nobody" {
  play(() => {
    (ann, _, mo) = survey()
    retire(ann, 4, :clear)
    (posted, since) = (report("Bad epoch", astrometry, "2.2", ""), checkpoint())
    number = mo.send(Server.defects.post(posted))
    expect mail_counts(since) == [1, 0, 0]

    widened = report("Bad epoch", astrometry, "2.1", "")
    _ = mo.send(Server.defects.revise(number, Edit.of(posted, widened)))
    expect mail_counts(since) == [1, 0, 0]
  })
}

test "a mail outlasts an outage and a crash, and says what's so when it's sent" {
  play(() => {
    (ann, bo, mo) = survey()
    set_peer("smtp", :down)
    post(mo, "Bad gain", flat_fielding, "2.0", "2.1")
    post(mo, "Bad epoch", astrometry, "2.1", "")
    wait(1s)
    retire(ann, 1, :suspect)
    retire(bo, 2, :suspect)
    mo.send(Server.defects.withdraw(DefectNumber(2), Seen.of(0), "A false alarm"))
    kill()

    since = checkpoint()
    set_peer("smtp", :ok)
    start([])
    wait(10m)
    expect mail_counts(since) == [1, 0, 0]
    expect last_listed(since, "ann") == ["- R3 Catalog"]
  })
}

test "a mail lists twenty results, and counts the rest" {
  play(() => {
    (ann, _, mo) = collaboration()
    for _ in 0..21 { record(ann, "Tile", recipe("2.0", stacking)) }
    since = checkpoint()
    post(mo, "Bad weights", stacking, "2.0", "")
    expect mail_counts(since) == [1, 0, 0]
    expect last_listed(since, "ann")[19..] == ["- R20 Tile", "- and 1 more"]
  })
}

test "a mail outlasts an outage of four days" {
  play(() => {
    (_, _, mo) = survey()
    set_peer("smtp", :down)
    post(mo, "Bad gain", flat_fielding, "2.0", "2.1")
    wait(96h)
    since = checkpoint()
    set_peer("smtp", :ok)
    wait(1h)
    expect mail_counts(since) == [1, 1, 0]
  })
}

test "whatever is wrong with the relay, a mail is tried until it's sent or has nothing to list" {
  set_time_limit(2m)
  play(() => {
    (_, bo, mo) = survey()
    set_peer("smtp", each(:status(552), :status(550), :status(451), :stall, :drop, :down))
    post(mo, "Bad gain", flat_fielding, "2.0", "2.1")
    wait(each(10m, 96h))
    retire(bo, 2, :suspect)
    wait(20m)

    since = checkpoint()
    set_peer("smtp", :ok)
    wait(1h)
    expect mail_counts(since) == [1, 0, 0]
  })
}

// ## Corrections

test "a correction mails those whom a defect newly reaches, the corrector too, and just once" {
  play(() => {
    ((ann, _, mo), since) = (flats_and_stack("2.4", "2.6"), checkpoint())
    post(mo, "Bad fit", astrometry, "2.0", "2.5")
    ann.send(correcting(1, made_with("2.4", [flat_fielding, astrometry])))
    expect mail_counts(since) == [1, 1, 0]
    expect last_listed(since, "ann") == ["- R1 Flats"]
      and last_listed(since, "bo") == ["- R2 Stack"]
    expect last_as_reply(since.outgoing_calls("MAIL bo@example.com")).body.contains("D1: Bad fit")

    ann.send(correcting(1, made_with("2.3", [flat_fielding, astrometry]), revision: 1))
    expect mail_counts(since) == [1, 1, 0]
  })
}

test "a replaced result's correction mails only the users of it, whenever the defect comes" {
  play(() => {
    (ann, _, mo) = flats_and_stack("2.5", "2.6")
    _ = ann.send(replacing(1, "Flats", recipe("2.6", flat_fielding)))
    (since, is_posted_first) = (checkpoint(), each(false, true))
    if is_posted_first { post(mo, "Bad gain", flat_fielding, "2.4", "2.5") }
    ann.send(correcting(1, recipe("2.4", flat_fielding)))
    if not is_posted_first {
      kill()
      start([])
      post(mo, "Bad gain", flat_fielding, "2.4", "2.5")
    }

    expect mail_counts(since) == [0, 1, 0]
  })
}

test "a correction sends each defect's own mail, but not to someone whom it had reached" {
  play(() => {
    (ann, bo, mo) = flats_and_stack("2.4", "2.6")
    post(mo, "Bad fit", astrometry, "2.0", "2.5")
    post(mo, "Bad weights", stacking, "2.0", "")
    wait(1m)

    since = checkpoint()
    ann.send(correcting(1, made_with("2.4", [flat_fielding, astrometry, stacking])))
    expect mail_counts(since) == [2, 1, 0]

    // This would bring in D3, but it's refused, since it would escape D1.
    post(mo, "Bad gain", flat_fielding, "2.5", "2.6")
    expect ann.send(correcting(1, made_with("2.5", [flat_fielding, stacking]), revision: 1)) fails _
    bo.send(correcting(2, recipe("2.7", stacking, [1])))
    expect mail_counts(since) == [2, 1, 0]
  })
}
