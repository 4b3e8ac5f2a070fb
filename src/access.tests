import calls { Edit, Seen }
import server/access_test { Customer }
import server/scenarios { TestClient, anonymous }
import server/two_worlds
import ./account { joined, signed_in }
import ./helpers {
  collaboration, correcting, entry, post, recipe, record, replacing, report, stacking,
}
import ./imports
import ./main { play }
import ./people { invited }
import ./records { DefectNumber, Recipe, ResultNumber }
import ./steps { Wording }
import ./recording
import ./notes
import ./defects
import ./retiring

// This fails if a member can see or change what's another's, or use what's only for maintainers.
// It finds each export by itself, so whatever is meant to be shared has to be listed here.
test "each route keeps users apart" with scenarios {
  set_time_limit(5m)
  access_test.run(play, set_up_users, [
    :shared("/_calls/account/join"),
    :shared("/_calls/reset/*"),
    :shared("/_calls/steps/list"),
    :shared("/_calls/lineage/around"),
    :shared("/_calls/reruns/plan"),
    :shared("/_calls/impact/*"),
    :shared("/_calls/imports/outcome"),
    :shared("/_calls/results/*"),
    :shared("/_calls/search/*"),
    :shared("/_calls/recording/record"),
    // A replacement may use any listed step, and anyone's result as an input.
    :shared_input("POST /_calls/recording/replace", "steps"),
    :shared_input("POST /_calls/recording/replace", "inputs"),
    // So may a correction, and she's then rightly mailed about a colleague's defect. That only its
    // author can make one is in corrections.tests, and is proved of `State.rules`.
    :shared("/_calls/corrections/correct"),
    // A note may be about anyone's result.
    :shared_input("/_calls/notes/*", "number"),
  ])
}

// The test above lets a `:shared` route send anything. This one plays a scene twice, changing only
// a secret, and fails if any route then sends an outsider something different.
test "only maintainers can tell what a member's email address is" with scenarios {
  set_time_limit(5m)
  two_worlds.run(play, worlds => {
    (_, bo, mo) = collaboration()
    record(bo, "Stack", recipe("2.0", stacking))
    post(mo, "Bad weights", stacking, "2.0", "")
    _ = worlds.secretly_either(
      owner: mo,
      outsiders: [bo, anonymous()],
      () => mo.post_call(Server.people.invite("Cy", "cy@example.com", :astronomer)),
      () => mo.post_call(Server.people.invite("Cy", "cj@example.com", :astronomer)),
    )
    send_awkward_writes(bo)
  })
}

test "not even an admin can tell that a member has a note" with scenarios {
  set_time_limit(5m)
  two_worlds.run(play, worlds => {
    ((ann, _, _), admin) = (collaboration(), signed_in("admin"))
    record(admin, "Stack", recipe("2.0", stacking))
    post(admin, "Bad weights", stacking, "2.0", "")
    noting = Server.notes.save(ResultNumber(1), Edit.of("", "Doubtful"))
    _ = worlds.secretly(owner: ann, outsiders: [admin], () => ann.post_call(noting))
    send_awkward_writes(admin)
  })
}

// The first test wouldn't notice if a `:shared` query were opened to visitors.
test "a visitor can't tell a register from an empty one" with scenarios {
  set_time_limit(5m)
  two_worlds.run(play, worlds => {
    (mo, _) = invited("mo", :maintainer)
    _ = worlds.secretly(owner: mo, outsiders: [anonymous()], () => {
      step = mo.send(Server.steps.add(Wording { name: "Stack", purpose: "" }))
      post(mo, "Bad weights", step, "2.0", "")
      mo.post_call(Server.recording.record(entry("Stack", recipe("2.0", step))))
    })

    send_awkward_writes(anonymous())
  })
}

// two_worlds can't make up arguments that fit these.
fn send_awkward_writes(outsider: TestClient) {
  _ = outsider.post_call(replacing(1, "Stack", recipe("2.1", stacking)))
  _ = outsider.post_call(Server.imports.confirm("title,version,steps\nStack,2.1.0,Stack"))
  _ = outsider.post_call(correcting(1, recipe("2.2", stacking)))
  fixing = Edit.of(
    report("Bad weights", stacking, "2.0", ""),
    report("Bad weights", stacking, "2.0", "2.1"),
  )
  _ = outsider.post_call(Server.defects.revise(DefectNumber(1), fixing))
  _ = outsider.post_call(Server.defects.withdraw(DefectNumber(1), Seen.of(1), "A false alarm"))
  _ = outsider.post_call(Server.defects.reinstate(DefectNumber(1), Seen.of(2)))
  _ = outsider.post_call(Server.notes.save(ResultNumber(1), Edit.of("", "Mine")))
}

// List what a lower role may use after `except`, so that a route that's added later is refused too.
const only_for_admins = """
  /_calls/people/* except /_calls/people/list /_calls/people/invite /_calls/people/withdraw
  /_calls/people/set_disabled
  """

// This is called for each of two users, on one server. If the test can't make an export work, it
// prints a line to add here, and a release waits for that.
fn set_up_users(name: Str) -> Customer {
  (user, signed_out, admin) = (joined(name), joined("old-{name}"), signed_in("admin"))
  expect signed_out.post("/_calls/sign_out", "").status() == 204
  ((clerk, _), (leaver, leaver_id)) =
    (invited("clerk-{name}", :maintainer), invited("left-{name}", :maintainer))
  listed = ["First", "Second"].map(it => clerk.send(Server.steps.add(Wording {
    name: "{it} of {name}",
    purpose: "",
  })))

  made = entry("Result of {name}", Recipe { ..recipe("2.0", stacking), steps: listed })
  _ = user.send(Server.recording.replace(user.send(Server.recording.record(made)), made))
  mistyped = user.send(Server.recording.record(made))
  user.send(correcting(Int(mistyped), Recipe { ..recipe("2.0.1", stacking), steps: listed }))
  _ = user.send(Server.notes.save(mistyped, Edit.of("", "Note of {name}")))
  _ = user.send(Server.imports.confirm("title,version,steps\nRow of {name},2.0.0,First of {name}"))
  record(user, "Figure of {name}", recipe("2.0", listed[0], [Int(mistyped)]))
  _ = user.send(Server.retiring.offer(mistyped, :retire))
  posted = report("Defect of {name}", listed[0], "2.0", "2.1")
  defect = clerk.send(Server.defects.post(posted))
  widened = report("Defect of {name}", listed[0], "2.0", "2.2")
  _ = clerk.send(Server.defects.revise(defect, Edit.of(posted, widened)))
  clerk.send(Server.defects.withdraw(defect, Seen.of(1), "A false alarm"))
  clerk.send(Server.defects.reinstate(defect, Seen.of(2)))
  Customer {
    people: [user],
    staff: [copy admin, copy clerk],  // They may see every user's data.
    staff_only: [
      "/_calls/people/*", "/_calls/defects/*", "/_calls/steps/add", "/_calls/steps/reword",
    ],
    refused: [(signed_out, "/_calls/account/me"), (clerk, only_for_admins)],
    leavers: [(leaver, admin.new_call(Server.people.set_disabled(leaver_id, true)))],
  }
}
