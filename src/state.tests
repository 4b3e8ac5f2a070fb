// These tests break each rule in `State.rules` on purpose. The mutations never do, so nothing else
// would notice if a rule were weakened or removed.

const maintainer = Role.maintainer.rank()
const stacking = StepNumber(1)

fn sample_state() -> State {
  var sample = State {}
  sample.steps.insert(stacking, Step { name: "Stacking", purpose: "" })
  sample
}

// Returns whether the rules let `user_id` make this edit to the sample.
fn is_allowed(user_id: Str, role: Int = 0, make_edit: fn(edit State)) -> Bool {
  before = sample_state()
  var after = copy before, tx = saved_state.fake_tx(user_id, Moment.epoch(), role)
  make_edit(edit after)
  saved_state.run_rules(before, after, edit tx)
  tx.broken_rule is none
}

test "only a maintainer can set someone else's name" {
  expect is_allowed("ann", db => db.names.put("ann", "Ann"))
  expect not is_allowed("bo", db => db.names.put("ann", "Ann"))
  expect is_allowed("mo", maintainer, db => db.names.put("ann", "Ann"))
}

test "only a maintainer can list a step, and nobody can delete one" {
  (number, step) = (StepNumber(each(1, 2)), Step { name: "Deblending", purpose: "" })
  expect is_allowed("mo", maintainer, db => db.steps.put(number, step))
  expect not is_allowed("ann", db => db.steps.put(number, step))
  expect not is_allowed("mo", maintainer, db => db.steps.remove(stacking))
}
