// These tests break each rule in `State.rules` on purpose. The mutations never do, so nothing else
// would notice if a rule were weakened or removed.

fn sample_state() -> State {
  var sample = State {}
  for id in ["a", "b"] { sample.batches.insert(id, Batch { name: id }) }
  sample.subjects.insert("physics", Subject { name: "Physics" })
  sample
}

// Returns whether the rules let this person make this edit to the sample.
fn is_allowed(user_id: Str, role: Role, make_edit: fn(edit State)) -> Bool {
  before = sample_state()
  var after = copy before, tx = saved_state.fake_tx(user_id, Moment.epoch(), role.rank())
  make_edit(edit after)
  saved_state.run_rules(before, after, edit tx)
  tx.broken_rule is none
}

test "only the head can set someone else's name" {
  expect is_allowed("ann", :student, db => db.names.put("ann", "Ann"))
  expect not is_allowed("bo", :teacher, db => db.names.put("ann", "Ann"))
  expect is_allowed("bo", :head, db => db.names.put("ann", "Ann"))
}

test "only the head changes how the center is set up" {
  role = each(Role.student, Role.teacher, Role.head)
  expect is_allowed("ann", role, db => db.batches.put("c", Batch { name: "C" })) == (role is :head)
  expect is_allowed("ann", role, db => db.batches.remove("b")) == (role is :head)
  expect is_allowed("ann", role, db => db.subjects.remove("physics")) == (role is :head)
}
