// These tests break each rule in `State.rules` on purpose. The mutations never do, so nothing else
// would notice if a rule were weakened or removed.
import ./pipe { sample_details }

// Returns whether the rules let `user_id` make this edit, starting from a State in which Ann has a
// pipe.
fn is_allowed(user_id: Str, role: Role, make_edit: fn(edit State)) -> Bool {
  var before = State {}
  before.people.insert("ann", Person("Ann", "ann@example.com"))
  before.pipes.insert("1", Private("ann@example.com", Pipe { details: sample_details("ann") }))
  var after = copy before, tx = saved_state.fake_tx(user_id, Moment.epoch(), role.rank())
  make_edit(edit after)
  saved_state.run_rules(before, after, edit tx)
  tx.broken_rule is none
}

test "only the crew can add or rename someone else" {
  renamed = Person("Annie", "ann@example.com")
  expect is_allowed("ann", :homeowner, db => db.people.put("ann", renamed))
  expect is_allowed("cruz", :crew, db => db.people.put("ann", renamed))
  expect not is_allowed("bo", :homeowner, db => db.people.put("ann", renamed))
}

test "only the crew can change a pipe" {
  expect is_allowed("cruz", :crew, db => db.pipes.remove("1"))
  expect not is_allowed("ann", :homeowner, db => db.pipes.remove("1"))
}
