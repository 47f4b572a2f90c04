// These tests break each rule in `State.rules` on purpose. The mutations never do, so nothing else
// would notice if a rule were weakened or removed.
import calls { CallError }
import ./pipe { agreed_pipe, agreement, crack_at, sample_details }

// Returns whether the rules let `user_id` make this edit, starting from a State in which Ann has a
// pipe, and has agreed to the repair of 36–40 ft.
fn is_allowed(user_id: Str, role: Role, make_edit: fn(edit State)) -> Bool {
  var before = State {}
  before.people.insert("ann", Person("Ann", "ann@example.com"))
  before.pipes.insert("1", Private("ann@example.com", agreed_pipe([36, 44])))
  var after = copy before, tx = saved_state.fake_tx(user_id, Moment.epoch(), role.rank())
  make_edit(edit after)
  saved_state.run_rules(before, after, edit tx)
  tx.broken_rule is none
}

fn may_edit(user_id: Str, role: Role, make_edit: fn(edit Pipe) fails CallError) -> Bool {
  var pipe = agreed_pipe([36, 44])
  make_edit(edit pipe)
  is_allowed(user_id, role, db => db.pipes.put("1", Private(pipe.owner(), pipe)))
}

test "only the crew can add or rename someone else" {
  renamed = Person("Annie", "ann@example.com")
  expect is_allowed("ann", :homeowner, db => db.people.put("ann", renamed))
  expect is_allowed("cruz", :crew, db => db.people.put("ann", renamed))
  expect not is_allowed("bo", :homeowner, db => db.people.put("ann", renamed))
}

test "only the crew work on a pipe, and never on their own" {
  expect may_edit("cruz", :crew, pipe => pipe.record(crack_at(70)))
  expect not may_edit(each("ann", "bo"), :homeowner, pipe => pipe.record(crack_at(70)))
  expect not may_edit("ann", :admin, pipe => pipe.record(crack_at(70)))
  expect not is_allowed("ann", :crew, db => db.pipes.remove("1"))
}

test "only a pipe's homeowner agrees or declines" {
  expect may_edit("ann", :homeowner, pipe => pipe.answers[0].choice = :declined)
  expect not may_edit("cruz", :admin, pipe => pipe.answers[0].choice = :declined)
  expect not may_edit("cruz", :admin, pipe => pipe.answers[0].rate = 500)
  expect not may_edit("cruz", :crew, pipe => pipe.details = sample_details("bo"))
}

test "an answer lapses when its feet change" {
  expect not may_edit("cruz", :crew, pipe => pipe.record(crack_at(30)))
  expect not may_edit("ann", :homeowner, pipe => pipe.answers[0].feet.from = 39)
  expect may_edit("cruz", :crew, pipe => {
    pipe.record(crack_at(30))
    _ = pipe.lapse_answers(10)
  })
}
