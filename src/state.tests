// These tests break each rule in `State.rules` on purpose. The mutations never do, so nothing else
// would notice if a rule were weakened or removed.
import calls { CallError }
import ../share/feet { Distance, Stretch }
import ./pipe { Answer, Stage, agreed_pipe, agreement, crack_at, sample_details }

// Ann has agreed to the repair of 36–40 ft. The county's dig at 70 ft is finished.
fn anns_pipe() -> Pipe {
  var pipe = agreed_pipe([36, 44, 70])
  finish(edit pipe, 70, 71)
  pipe
}

fn finish(edit pipe: Pipe, from: Distance, to: Distance) {
  pipe.stage = :open
  _ = pipe.finish(Stretch { from, to }, State {}.terms(), Moment.epoch())
}

fn entry(event: Event) -> Private<Entry> {
  Private("1", Entry { event, at: Moment.epoch(), author_id: "cruz" })
}

// Returns whether the rules let `user_id` make this edit, starting from a State that has one pipe.
fn is_allowed(
  user_id: Str,
  role: Role,
  stage: Stage = :inspected,
  make_edit: fn(edit State),
) -> Bool {
  var before = State {}
  before.people.insert("ann", Person("Ann", "ann@example.com"))
  before.pipes.insert("1", Private("ann@example.com", Pipe { ..anns_pipe(), stage }))
  before.history.insert(("1", 0), entry(:added))
  var after = copy before, tx = saved_state.fake_tx(user_id, Moment.epoch(), role.rank())
  make_edit(edit after)
  saved_state.run_rules(before, after, edit tx)
  tx.broken_rule is none
}

fn may_edit(
  user_id: Str,
  role: Role,
  stage: Stage = :inspected,
  make_edit: fn(edit Pipe) fails CallError,
) -> Bool {
  var pipe = Pipe { ..anns_pipe(), stage }
  make_edit(edit pipe)
  is_allowed(user_id, role, stage, db => db.pipes.put("1", Private(pipe.owner(), pipe)))
}

test "only the crew can add or rename someone else" {
  renamed = Person("Annie", "ann@example.com")
  expect is_allowed("ann", :homeowner, db => db.people.put("ann", renamed))
  expect is_allowed("cruz", :crew, db => db.people.put("ann", renamed))
  expect not is_allowed("bo", :homeowner, db => db.people.put("ann", renamed))
}

test "nobody takes over a pipe by changing their email address" {
  expect not is_allowed(
    "ann",
    :homeowner,
    db => db.people.put("ann", Person("Ann", "bo@example.com")),
  )
}

test "only an admin sets the gap and the rate" {
  expect is_allowed("al", :admin, db => (db.gap, db.rate) = (12, 200))
  expect not is_allowed("cruz", :crew, db => db.gap = 12)
  expect not is_allowed("cruz", :crew, db => db.rate = 200)
}

test "an answer lapses when a new gap changes its feet" {
  expect not is_allowed("al", :admin, db => db.gap = 8)
}

test "a pipe's history is only ever added to" {
  expect is_allowed("cruz", :crew, db => db.history.put(("1", 1), entry(:opened)))
  expect not is_allowed("cruz", :admin, db => db.history.put(("1", 0), entry(:opened)))
  expect not is_allowed("cruz", :admin, db => db.history.remove(("1", 0)))
}

test "only the crew work on a pipe, and never on their own" {
  expect may_edit("cruz", :crew, pipe => pipe.record(crack_at(70)))
  expect not may_edit(each("ann", "bo"), :homeowner, pipe => pipe.record(crack_at(70)))
  expect not may_edit("ann", :admin, pipe => pipe.record(crack_at(70)))
  expect not is_allowed("ann", :crew, db => db.pipes.remove("1"))
}

test "only a pipe's homeowner agrees or declines" {
  expect may_edit("ann", :homeowner, pipe => pipe.answers[0].choice = :declined)
  expect not may_edit("cruz", :admin, pipe => pipe.answers[0].choice = :declined)
  expect not may_edit("cruz", :admin, pipe => pipe.answers[0].rate = 500)
  expect not may_edit("cruz", :crew, pipe => pipe.details = sample_details("bo"))
}

test "an answer lapses when its feet change" {
  expect not may_edit("cruz", :crew, pipe => pipe.record(crack_at(30)))
  expect not may_edit("ann", :homeowner, pipe => pipe.answers[0].feet.from = 39)
  expect may_edit("cruz", :crew, pipe => {
    pipe.record(crack_at(30))
    _ = pipe.lapse_answers(10)
  })
}

test "a pipe is private to the homeowner that it names" {
  misfiled = Private("bo@example.com", anns_pipe())
  expect not is_allowed("cruz", :crew, db => db.pipes.put("1", misfiled))
}

test "an agreement stands until its feet change" {
  expect may_edit("ann", :homeowner, pipe => pipe.answers.clear())
  expect not may_edit("ann", :homeowner, :open, pipe => pipe.answers.clear())
  expect not may_edit("cruz", :crew, pipe => pipe.answers.clear())
}

test "a finished dig never changes, and nor does whose it is" {
  expect not may_edit("cruz", :admin, pipe => pipe.repairs.clear())
  expect not may_edit("cruz", :admin, pipe => pipe.repairs[0].feet.to = 75)
  expect not is_allowed("cruz", :admin, db => db.pipes.remove("1"))
  expect not may_edit("cruz", :admin, pipe => {
    pipe.details.county_line = 75
    _ = pipe.lapse_answers(10)
  })
}

test "nobody is charged for anything but what they agreed to" {
  expect may_edit("cruz", :crew, pipe => finish(edit pipe, 36, 45))
  expect not may_finish_and(pipe => pipe.repairs[1].agreement = none)
  expect not may_finish_and(pipe => pipe.repairs.push(copy pipe.repairs[1]))

  agreed = agreement(Stretch { from: 36, to: 40 })
  expect not may_finish_and(pipe => pipe.repairs[1].agreement = Answer { ..agreed, rate: 186 })
}

fn may_finish_and(tamper: fn(edit Pipe)) -> Bool {
  may_edit("cruz", :crew, pipe => {
    finish(edit pipe, 36, 45)
    tamper(edit pipe)
  })
}
