// What the tests in rules/ share. They break each rule on purpose. The mutations never do, so
// nothing else would notice if a rule were weakened or removed. Each names the rule that it expects
// to break, or another rule could hide that.
import calls { CallError }
import ../share/feet { Distance, Stretch }
import ./billing
import ./pipe { Stage, agreed_pipe, agreement, crack_at, minimum_agreement, sample_pipe }

const anns_feet = Stretch { from: 36, to: 40 }
const anns_dig = Stretch { from: 36, to: 45 }

// Ann has agreed to the repair of 36–40 ft. The county's dig at 70 ft is finished.
fn partly_dug(stage: Stage = :inspected) -> Pipe {
  var pipe = agreed_pipe([36, 44, 70])
  finish(edit pipe, 70, 71)
  Pipe { ..pipe, stage }
}

// Ann has agreed to the minimum of $900 for 39–40 ft.
fn at_minimum() -> Pipe {
  Pipe { ..sample_pipe([39]), answers: [minimum_agreement(Stretch { from: 39, to: 40 })] }
}

// The crew dug their part of 36–45 ft with no agreement, so the offer of 36–37 ft has closed.
fn passed_over() -> Pipe {
  var pipe = sample_pipe([36, 44])
  finish(edit pipe, 36, 45)
  pipe
}

// Her dig is the second to be finished, and has bill 1.
fn charged_pipe() -> Pipe {
  var pipe = partly_dug()
  finish(edit pipe, 36, 45)
  pipe
}

fn finish(edit pipe: Pipe, from: Distance, to: Distance) {
  if pipe.stage is not :open { pipe.open_trench(10) }
  _ = pipe.finish(Stretch { from, to }, State {}.terms(), Moment.epoch())
}

fn line_of(event: Event) -> Private<HistoryLine> {
  Private("1", HistoryLine { event, at: Moment.epoch(), author_id: "cruz" })
}

fn logged(admin: Str, was: Terms, now: Terms) -> TermsChange {
  TermsChange { at: Moment.epoch(), admin_email: "{admin}@example.com", was, now }
}

fn set_terms(edit db: State, admin: Str, gap: Gap, rate: Rate) {
  db.terms_log.insert(1, logged(admin, db.terms(), Terms { gap, rate }))
  (db.gap, db.rate) = (gap, rate)
}

const allowed = "allowed"

// Has `user_id` edit this State, and returns the first rule that's broken.
fn verdict_on(before: State, user_id: Str, role: Role, make_edit: fn(edit State)) -> Text {
  var after = copy before, tx = saved_state.fake_tx(user_id, Moment.epoch(), role.rank())
  make_edit(edit after)
  saved_state.run_rules(before, after, edit tx)
  if tx.broken_rule is some(broken) { "{broken.text()}" } else { allowed }
}

// The same for a county whose one pipe is `was`.
fn verdict(
  user_id: Str,
  role: Role,
  was: Pipe? = none,
  first_line: Event? = none,
  make_edit: fn(edit State),
) -> Text {
  var before = State {}
  before.people.insert("ann", Person("Ann", "ann@example.com"))
  before.people.insert("al", Person("Al", "al@example.com"))
  before.terms_log.insert(0, logged("al", Terms { gap: 20, rate: 185 }, before.terms()))
  pipe = was else partly_dug()
  before.pipes.insert("1", Private(pipe.owner(), pipe))
  issue_bills(edit before, pipe)
  before.history.insert(("1", 0), line_of(first_line else :agreed(anns_feet, 740)))
  verdict_on(before, user_id, role, make_edit)
}

fn pipe_verdict(
  user_id: Str,
  role: Role,
  was: Pipe? = none,
  lines: [Event] = [],
  make_edit: fn(edit Pipe) fails CallError,
) -> Text {
  var pipe = was else partly_dug()
  make_edit(edit pipe)
  verdict(user_id, role, was, db => {
    db.pipes.put("1", Private(pipe.owner(), pipe))
    for i, event in lines { db.history.insert(("1", i + 1), line_of(event)) }
    issue_bills(edit db, pipe)
  })
}

const grown = Stretch { from: 37, to: 40 }

// A crack is found at 37 ft, and `extension` becomes the pipe's one answer.
fn extending(was: Pipe, extension: Answer, lines: [Event]) -> Text {
  pipe_verdict("cruz", :crew, was, lines, pipe => {
    pipe.record(crack_at(37))
    pipe.answers = [extension]
  })
}

fn issue_bills(edit db: State, pipe: Pipe) {
  for position, repair in pipe.repairs {
    if db.bills.has(("1", position)) { continue }
    _ = billing.issue(edit db, ("1", position), pipe.details.address, repair, Moment.epoch())
  }
}
