// These tests break each rule in `State.rules` on purpose. The mutations never do, so nothing else
// would notice if a rule were weakened or removed. Each names the rule that it expects to break,
// or another rule could hide that.
import calls { CallError }
import ../share/feet { Distance, Foot, Stretch }
import ../share/plans { Answer }
import ./billing
import ./pipe {
  Stage, agreed_pipe, agreement, crack_at, minimum_agreement, sample_details, sample_pipe,
}

const anns_feet = Stretch { from: 36, to: 40 }
const anns_dig = Stretch { from: 36, to: 45 }

// Ann has agreed to the repair of 36–40 ft. The county's dig at 70 ft is finished.
fn anns_pipe(stage: Stage = :inspected) -> Pipe {
  var pipe = agreed_pipe([36, 44, 70])
  finish(edit pipe, 70, 71)
  Pipe { ..pipe, stage }
}

fn finish(edit pipe: Pipe, from: Distance, to: Distance) {
  if pipe.stage is not :open { pipe.open_trench(10) }
  _ = pipe.finish(Stretch { from, to }, State {}.terms(), Moment.epoch())
}

fn line_of(event: Event) -> Private<HistoryLine> {
  Private("1", HistoryLine { event, at: Moment.epoch(), author_id: "cruz" })
}

fn logged(admin: Str, was: Terms, now: Terms) -> TermsChange {
  TermsChange { at: Moment.epoch(), admin_email: "{admin}@example.com", was, now }
}

fn set_terms(edit db: State, admin: Str, gap: Gap, rate: Rate) {
  db.terms_log.insert(1, logged(admin, db.terms(), Terms { gap, rate }))
  (db.gap, db.rate) = (gap, rate)
}

const allowed = "allowed"

// Has `user_id` edit this State, and returns the first rule that's broken.
fn verdict_on(before: State, user_id: Str, role: Role, make_edit: fn(edit State)) -> Text {
  var after = copy before, tx = saved_state.fake_tx(user_id, Moment.epoch(), role.rank())
  make_edit(edit after)
  saved_state.run_rules(before, after, edit tx)
  if tx.broken_rule is some(broken) { "{broken.text()}" } else { allowed }
}

// The same for a county whose one pipe is `was`.
fn verdict(
  user_id: Str,
  role: Role,
  was: Pipe? = none,
  first_line: Event? = none,
  make_edit: fn(edit State),
) -> Text {
  var before = State {}
  before.people.insert("ann", Person("Ann", "ann@example.com"))
  before.people.insert("al", Person("Al", "al@example.com"))
  before.terms_log.insert(0, logged("al", Terms { gap: 20, rate: 185 }, before.terms()))
  pipe = was else anns_pipe()
  before.pipes.insert("1", Private(pipe.owner(), pipe))
  issue_bills(edit before, pipe)
  before.history.insert(("1", 0), line_of(first_line else :agreed(anns_feet, 740)))
  verdict_on(before, user_id, role, make_edit)
}

fn pipe_verdict(
  user_id: Str,
  role: Role,
  was: Pipe? = none,
  lines: [Event] = [],
  make_edit: fn(edit Pipe) fails CallError,
) -> Text {
  var pipe = was else anns_pipe()
  make_edit(edit pipe)
  verdict(user_id, role, was, db => {
    db.pipes.put("1", Private(pipe.owner(), pipe))
    for i, event in lines { db.history.insert(("1", i + 1), line_of(event)) }
    issue_bills(edit db, pipe)
  })
}

fn issue_bills(edit db: State, pipe: Pipe) {
  for position, repair in pipe.repairs {
    if db.bills.has(("1", position)) { continue }
    _ = billing.issue(edit db, ("1", position), pipe.details.address, repair, Moment.epoch())
  }
}

test "an answer lapses when a new gap changes its feet or its agreed price" {
  rule = "an answer lapses when a new gap changes its feet or its agreed price"
  expect verdict("al", :admin, db => set_terms(edit db, "al", 8, 185)) == rule
}

test "a pipe's history is only ever added to" {
  rule = "a pipe's history is only ever added to"
  expect verdict("cruz", :crew, db => db.history.put(("1", 1), line_of(:opened))) == allowed
  expect verdict("cruz", :admin, db => db.history.put(("1", 0), line_of(:opened))) == rule
  expect verdict("cruz", :admin, db => db.history.remove(("1", 0))) == rule
}

test "only the crew work on a pipe, and never on their own" {
  rule = "only the crew work on a pipe, and never on their own"
  expect pipe_verdict("cruz", :crew, pipe => pipe.record(crack_at(70))) == allowed
  expect pipe_verdict(each("ann", "bo"), :homeowner, pipe => pipe.record(crack_at(70))) == rule
  expect pipe_verdict("ann", :admin, pipe => pipe.record(crack_at(70))) == rule
  expect verdict("ann", :crew, db => db.pipes.remove("1")) == rule
}

test "only a pipe's homeowner agrees or declines" {
  rule = "only a pipe's homeowner agrees or declines"
  expect pipe_verdict(
    "ann",
    :homeowner,
    lines: [:withdrew(anns_feet)],
    pipe => pipe.answers[0].choice = :declined,
  ) == allowed
  expect pipe_verdict("cruz", :admin, pipe => pipe.answers[0].choice = :declined) == rule
  expect pipe_verdict("cruz", :admin, pipe => pipe.answers[0].rate = 500) == rule
  expect pipe_verdict("cruz", :crew, pipe => pipe.details = sample_details("bo")) == rule
}

test "an answer lapses when its feet or its agreed price change" {
  rule = "an answer lapses when its feet or its agreed price change"
  expect pipe_verdict("cruz", :crew, pipe => pipe.record(crack_at(30))) == rule
  lapsing = pipe_verdict("cruz", :crew, lines: [:lapsed(anns_feet, 740)], pipe => {
    pipe.record(crack_at(30))
    _ = pipe.lapse_answers(10)
  })

  expect lapsing == allowed
}

// Ann has agreed to the minimum of $900 for 39–40 ft.
fn at_minimum() -> Pipe {
  Pipe { ..sample_pipe([39]), answers: [minimum_agreement(Stretch { from: 39, to: 40 })] }
}

test "an agreement lapses when its price changes, though its feet don't" {
  lapsed = Event.lapsed(Stretch { from: 39, to: 40 }, 900)
  expect pipe_verdict("cruz", :crew, at_minimum(), pipe => pipe.record(crack_at(40)))
    == "an answer lapses when its feet or its agreed price change"
  lapsing = pipe_verdict("cruz", :crew, at_minimum(), [lapsed], pipe => {
    pipe.record(crack_at(40))
    _ = pipe.lapse_answers(10)
  })

  expect lapsing == allowed
}

const grown = Stretch { from: 37, to: 40 }

// A crack is found at 37 ft, and `extension` becomes the pipe's one answer.
fn extending(was: Pipe, extension: Answer, lines: [Event]) -> Text {
  pipe_verdict("cruz", :crew, was, lines, pipe => {
    pipe.record(crack_at(37))
    pipe.answers = [extension]
  })
}

test "only a finding extends an agreement, at the same price and over no other answer" {
  rule = "only a pipe's homeowner agrees or declines"
  (fair, line) = (minimum_agreement(grown), Event.extended(grown, 900))
  expect extending(at_minimum(), fair, [line]) == allowed
  expect extending(at_minimum(), minimum_agreement(grown, 901), [line]) == rule
  expect extending(agreed_pipe([39]), agreement(grown), [:extended(grown, 555)]) == rule
  expect pipe_verdict("cruz", :crew, at_minimum(), [line], pipe => pipe.answers = [fair]) == rule

  other = Answer {
    ..minimum_agreement(Stretch { from: 37, to: 38 }),
    choice: each(:agreed, :declined),
  }

  expect extending(Pipe { ..at_minimum(), answers: at_minimum().answers + [other] }, fair, [line])
    == rule
}

test "an extended agreement gets a line that says so" {
  lines: List<Event> = each([], [:agreed(grown, 900)], [:extended(grown, 555)])
  expect extending(at_minimum(), minimum_agreement(grown), lines) == unrecorded
}

test "a pipe is private to the homeowner that it names" {
  rule = "a pipe is private to the homeowner that it names"
  misfiled = Private("bo@example.com", anns_pipe())
  expect verdict("cruz", :crew, db => db.pipes.put("1", misfiled)) == rule
}

// The crew dug their part of 36–45 ft with no agreement, so the offer of 36–37 ft has closed.
fn passed_over() -> Pipe {
  var pipe = sample_pipe([36, 44])
  finish(edit pipe, 36, 45)
  pipe
}

fn answering(was: Pipe, answer: Answer) -> Text {
  line = Event.agreed(answer.feet, answer.price())
  pipe_verdict("ann", :homeowner, was, [line], pipe => pipe.give_answer(answer))
}

test "an offer has one answer at most" {
  rule = "an offer has one answer at most"
  declined = Answer { ..agreement(anns_feet), choice: :declined }
  expect pipe_verdict("ann", :homeowner, anns_pipe(:open), pipe => pipe.answers.insert(0, declined))
    == rule
}

test "a closed job has no answers" {
  expect pipe_verdict("cruz", :crew, passed_over(), pipe => pipe.close_job(10)) == allowed
  closing =
    pipe_verdict("cruz", :crew, pipe => (pipe.stage, pipe.moves) = (:closed, pipe.moves + 1))
  expect closing == "a closed job has no answers"
}

test "an answer is to an open offer, and an agreement is on the county's terms" {
  rule = "an answer is to an open offer, and an agreement is on the county's terms"
  (unanswered, fair) = (sample_pipe([36, 44]), agreement(anns_feet))
  expect answering(Pipe { ..unanswered, stage: each(:inspected, :open) }, fair) == allowed
  expect answering(unanswered, Answer { ..fair, rate: each(184.99, 185.01) }) == rule
  expect pipe_verdict("ann", :homeowner, pipe => pipe.answers[0].feet.from = 39) == rule
  expect answering(Pipe { ..unanswered, stage: :closed }, fair) == rule
  expect answering(passed_over(), agreement(Stretch { from: 36, to: 37 })) == rule
  expect answering(Pipe { ..unanswered, answers: [Answer { ..fair, rate: 150 }] }, fair) == rule
}

test "an agreement has the county's minimum, and is at that price just if its dig calls for it" {
  (cracks, minimum, is_at_minimum, is_fair): (List<Foot>, Minimum, Bool, Bool) = each(
    ([39], 900, true, true),
    ([39], 900, false, false),
    ([39], 800, true, false),
    ([39, 40], 900, false, true),
    ([39, 40], 900, true, false),
    ([39, 40], 0, false, false),
  )

  answer = Answer { ..agreement(Stretch { from: 39, to: 40 }), minimum, is_at_minimum }
  change = Change {
    was: sample_pipe(cracks),
    now: Pipe { ..sample_pipe(cracks), answers: [answer] },
  }

  expect change.answers_only_open_offers(Terms { gap: 10, rate: 185, minimum: 900 }) == is_fair
}

test "an answer can't be to terms that are set in the same change" {
  (gap, rate, to) = each((Gap(8), Rate(185), Distance(37)), (Gap(10), Rate(1), Distance(40)))
  was = sample_pipe([36, 44])
  now = Pipe { ..was, answers: [Answer { ..agreement(Stretch { from: 36, to }), rate }] }
  both = verdict("ann", :admin, was, db => {
    set_terms(edit db, "ann", gap, rate)
    db.pipes.put("1", Private(now.owner(), now))
  })

  expect both == "an answer is to an open offer, and an agreement is on the county's terms"
}

test "only the crew close or reopen an offer" {
  rule = "only the crew close or reopen an offer"
  expect pipe_verdict("cruz", :crew, passed_over(), pipe => pipe.reopen_job()) == allowed
  expect pipe_verdict("ann", :admin, passed_over(), pipe => pipe.reopen_job()) == rule
  expect pipe_verdict("ann", :homeowner, pipe => pipe.answers[0].choice = :closed) == rule
}

test "an agreement stands until its feet or its price change" {
  rule = "an agreement stands until its feet or its price change"
  expect pipe_verdict(
    "ann",
    :homeowner,
    lines: [:withdrew(anns_feet)],
    pipe => pipe.answers.clear(),
  ) == allowed
  expect pipe_verdict("ann", :homeowner, anns_pipe(:open), pipe => pipe.answers.clear()) == rule
  expect pipe_verdict("cruz", :crew, pipe => pipe.answers.clear()) == rule
  expect verdict("cruz", :crew, agreed_pipe([36]), db => db.pipes.remove("1")) == rule
}

test "a pipe that anyone has agreed on is never removed" {
  rule = "a pipe that anyone has agreed on is never removed"
  (role, empty): (Role, Pipe) = (each(:crew, :admin), sample_pipe([]))
  expect verdict("cruz", role, empty, db => db.pipes.remove("1")) == rule
  expect verdict("cruz", role, empty, :declined(anns_feet), db => db.pipes.remove("1")) == allowed
}

test "a pipe is never given an address that another has" {
  rule = "a pipe is never given an address that another has"
  var second = sample_pipe([])
  second.details.address = each("12 ann Lane\u{2800}", "14 ann Lane")
  adding = verdict("cruz", :crew, db => db.pipes.insert("2", Private(second.owner(), second)))
  expect adding == if second.details.address == "14 ann Lane" { allowed } else { rule }
}

test "no new gap or email address ends an agreement in an open trench" {
  rule = "no new gap or email address ends an agreement in an open trench"
  was = anns_pipe(each(:inspected, :open))
  var now = copy was
  _ = now.lapse_answers(8)
  regrouping = verdict("al", :admin, was, db => {
    set_terms(edit db, "al", 8, 185)
    db.pipes.put("1", Private(now.owner(), now))
    db.history.insert(("1", 1), line_of(:lapsed(anns_feet, 740)))
  })

  transferring = pipe_verdict("cruz", :crew, was, [:transferred], pipe => {
    (pipe.details, pipe.answers) = (sample_details("bo"), [])
  })

  expected = if was.stage is :open { rule } else { allowed }
  expect regrouping == expected and transferring == expected
}

test "each move of a job is counted" {
  rule = "each move of a job is counted"
  expect pipe_verdict("cruz", :crew, pipe => pipe.open_trench(10)) == allowed
  expect pipe_verdict("cruz", :crew, pipe => pipe.stage = :open) == rule
  expect pipe_verdict("cruz", :crew, pipe => pipe.moves -= 1) == rule
}

test "a finished dig never changes, and nor does whose it is" {
  rule = "a finished dig never changes, and nor does whose it is"
  expect pipe_verdict("cruz", :admin, pipe => pipe.repairs.clear()) == rule
  expect pipe_verdict("cruz", :admin, pipe => pipe.repairs[0].feet.to = 75) == rule
  expect verdict("cruz", :admin, passed_over(), db => db.pipes.remove("1")) == rule
  moving_line = pipe_verdict("cruz", :admin, pipe => {
    pipe.details.county_line = 75
    _ = pipe.lapse_answers(10)
  })

  expect moving_line == rule
}

test "nobody is charged for anything but what they agreed to" {
  rule = "nobody is charged for anything but what they agreed to"
  expect finish_and(_ => {}) == allowed
  expect finish_and(pipe => pipe.repairs[1].agreement = none) == rule
  expect finish_and(pipe => pipe.repairs.push(copy pipe.repairs[1])) == rule

  (agreed, bo) = (agreement(anns_feet), sample_details("bo").owner_email)
  expect finish_and(pipe => pipe.repairs[1].homeowner = bo) == rule
  expect finish_and(pipe => pipe.repairs[1].agreement = Answer { ..agreed, rate: 186 }) == rule
}

fn finish_and(tamper: fn(edit Pipe)) -> Text {
  pipe_verdict("cruz", :crew, lines: [:finished(anns_dig, 740)], pipe => {
    finish(edit pipe, 36, 45)
    tamper(edit pipe)
  })
}

const unrecorded = "each agreement, lapse and charge gets its line of history"

// The history already has a line just like this one, which mustn't count.
test "an agreement gets a line of its own, with its price" {
  (lines, expected): (List<Event>, Text) = each(
    ([:agreed(anns_feet, 740)], allowed),
    ([:agreed(anns_feet, 185)], unrecorded),
    ([], unrecorded),
  )

  unanswered = sample_pipe([36, 44])
  expect pipe_verdict(
    "ann",
    :homeowner,
    unanswered,
    lines,
    pipe => pipe.give_answer(agreement(anns_feet)),
  ) == expected
}

test "an agreement that ends gets a line that says how" {
  (withdrew, lapsed) = (Event.withdrew(anns_feet), Event.lapsed(anns_feet, 740))
  line = each(withdrew, lapsed, Event.lapsed(anns_feet, 185), Event.transferred)

  withdrawing = pipe_verdict("ann", :homeowner, lines: [line], pipe => pipe.answers.clear())
  lapsing = pipe_verdict("cruz", :crew, lines: [line], pipe => {
    pipe.record(crack_at(30))
    _ = pipe.lapse_answers(10)
  })

  transferring =
    pipe_verdict("cruz", :crew, lines: [line], pipe => pipe.set_details(sample_details("bo")))
  expect withdrawing == if line == withdrew { allowed } else { unrecorded }
  expect lapsing == if line == lapsed { allowed } else { unrecorded }
  expect transferring == if line is :transferred { allowed } else { unrecorded }
}

test "a finished dig gets a line, with its feet and its charge" {
  wrong: Event =
    each(:finished(anns_dig, none), :finished(anns_dig, 185), :finished(anns_feet, 740))
  expect pipe_verdict("cruz", :crew, lines: [wrong], pipe => finish(edit pipe, 36, 45))
    == unrecorded
}

// Her dig is the second to be finished, and has bill 1.
fn charged_pipe() -> Pipe {
  var pipe = anns_pipe()
  finish(edit pipe, 36, 45)
  pipe
}

// The history says that Ann agreed to a charge that was saved as Bo's. This gives it to `name`.
fn correcting(name: Str, is_billed: Bool = false, tamper: fn(edit Pipe)) -> Text {
  var before = State {}, pipe = Pipe { ..charged_pipe(), details: sample_details("bo") }
  pipe.repairs[1].homeowner = pipe.details.owner_email
  before.people.insert("ann", Person("Ann", "ann@example.com"))
  before.pipes.insert("1", Private(pipe.owner(), pipe))
  agreed = HistoryLine { event: :agreed(anns_feet, 740), at: Moment.epoch(), author_id: "ann" }
  before.history.insert(("1", 0), Private("1", agreed))
  for i, repair in pipe.repairs {
    before.history.insert(("1", i + 1), line_of(:finished(repair.feet, repair.agreement?.price())))
  }

  if is_billed { issue_bills(edit before, pipe) }
  pipe.repairs[1].homeowner = sample_details(name).owner_email
  tamper(edit pipe)
  verdict_on(before, "cruz", :admin, db => db.pipes.put("1", Private(pipe.owner(), pipe)))
}

test "a charge only goes to another address if that agreed to it, and there's no bill yet" {
  rule = "a finished dig never changes, and nor does whose it is"
  expect correcting("ann", _ => {}) == allowed
  expect correcting("cy", _ => {}) == rule
  expect correcting("ann", is_billed: true, _ => {}) == rule
  expect correcting("ann", pipe => pipe.repairs[1].feet.to = 46) == rule
}
