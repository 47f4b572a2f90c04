import ../../share/feet { Distance, Foot, Stretch }
import ../pipe { agreed_pipe, agreement, crack_at, minimum_agreement, sample_details, sample_pipe }

test "only the crew work on a pipe, and never on their own" {
  rule = "only the crew work on a pipe, and never on their own"
  expect pipe_verdict("cruz", :crew, pipe => pipe.record(crack_at(70))) == allowed
  expect pipe_verdict(each("ann", "bo"), :homeowner, pipe => pipe.record(crack_at(70))) == rule
  expect pipe_verdict("ann", :admin, pipe => pipe.record(crack_at(70))) == rule
  expect verdict("ann", :crew, db => db.pipes.remove("1")) == rule
}

test "only a pipe's homeowner agrees or declines" {
  rule = "only a pipe's homeowner agrees or declines"
  expect pipe_verdict(
    "ann",
    :homeowner,
    lines: [:withdrew(anns_feet)],
    pipe => pipe.answers[0].choice = :declined,
  ) == allowed
  expect pipe_verdict("cruz", :admin, pipe => pipe.answers[0].choice = :declined) == rule
  expect pipe_verdict("cruz", :admin, pipe => pipe.answers[0].rate = 500) == rule
  expect pipe_verdict("cruz", :crew, pipe => pipe.details = sample_details("bo")) == rule
}

test "only a finding extends an agreement, at the same price and over no other answer" {
  rule = "only a pipe's homeowner agrees or declines"
  (fair, line) = (minimum_agreement(grown), Event.extended(grown, 900))
  expect extending(at_minimum(), fair, [line]) == allowed
  expect extending(at_minimum(), minimum_agreement(grown, 901), [line]) == rule
  expect extending(agreed_pipe([39]), agreement(grown), [:extended(grown, 555)]) == rule
  expect pipe_verdict("cruz", :crew, at_minimum(), [line], pipe => pipe.answers = [fair]) == rule

  other = Answer {
    ..minimum_agreement(Stretch { from: 37, to: 38 }),
    choice: each(:agreed, :declined),
  }

  expect extending(Pipe { ..at_minimum(), answers: at_minimum().answers + [other] }, fair, [line])
    == rule
}

fn answering(was: Pipe, answer: Answer) -> Text {
  line = Event.agreed(answer.feet, answer.price())
  pipe_verdict("ann", :homeowner, was, [line], pipe => pipe.give_answer(answer))
}

test "an answer is to an open offer, and an agreement is on the county's terms" {
  rule = "an answer is to an open offer, and an agreement is on the county's terms"
  (unanswered, fair) = (sample_pipe([36, 44]), agreement(anns_feet))
  expect answering(Pipe { ..unanswered, stage: each(:inspected, :open) }, fair) == allowed
  expect answering(unanswered, Answer { ..fair, rate: each(184.99, 185.01) }) == rule
  expect pipe_verdict("ann", :homeowner, pipe => pipe.answers[0].feet.from = 39) == rule
  expect answering(Pipe { ..unanswered, stage: :closed }, fair) == rule
  expect answering(passed_over(), agreement(Stretch { from: 36, to: 37 })) == rule
  expect answering(Pipe { ..unanswered, answers: [Answer { ..fair, rate: 150 }] }, fair) == rule
}

test "an agreement has the county's minimum, and is at that price just if its dig calls for it" {
  (cracks, minimum, is_at_minimum, is_allowed): (List<Foot>, Minimum, Bool, Bool) = each(
    ([39], 900, true, true),
    ([39], 900, false, false),
    ([39], 800, true, false),
    ([39, 40], 900, false, true),
    ([39, 40], 900, true, false),
    ([39, 40], 0, false, false),
  )

  answer = Answer { ..agreement(Stretch { from: 39, to: 40 }), minimum, is_at_minimum }
  change = PipeChange {
    was: sample_pipe(cracks),
    now: Pipe { ..sample_pipe(cracks), answers: [answer] },
  }

  expect change.answers_only_open_offers(Terms { gap: 10, rate: 185, minimum: 900 }) == is_allowed
}

test "an answer can't be to terms that are set in the same change" {
  (gap, rate, to) = each((Gap(8), Rate(185), Distance(37)), (Gap(10), Rate(1), Distance(40)))
  was = sample_pipe([36, 44])
  now = Pipe { ..was, answers: [Answer { ..agreement(Stretch { from: 36, to }), rate }] }
  both = verdict("ann", :admin, was, db => {
    set_terms(edit db, "ann", gap, rate)
    db.pipes.put("1", Private(now.owner(), now))
  })

  expect both == "an answer is to an open offer, and an agreement is on the county's terms"
}

test "only the crew close or reopen an offer" {
  rule = "only the crew close or reopen an offer"
  expect pipe_verdict("cruz", :crew, passed_over(), pipe => pipe.reopen_job()) == allowed
  expect pipe_verdict("ann", :admin, passed_over(), pipe => pipe.reopen_job()) == rule
  expect pipe_verdict("ann", :homeowner, pipe => pipe.answers[0].choice = :closed) == rule
}

test "an agreement stands until its feet or its price change" {
  rule = "an agreement stands until its feet or its price change"
  expect pipe_verdict(
    "ann",
    :homeowner,
    lines: [:withdrew(anns_feet)],
    pipe => pipe.answers.clear(),
  ) == allowed
  expect pipe_verdict("ann", :homeowner, partly_dug(:open), pipe => pipe.answers.clear()) == rule
  expect pipe_verdict("cruz", :crew, pipe => pipe.answers.clear()) == rule
  expect verdict("cruz", :crew, agreed_pipe([36]), db => db.pipes.remove("1")) == rule
}

test "a pipe is never given an address that another has" {
  rule = "a pipe is never given an address that another has"
  var second = sample_pipe([])
  second.details.address = each("12 ann Lane\u{2800}", "14 ann Lane")
  adding = verdict("cruz", :crew, db => db.pipes.insert("2", Private(second.owner(), second)))
  expect adding == if second.details.address == "14 ann Lane" { allowed } else { rule }
}

test "no new gap or email address ends an agreement in an open trench" {
  rule = "no new gap or email address ends an agreement in an open trench"
  was = partly_dug(each(:inspected, :open))
  var now = copy was
  _ = now.lapse_answers(8)
  regrouping = verdict("al", :admin, was, db => {
    set_terms(edit db, "al", 8, 185)
    db.pipes.put("1", Private(now.owner(), now))
    db.history.insert(("1", 1), line_of(:lapsed(anns_feet, 740)))
  })

  transferring = pipe_verdict("cruz", :crew, was, [:transferred], pipe => {
    (pipe.details, pipe.answers) = (sample_details("bo"), [])
  })

  expected = if was.stage is :open { rule } else { allowed }
  expect regrouping == expected and transferring == expected
}

test "each move of a job is counted" {
  rule = "each move of a job is counted"
  expect pipe_verdict("cruz", :crew, pipe => pipe.open_trench(10)) == allowed
  expect pipe_verdict("cruz", :crew, pipe => pipe.stage = :open) == rule
  expect pipe_verdict("cruz", :crew, pipe => pipe.moves -= 1) == rule
}

test "a finished dig never changes, and nor does whose it is" {
  rule = "a finished dig never changes, and nor does whose it is"
  expect pipe_verdict("cruz", :admin, pipe => pipe.repairs.clear()) == rule
  expect pipe_verdict("cruz", :admin, pipe => pipe.repairs[0].feet.to = 75) == rule
  expect verdict("cruz", :admin, passed_over(), db => db.pipes.remove("1")) == rule
  moving_line = pipe_verdict("cruz", :admin, pipe => {
    pipe.details.county_line = 75
    _ = pipe.lapse_answers(10)
  })

  expect moving_line == rule
}

test "nobody is charged for anything but what they agreed to" {
  rule = "nobody is charged for anything but what they agreed to"
  expect finish_and(_ => {}) == allowed
  expect finish_and(pipe => pipe.repairs[1].agreement = none) == rule
  expect finish_and(pipe => pipe.repairs.push(copy pipe.repairs[1])) == rule

  (agreed, bo) = (agreement(anns_feet), sample_details("bo").owner_email)
  expect finish_and(pipe => pipe.repairs[1].homeowner = bo) == rule
  expect finish_and(pipe => pipe.repairs[1].agreement = Answer { ..agreed, rate: 186 }) == rule
}

fn finish_and(tamper: fn(edit Pipe)) -> Text {
  pipe_verdict("cruz", :crew, lines: [:finished(anns_dig, 740)], pipe => {
    finish(edit pipe, 36, 45)
    tamper(edit pipe)
  })
}
