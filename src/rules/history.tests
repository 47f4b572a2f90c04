import ../pipe { agreement, crack_at, minimum_agreement, sample_details, sample_pipe }

test "a pipe's history is only ever added to" {
  rule = "a pipe's history is only ever added to"
  expect verdict("cruz", :crew, db => db.history.put(("1", 1), line_of(:opened))) == allowed
  expect verdict("cruz", :admin, db => db.history.put(("1", 0), line_of(:opened))) == rule
  expect verdict("cruz", :admin, db => db.history.remove(("1", 0))) == rule
}

const unrecorded = "each agreement, lapse and charge gets its line of history"

// The history already has a line just like this one, which mustn't count.
test "an agreement gets a line of its own, with its price" {
  (lines, expected): (List<Event>, Text) = each(
    ([:agreed(anns_feet, 740)], allowed),
    ([:agreed(anns_feet, 185)], unrecorded),
    ([], unrecorded),
  )

  unanswered = sample_pipe([36, 44])
  expect pipe_verdict(
    "ann",
    :homeowner,
    unanswered,
    lines,
    pipe => pipe.give_answer(agreement(anns_feet)),
  ) == expected
}

test "an extended agreement gets a line that says so" {
  lines: List<Event> = each([], [:agreed(grown, 900)], [:extended(grown, 555)])
  expect extending(at_minimum(), minimum_agreement(grown), lines) == unrecorded
}

test "an agreement that ends gets a line that says how" {
  (withdrew, lapsed) = (Event.withdrew(anns_feet), Event.lapsed(anns_feet, 740))
  line = each(withdrew, lapsed, Event.lapsed(anns_feet, 185), Event.transferred)

  withdrawing = pipe_verdict("ann", :homeowner, lines: [line], pipe => pipe.answers.clear())
  lapsing = pipe_verdict("cruz", :crew, lines: [line], pipe => {
    pipe.record(crack_at(30))
    _ = pipe.lapse_answers(10)
  })

  transferring =
    pipe_verdict("cruz", :crew, lines: [line], pipe => pipe.set_details(sample_details("bo")))
  expect withdrawing == if line == withdrew { allowed } else { unrecorded }
  expect lapsing == if line == lapsed { allowed } else { unrecorded }
  expect transferring == if line is :transferred { allowed } else { unrecorded }
}

test "a finished dig gets a line, with its feet and its charge" {
  wrong: Event =
    each(:finished(anns_dig, none), :finished(anns_dig, 185), :finished(anns_feet, 740))
  expect pipe_verdict("cruz", :crew, lines: [wrong], pipe => finish(edit pipe, 36, 45))
    == unrecorded
}

test "a pipe that anyone has agreed on is never removed" {
  rule = "a pipe that anyone has agreed on is never removed"
  (role, empty): (Role, Pipe) = (each(:crew, :admin), sample_pipe([]))
  expect verdict("cruz", role, empty, db => db.pipes.remove("1")) == rule
  expect verdict("cruz", role, empty, :declined(anns_feet), db => db.pipes.remove("1")) == allowed
}
